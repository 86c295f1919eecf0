// A slow, plain version of the rules, which the tests compare the package with.

import ./layout { Channel, Layout }

pub fn full(width: Int) -> u64 { u64((i128(1) << width) - 1) }

// Returns the value of `to` bits whose brightness is nearest that of a value of `from` bits.
pub fn nearest(value: u64, from: Int, to: Int) -> u64 {
  u64((i128(value) * i128(full(to)) + i128(full(from)) / 2) / i128(full(from)))
}

test nearest {
  4, 8, 5       => 0
  5, 8, 5       => 1
  255, 8, 5     => 31
  0x807f, 16, 8 => 128
}

// Writes the value's bits over and over, from the top down, until there are `to` of them.
pub fn replicated(value: u64, from: Int, to: Int) -> u64 {
  var out = u64(0)
  for i in 0..to { out = (out << 1) | ((value >> (from - 1 - i % from)) & 1) }
  out
}

test replicated {
  0b10110, 5, 8 => 0b10110_101
  0b10, 2, 7    => 0b10_10_10_1
}

pub fn converted(pixel: u64, from: Layout, to: Layout) -> u64 {
  var out = u64(0)
  for channel in Channel.all {
    (source, target) = (from.mask(channel), to.mask(channel))
    if target == 0 { continue }
    if source == 0 {
      if channel == :alpha { out |= target }
      continue
    }

    value = (pixel & source) >> source.trailing_zeros()
    (had, has) = (source.count_ones(), target.count_ones())
    scaled = if has < had { nearest(value, had, has) } else { replicated(value, had, has) }
    out |= scaled << target.trailing_zeros()
  }

  out
}
