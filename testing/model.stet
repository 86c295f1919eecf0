// A slow, plain version of the rules, which the tests compare the package with.

import ../layout { Channel, Layout }
import ../picture { Rows }

pub fn full(width: Int) -> u64 { u64((i128(1) << width) - 1) }

// Returns the value of `to` bits whose brightness is nearest that of a value of `from` bits.
pub fn nearest(value: u64, from: Int, to: Int) -> u64 {
  u64((i128(value) * i128(full(to)) + i128(full(from)) / 2) / i128(full(from)))
}

test nearest {
  4, 8, 5       => 0
  5, 8, 5       => 1
  255, 8, 5     => 31
  0x807f, 16, 8 => 128
}

// Writes the value's bits over and over, from the top down, until there are `to` of them.
pub fn replicated(value: u64, from: Int, to: Int) -> u64 {
  var out = u64(0)
  for i in 0..to { out = (out << 1) | ((value >> (from - 1 - i % from)) & 1) }
  out
}

test replicated {
  0b10110, 5, 8 => 0b10110_101
  0b10, 2, 7    => 0b10_10_10_1
}

// Each color that the target has gets the source's gray, if there is one.
pub fn source_mask(from: Layout, channel: Channel) -> u64 {
  if from.gray != 0 and channel is :red | :green | :blue { from.gray } else { from.mask(channel) }
}

pub fn converted(pixel: u64, from: Layout, to: Layout) -> u64 {
  var out = u64(0)
  for channel in Channel.all {
    (source, target) = (source_mask(from, channel), to.mask(channel))
    if target == 0 { continue }
    if source == 0 {
      if channel == :alpha { out |= target }
      continue
    }

    value = (pixel & source) >> source.trailing_zeros()
    (had, has) = (source.count_ones(), target.count_ones())
    scaled = if has < had { nearest(value, had, has) } else { replicated(value, had, has) }
    out |= scaled << target.trailing_zeros()
  }

  out
}

// Returns what `target` should hold once the picture has been converted into it.
pub fn converted_rows(
  source: [u8],
  target: [u8],
  rows: Rows,
  from: Layout,
  to: Layout,
) -> List<u8> {
  require source.size >= extent(rows, from.size, rows.source_stride)
  require target.size >= extent(rows, to.size, rows.target_stride)

  source_stride = rows.source_stride else (rows.width * from.size)
  target_stride = rows.target_stride else (rows.width * to.size)
  var out = copy target
  for y in 0..rows.height {
    for x in 0..rows.width {
      (source_at, target_at) = (y * source_stride + x * from.size, y * target_stride + x * to.size)
      pixel = converted(source[source_at..source_at + from.size].load_le64_padded(), from, to)
      out[target_at..target_at + to.size].copy_from(pixel.le_bytes()[..to.size])
    }
  }

  out
}

// Returns the fewest bytes that hold the rows.
pub fn extent(rows: Rows, size: Int, stride: Size?) -> Int {
  if rows.width == 0 or rows.height == 0 { return 0 }
  (rows.height - 1) * (stride else (rows.width * size)) + rows.width * size
}
