// What a converted pixel has to be. Only claims use these, and they share nothing with the code.

import ./bits { Width, bits_at, byte_of }
import ./layout { Channel, Layout, PixelSize }

// Whether `out` is what `pixel` should become. Just one value is (proofs/channels.stet).
pub spec fn is_converted(pixel: u64, out: u64, from: Layout, to: Layout) -> Bool {
  (every channel: Channel {
    is_channel_converted(pixel, out, source_of(from, channel), to.mask(channel), channel)
  }) and out & ~used_bits(to) == 0
}

// A color comes from the gray, if there is one.
pub spec fn source_of(from: Layout, channel: Channel) -> u64 {
  from.mask(if channel is :red | :green | :blue and from.gray != 0 { :gray } else { channel })
}

pub spec fn is_channel_converted(
  pixel: u64,
  out: u64,
  source: u64,
  target: u64,
  channel: Channel,
) -> Bool {
  if target == 0 { return true }
  if source == 0 {
    return out & target == if channel == :alpha { target } else { 0 }
  }

  is_rescaled(value_in(pixel, source), width_of(source), value_in(out, target), width_of(target))
}

pub spec fn is_rescaled(value: u64, had: Width, scaled: u64, has: Width) -> Bool {
  if has < had {
    is_nearest(value, full(had), scaled, full(has))
  } else {
    is_replicated(value, had, scaled, has)
  }
}

// Whether `scaled` has the bits of `value` over and over, from the top down.
pub spec fn is_replicated(value: u64, had: Width, scaled: u64, has: Width) -> Bool {
  opaque

  every k in 0..has {
    has_bit(scaled, k) == has_bit(value, had - 1 - (has - 1 - k) % had)
  }
}

// The value of a channel at full brightness.
pub spec fn full(width: Width) -> Int { (1 << width) - 1 }

// Whether `scaled` out of `new_full` is less than half a step from `value` out of `old_full`.
pub spec fn is_nearest(value: Int, old_full: Int, scaled: Int, new_full: Int) -> Bool {
  -old_full < 2 * (scaled * old_full - value * new_full) < old_full
}

pub spec fn used_bits(of: Layout) -> u64 { of.red | of.green | of.blue | of.alpha | of.gray }

// These two are only asked about masks that aren't empty.
pub spec fn width_of(mask: u64) -> Width { max(mask.bit_width() - mask.trailing_zeros(), 1) }

pub spec fn value_in(pixel: u64, mask: u64) -> u64 {
  bits_at(pixel, min(mask.trailing_zeros(), 63), width_of(mask))
}

// The pixel whose lowest byte is at this offset.
pub spec fn pixel_at(bytes: [u8], at: Int, size: PixelSize) -> u64 {
  opaque

  claim if 0 <= at <= bytes.size - size {
    every i in 0..8 {
      byte_of(result, i) == if i < size { bytes[at + i] } else { 0 }
    }
  }

  if 0 <= at <= bytes.size - size { bytes[at..at + size].load_le64_padded() } else { 0 }
}
