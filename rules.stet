// What a converted pixel has to be. Only claims use these, and they share nothing with the code.

import ./bits { Width, bits_at, byte_of }
import ./layout { Channel, Layout, PixelSize }

// Whether `out` is what `pixel` should become. Just one value is (proofs/channels.stet).
pub spec fn is_converted(pixel: u64, out: u64, from: Layout, to: Layout) -> Bool {
  (every channel: Channel {
    if channel == :gray and is_color_to_gray(from, to) {
      is_weighed(pixel, value_in(out, to.gray), from, to)
    } else {
      is_channel_converted(pixel, out, source_of(from, channel), to.mask(channel), channel)
    }
  }) and out & ~used_bits(to) == 0
}

pub spec fn is_color_to_gray(from: Layout, to: Layout) -> Bool {
  (from.red != 0 or from.green != 0 or from.blue != 0) and to.gray != 0
}

// Whether `gray` is the pixel's colors, weighed at the working width and then narrowed.
pub spec fn is_weighed(pixel: u64, gray: u64, from: Layout, to: Layout) -> Bool {
  width = working_width(from, to)
  is_rescaled(weighed(pixel, from, width), width, gray, width_of(to.gray))
}

pub spec fn working_width(from: Layout, to: Layout) -> Width {
  max(max(width_of(from.red), width_of(from.green)), max(width_of(from.blue), width_of(to.gray)))
}

// The whole number nearest the colors' weighted mean. A half goes up.
pub spec fn weighed(pixel: u64, from: Layout, width: Width) -> u64 {
  claim result < 1 << width

  u64((weighted_sum(pixel, from, width) + 32_768) / 65_536)
}

pub spec fn weighted_sum(pixel: u64, from: Layout, width: Width) -> Int {
  19_595 * widened(pixel, from.red, width)
    + 38_470 * widened(pixel, from.green, width)
    + 7471 * widened(pixel, from.blue, width)
}

pub spec fn widened(pixel: u64, mask: u64, width: Width) -> Int {
  opaque

  claim 0 <= result < 1 << width

  if mask == 0 { 0 } else { repeated(value_in(pixel, mask), width_of(mask), width) }
}

// The number that `is_replicated` describes (proofs/replicas.stet).
pub spec fn repeated(value: u64, had: Width, has: Int) -> Int {
  require 0 <= has <= 64
  decreases has
  claim if value < 1 << had { 0 <= result < 1 << has }

  if has == 0 { return 0 }
  if has < had { return bits_at(value, had - has, has) }
  value * (1 << (has - had)) + repeated(value, had, has - had)
}

// Whether each color is missing, or is no darker in `b` than in `a`.
pub spec fn is_no_darker(a: u64, b: u64, from: Layout) -> Bool {
  every mask in [from.red, from.green, from.blue] {
    mask == 0 or value_in(a, mask) <= value_in(b, mask)
  }
}

// Whether red, green and blue all have this width and value.
pub spec fn is_neutral(pixel: u64, from: Layout, width: Width, value: u64) -> Bool {
  every mask in [from.red, from.green, from.blue] {
    mask != 0 and width_of(mask) == width and value_in(pixel, mask) == value
  }
}

// A color comes from the gray, if there is one.
pub spec fn source_of(from: Layout, channel: Channel) -> u64 {
  from.mask(if channel is :red | :green | :blue and from.gray != 0 { :gray } else { channel })
}

pub spec fn is_channel_converted(
  pixel: u64,
  out: u64,
  source: u64,
  target: u64,
  channel: Channel,
) -> Bool {
  if target == 0 { return true }
  if source == 0 {
    return out & target == if channel == :alpha { target } else { 0 }
  }

  is_rescaled(value_in(pixel, source), width_of(source), value_in(out, target), width_of(target))
}

pub spec fn is_rescaled(value: u64, had: Width, scaled: u64, has: Width) -> Bool {
  if has < had {
    is_nearest(value, full(had), scaled, full(has))
  } else {
    is_replicated(value, had, scaled, has)
  }
}

// Whether `scaled` has the bits of `value` over and over, from the top down.
pub spec fn is_replicated(value: u64, had: Width, scaled: u64, has: Width) -> Bool {
  opaque

  every k in 0..has {
    has_bit(scaled, k) == has_bit(value, had - 1 - (has - 1 - k) % had)
  }
}

// The value of a channel at full brightness.
pub spec fn full(width: Width) -> Int { (1 << width) - 1 }

// Whether `scaled` out of `new_full` is less than half a step from `value` out of `old_full`.
pub spec fn is_nearest(value: Int, old_full: Int, scaled: Int, new_full: Int) -> Bool {
  -old_full < 2 * (scaled * old_full - value * new_full) < old_full
}

pub spec fn used_bits(of: Layout) -> u64 { of.red | of.green | of.blue | of.alpha | of.gray }

// An empty mask counts as one bit wide, which is never the widest, and its value isn't asked for.
pub spec fn width_of(mask: u64) -> Width { max(mask.bit_width() - mask.trailing_zeros(), 1) }

pub spec fn value_in(pixel: u64, mask: u64) -> u64 {
  bits_at(pixel, min(mask.trailing_zeros(), 63), width_of(mask))
}

// The pixel whose lowest byte is at this offset.
pub spec fn pixel_at(bytes: [u8], at: Int, size: PixelSize) -> u64 {
  opaque

  claim if 0 <= at <= bytes.size - size {
    every i in 0..8 {
      byte_of(result, i) == if i < size { bytes[at + i] } else { 0 }
    }
  }

  if 0 <= at <= bytes.size - size { bytes[at..at + size].load_le64_padded() } else { 0 }
}
