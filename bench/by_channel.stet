// What the package has to outrun: unpacking, scaling and repacking each channel separately.
//
// There are two rivals. Both work out their constants once, and never divide. They handle only what
// the benchmark needs, which is pixels of 1 to 4 bytes and channels of up to 10 bits.

import repack { Channel, Layout }

type Shift = Int where 0 <= it < 32

// Scales a channel by `(value * factor + bias) >> down`.
data Scaler {
  from: Shift = 0,
  mask: u32 = 0,
  factor: u32 = 0,
  bias: u32 = 0,
  down: Shift = 0,
  to: Shift = 0,
}

fn scaler_for(source: u64, target: u64) -> Scaler {
  if source == 0 or target == 0 { return Scaler {} }
  (had, has) = (source.count_ones(), target.count_ones())
  full = (1 << had) - 1
  placed = Scaler { from: source.trailing_zeros(), mask: u32(full), to: target.trailing_zeros() }
  if has >= had {
    copies_width = has.round_up(had)
    Scaler { ..placed, factor: u32(((1 << copies_width) - 1) / full), down: copies_width - has }
  } else {
    down = 32 - has
    factor = ((((1 << has) - 1) << down) + full / 2) / full
    Scaler { ..placed, factor: u32(factor), bias: u32(1) << (down - 1), down }
  }
}

inline fn Scaler.apply(self, pixel: u32) -> u32 {
  ((((pixel >> @from) & @mask) *% @factor +% @bias) >> @down) <<% @to
}

pub type ByChannel { from_size: Size, to_size: Size, scalers: [Scaler; 4], fill: u32 }

pub fn ByChannel.new(from: Layout, to: Layout) -> ByChannel {
  var scalers = [Scaler {}; 4]
  for i, channel in [Channel.red, :green, :blue, :alpha] {
    scalers[i] = scaler_for(from.mask(channel), to.mask(channel))
  }

  fill = if from.alpha == 0 { u32(to.alpha) } else { 0 }
  ByChannel { from_size: from.size, to_size: to.size, scalers, fill }
}

// The usual way, with one loop for every pair of layouts. It goes a pixel at a time.
pub fn ByChannel.convert(self, source: [u8], edit target: [u8]) {
  @each_pixel(source, @from_size, edit target, @to_size)
}

// A much stiffer rival. It has a loop for each pair of sizes, which the compiler vectorizes.
pub simd fn ByChannel.convert_with_vectors(self, source: [u8], edit target: [u8]) {
  match (@from_size, @to_size) {
    (1, 2) => @each_pixel(source, 1, edit target, 2)
    (2, 2) => @each_pixel(source, 2, edit target, 2)
    (2, 4) => @each_pixel(source, 2, edit target, 4)
    (3, 4) => @each_pixel(source, 3, edit target, 4)
    (4, 2) => @each_pixel(source, 4, edit target, 2)
    (4, 4) => @each_pixel(source, 4, edit target, 4)
    else => panic("the benchmark has no such pair of sizes")
  }
}

inline fn ByChannel.each_pixel(self, source: [u8], from: Size, edit target: [u8], to: Size) {
  count = source.size / from
  if target.size < count * to { panic("the target is too short") }

  (red, green, blue, alpha, fill) = (@scalers[0], @scalers[1], @scalers[2], @scalers[3], @fill)
  for i in 0..count {
    pixel = match from {
      1 => u32(source[i])
      2 => u32(source.load_le16(2 * i))
      3 => u32(source[3 * i]) | (u32(source[3 * i + 1]) << 8) | (u32(source[3 * i + 2]) << 16)
      else => source.load_le32(4 * i)
    }

    out = red.apply(pixel) | green.apply(pixel) | blue.apply(pixel) | alpha.apply(pixel) | fill
    if to == 2 { target.store_le16(2 * i, u16.wrap(out)) } else { target.store_le32(4 * i, out) }
  }
}
