// What the package has to outrun: unpacking, scaling and repacking each channel separately.
//
// The rivals work out their constants once, and never divide. They take only `Layout` and `Channel`
// from the package, and handle only what the benchmarks need. With 32-bit numbers, that's colors of
// up to 10 bits and grays of up to 16. With 64-bit numbers, it's channels of up to 21 bits.

import repack { Channel, Layout }

type Shift = Int where 0 <= it < 64

// Scales a channel by `(value * factor + bias) >> down`.
data Scaler {
  from: Shift = 0,
  mask: u64 = 0,
  factor: u64 = 0,
  bias: u64 = 0,
  down: Shift = 0,
  to: Shift = 0,
}

fn full(width: Int) -> i128 { (i128(1) << width) - 1 }

// `word_bits` is the width of the numbers that it will be worked out in.
fn scaler_for(source: u64, target: u64, word_bits: Int) -> Scaler {
  if source == 0 or target == 0 { return Scaler {} }
  (had, has) = (source.count_ones(), target.count_ones())
  placed = Scaler {
    from: source.trailing_zeros(),
    mask: u64(full(had)),
    to: target.trailing_zeros(),
  }

  if has >= had {
    copies_width = has.round_up(had)
    Scaler { ..placed, factor: u64(full(copies_width) / full(had)), down: copies_width - has }
  } else {
    down = word_bits - has
    factor = ((full(has) << down) + full(had) / 2) / full(had)

    // The factor's error grows with the value, so the bias takes off half of the most that it can
    // be.
    bias = (i128(1) << (down - 1)) - (factor * full(had) - (full(has) << down)) / 2
    Scaler { ..placed, factor: u64(factor), bias: u64(bias), down }
  }
}

inline fn Scaler.apply(self, pixel: u64) -> u64 {
  ((((pixel >> @from) & @mask) *% @factor +% @bias) >> @down) <<% @to
}

// The same in 32 bits. Cutting a Scaler's fields to size on each call would slow the rival.
data SmallScaler {
  from: SmallShift,
  mask: u32,
  factor: u32,
  bias: u32,
  down: SmallShift,
  to: SmallShift,
}

type SmallShift = Int where 0 <= it < 32

fn Scaler.small(self) -> SmallScaler {
  SmallScaler {
    from: @from,
    mask: u32(@mask),
    factor: u32(@factor),
    bias: u32(@bias),
    down: @down,
    to: @to,
  }
}

inline fn SmallScaler.apply(self, pixel: u32) -> u32 {
  ((((pixel >> @from) & @mask) *% @factor +% @bias) >> @down) <<% @to
}

// Between colors of up to 32 bits, the benchmarks have only targets of 2 or 4 bytes.
type Job = color | from_gray | weighing

// The scalers are for red, green, blue, opacity and gray. From color to gray, the colors are scaled
// to the working width, and the last one scales their sum. A wide pair has no small ones.
pub type ByChannel {
  job: Job,
  from_size: Size,
  to_size: Size,
  scalers: [Scaler; 5],
  small_scalers: [SmallScaler; 5],
  fill: u64,
}

// Whether the pair needs `convert_wide`, which is the only loop that can convert it.
pub fn is_wide(from: Layout, to: Layout) -> Bool { max(from.size, to.size) > 4 }

pub fn ByChannel.new(from: Layout, to: Layout) -> ByChannel {
  word_bits = if is_wide(from, to) { 64 } else { 32 }
  job: Job = if from.is_gray() { :from_gray } else if to.is_gray() { :weighing } else { :color }
  width = [from.red, from.green, from.blue, to.gray].map(mask => mask.count_ones()).max() else 0
  working = (u64(1) << width) - 1
  var scalers = [Scaler {}; 5]
  for i, channel in [Channel.red, :green, :blue] {
    source = if from.is_gray() { from.gray } else { from.mask(channel) }
    target = if job == :weighing { working } else { to.mask(channel) }
    scalers[i] = scaler_for(source, target, word_bits)
  }

  if from.is_gray() and to.is_gray() { scalers[0] = scaler_for(from.gray, to.gray, word_bits) }
  scalers[3] = scaler_for(from.alpha, to.alpha, word_bits)
  scalers[4] = scaler_for(working, to.gray, word_bits)
  var small_scalers = [Scaler {}.small(); 5]
  if word_bits == 32 {
    for i, scaler in scalers { small_scalers[i] = scaler.small() }
  }

  fill = if from.alpha == 0 { to.alpha } else { 0 }
  ByChannel { job, from_size: from.size, to_size: to.size, scalers, small_scalers, fill }
}

// The usual way, with one loop for every pair of layouts. It goes a pixel at a time.
pub fn ByChannel.convert(self, source: [u8], edit target: [u8]) {
  @each_pixel(source, @from_size, edit target, @to_size, :color)
}

// Gray has loops of its own, so that the one above is no slower for it.
pub fn ByChannel.convert_gray(self, source: [u8], edit target: [u8]) {
  if @job == :weighing {
    @each_pixel(source, @from_size, edit target, @to_size, :weighing)
  } else {
    @each_pixel(source, @from_size, edit target, @to_size, :from_gray)
  }
}

// The usual loop with 64-bit numbers.
pub fn ByChannel.convert_wide(self, source: [u8], edit target: [u8]) {
  if @job == :weighing {
    @each_wide_pixel(source, edit target, true)
  } else {
    @each_wide_pixel(source, edit target, false)
  }
}

// A much stiffer rival. It has a loop for each pair of sizes, which the compiler vectorizes.
pub simd fn ByChannel.convert_with_vectors(self, source: [u8], edit target: [u8]) {
  match (@job == :weighing, @from_size, @to_size) {
    (false, 1, 2) => @each_pixel(source, 1, edit target, 2, :color)
    (false, 2, 2) => @each_pixel(source, 2, edit target, 2, :color)
    (false, 2, 4) => @each_pixel(source, 2, edit target, 4, :color)
    (false, 3, 4) => @each_pixel(source, 3, edit target, 4, :color)
    (false, 4, 2) => @each_pixel(source, 4, edit target, 2, :color)
    (false, 4, 4) => @each_pixel(source, 4, edit target, 4, :color)
    (false, 1, 3) => @each_pixel(source, 1, edit target, 3, :from_gray)
    (false, 1, 4) => @each_pixel(source, 1, edit target, 4, :from_gray)
    (false, 2, 1) => @each_pixel(source, 2, edit target, 1, :from_gray)
    (false, 2, 3) => @each_pixel(source, 2, edit target, 3, :from_gray)
    (true, 2, 1) => @each_pixel(source, 2, edit target, 1, :weighing)
    (true, 2, 2) => @each_pixel(source, 2, edit target, 2, :weighing)
    (true, 3, 1) => @each_pixel(source, 3, edit target, 1, :weighing)
    (true, 3, 2) => @each_pixel(source, 3, edit target, 2, :weighing)
    (true, 4, 1) => @each_pixel(source, 4, edit target, 1, :weighing)
    (true, 4, 2) => @each_pixel(source, 4, edit target, 2, :weighing)
    else => panic("the benchmark has no such pair of sizes")
  }
}

inline fn ByChannel.each_pixel(
  self,
  source: [u8],
  from: Size,
  edit target: [u8],
  to: Size,
  job: Job,
) {
  count = source.size / from
  if target.size < count * to { panic("the target is too short") }

  [red, green, blue, alpha, gray] = @small_scalers
  fill = u32.wrap(@fill)
  for i in 0..count {
    pixel = match from {
      1 => u32(source[i])
      2 => u32(source.load_le16(2 * i))
      3 => u32(source[3 * i]) | (u32(source[3 * i + 1]) << 8) | (u32(source[3 * i + 2]) << 16)
      else => source.load_le32(4 * i)
    }

    (r, g, b) = (red.apply(pixel), green.apply(pixel), blue.apply(pixel))
    shade = if job == :weighing {
      gray.apply((19_595 *% r +% 38_470 *% g +% 7471 *% b +% 32_768) >> 16)
    } else {
      r | g | b
    }

    out = shade | alpha.apply(pixel) | fill
    if to == 2 {
      target.store_le16(2 * i, u16.wrap(out))
    } else if to == 4 or job == :color {
      target.store_le32(4 * i, out)
    } else if to == 1 {
      target[i] = u8.wrap(out)
    } else {
      for k in 0..3 { target[3 * i + k] = u8.wrap(out >> (8 * k)) }
    }
  }
}

// Stet has no generic multiplication, so 64-bit numbers need a loop of their own.
inline fn ByChannel.each_wide_pixel(self, source: [u8], edit target: [u8], weighs: Bool) {
  (from, to) = (@from_size, @to_size)
  count = source.size / from
  if target.size < count * to { panic("the target is too short") }

  [red, green, blue, alpha, gray] = @scalers
  fill = @fill
  for i in 0..count {
    pixel = match from {
      8 => source.load_le64(8 * i)
      4 => u64(source.load_le32(4 * i))
      2 => u64(source.load_le16(2 * i))
      else => source.chunk(i, from).load_le64_padded()
    }

    (r, g, b) = (red.apply(pixel), green.apply(pixel), blue.apply(pixel))
    shade = if weighs {
      gray.apply((19_595 *% r +% 38_470 *% g +% 7471 *% b +% 32_768) >> 16)
    } else {
      r | g | b
    }

    out = shade | alpha.apply(pixel) | fill
    match to {
      8 => target.store_le64(8 * i, out)
      4 => target.store_le32(4 * i, u32.wrap(out))
      2 => target.store_le16(2 * i, u16.wrap(out))
      else => {
        for k in 0..to { target[to * i + k] = u8.wrap(out >> (8 * k)) }
      }
    }
  }
}
