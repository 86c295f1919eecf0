// The usual loop of by_channel.stet, with 64-bit numbers, for pixels of more than 32 bits.
//
// It handles channels of up to 21 bits, for which 64 bits are enough to round exactly.

import repack { Channel, Layout }

type Shift = Int where 0 <= it < 64

// Scales a channel by `(value * factor + bias) >> down`.
data Scaler {
  from: Shift = 0,
  mask: u64 = 0,
  factor: u64 = 0,
  bias: u64 = 0,
  down: Shift = 0,
  to: Shift = 0,
}

fn scaler_for(source: u64, target: u64) -> Scaler {
  if source == 0 or target == 0 { return Scaler {} }
  (had, has) = (source.count_ones(), target.count_ones())
  full = (u64(1) << had) - 1
  placed = Scaler { from: source.trailing_zeros(), mask: full, to: target.trailing_zeros() }
  if has >= had {
    copies_width = has.round_up(had)
    Scaler { ..placed, factor: ((u64(1) << copies_width) - 1) / full, down: copies_width - has }
  } else {
    down = 63 - has
    factor = ((((u64(1) << has) - 1) << down) + full / 2) / full
    Scaler { ..placed, factor, bias: u64(1) << (down - 1), down }
  }
}

inline fn Scaler.apply(self, pixel: u64) -> u64 {
  ((((pixel >> @from) & @mask) *% @factor +% @bias) >> @down) <<% @to
}

// From color to gray, the colors are scaled to the working width, and `gray` scales their sum.
pub type ByWideChannel {
  weighs: Bool,
  from_size: Size,
  to_size: Size,
  scalers: [Scaler; 4],
  gray: Scaler,
  fill: u64,
}

pub fn ByWideChannel.new(from: Layout, to: Layout) -> ByWideChannel {
  weighs = to.is_gray() and not from.is_gray()
  width = [from.red, from.green, from.blue, to.gray].map(mask => mask.count_ones()).max() else 0
  working = (u64(1) << width) - 1
  var scalers = [Scaler {}; 4]
  for i, channel in [Channel.red, :green, :blue] {
    source = if from.is_gray() { from.gray } else { from.mask(channel) }
    scalers[i] = scaler_for(source, if weighs { working } else { to.mask(channel) })
  }

  if from.is_gray() and to.is_gray() { scalers[0] = scaler_for(from.gray, to.gray) }
  scalers[3] = scaler_for(from.alpha, to.alpha)
  gray = scaler_for(working, to.gray)

  fill = if from.alpha == 0 { to.alpha } else { 0 }
  ByWideChannel { weighs, from_size: from.size, to_size: to.size, scalers, gray, fill }
}

pub fn ByWideChannel.convert(self, source: [u8], edit target: [u8]) {
  if @weighs {
    @each_pixel(source, edit target, true)
  } else {
    @each_pixel(source, edit target, false)
  }
}

inline fn ByWideChannel.each_pixel(self, source: [u8], edit target: [u8], weighs: Bool) {
  (from, to) = (@from_size, @to_size)
  count = source.size / from
  if target.size < count * to { panic("the target is too short") }

  (red, green, blue, alpha) = (@scalers[0], @scalers[1], @scalers[2], @scalers[3])
  (gray, fill) = (@gray, @fill)
  for i in 0..count {
    pixel = match from {
      8 => source.load_le64(8 * i)
      4 => u64(source.load_le32(4 * i))
      2 => u64(source.load_le16(2 * i))
      else => source.chunk(i, from).load_le64_padded()
    }

    (r, g, b) = (red.apply(pixel), green.apply(pixel), blue.apply(pixel))
    shade = if weighs {
      gray.apply((19_595 *% r +% 38_470 *% g +% 7471 *% b +% 32_768) >> 16)
    } else {
      r | g | b
    }

    out = shade | alpha.apply(pixel) | fill
    match to {
      8 => target.store_le64(8 * i, out)
      4 => target.store_le32(4 * i, u32.wrap(out))
      2 => target.store_le16(2 * i, u16.wrap(out))
      else => {
        for k in 0..to { target[to * i + k] = u8.wrap(out >> (8 * k)) }
      }
    }
  }
}
