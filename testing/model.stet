// A slow, plain version of the rules, which the tests compare the package with.

import ../layout { Channel, Layout }
import ../picture { Rows }

pub fn full(width: Int) -> u64 { u64((i128(1) << width) - 1) }

// Returns the value of `to` bits whose brightness is nearest that of a value of `from` bits.
pub fn nearest(value: u64, from: Int, to: Int) -> u64 {
  u64((i128(value) * i128(full(to)) + i128(full(from)) / 2) / i128(full(from)))
}

test nearest {
  4, 8, 5       => 0
  5, 8, 5       => 1
  255, 8, 5     => 31
  0x807f, 16, 8 => 128
}

// Writes the value's bits over and over, from the top down, until there are `to` of them.
pub fn replicated(value: u64, from: Int, to: Int) -> u64 {
  var out = u64(0)
  for i in 0..to { out = (out << 1) | ((value >> (from - 1 - i % from)) & 1) }
  out
}

test replicated {
  0b10110, 5, 8 => 0b10110_101
  0b10, 2, 7    => 0b10_10_10_1
}

// Each color that the target has gets the source's gray, if there is one.
pub fn source_mask(from: Layout, channel: Channel) -> u64 {
  if from.gray != 0 and channel is :red | :green | :blue { from.gray } else { from.mask(channel) }
}

pub fn value_of(pixel: u64, mask: u64) -> u64 {
  if mask == 0 { 0 } else { (pixel & mask) >> mask.trailing_zeros() }
}

fn rescaled(value: u64, from: Int, to: Int) -> u64 {
  if to < from { nearest(value, from, to) } else { replicated(value, from, to) }
}

// Returns the gray of `width` bits that a pixel's colors make.
fn weighed(pixel: u64, from: Layout, width: Int) -> u64 {
  colors = [(from.red, 19_595), (from.green, 38_470), (from.blue, 7471)]
  var working_width = width, sum = i128(0)
  for (mask, _) in colors { working_width = max(working_width, mask.count_ones()) }
  for (mask, weight) in colors {
    if mask == 0 { continue }
    sum += i128(weight) * i128(replicated(value_of(pixel, mask), mask.count_ones(), working_width))
  }

  gray = sum / 65_536 + if 2 * (sum % 65_536) >= 65_536 { 1 } else { 0 }
  rescaled(u64(gray), working_width, width)
}

pub fn converted(pixel: u64, from: Layout, to: Layout) -> u64 {
  var out = u64(0)
  for channel in Channel.all {
    (source, target) = (source_mask(from, channel), to.mask(channel))
    if target == 0 { continue }
    if source == 0 {
      if channel == :alpha { out |= target }
      if channel == :gray {
        out |= weighed(pixel, from, target.count_ones()) << target.trailing_zeros()
      }

      continue
    }

    scaled = rescaled(value_of(pixel, source), source.count_ones(), target.count_ones())
    out |= scaled << target.trailing_zeros()
  }

  out
}

// Returns what `target` should hold once the picture has been converted into it.
pub fn converted_rows(
  source: [u8],
  target: [u8],
  rows: Rows,
  from: Layout,
  to: Layout,
) -> List<u8> {
  require source.size >= extent(rows, from.size, rows.source_stride)
  require target.size >= extent(rows, to.size, rows.target_stride)

  source_stride = rows.source_stride else (rows.width * from.size)
  target_stride = rows.target_stride else (rows.width * to.size)
  var out = copy target
  for y in 0..rows.height {
    target_y = if rows.flip { rows.height - 1 - y } else { y }
    for x in 0..rows.width {
      source_at = y * source_stride + x * from.size
      target_at = target_y * target_stride + x * to.size
      pixel = converted(source[source_at..source_at + from.size].load_le64_padded(), from, to)
      out[target_at..target_at + to.size].copy_from(pixel.le_bytes()[..to.size])
    }
  }

  out
}

// Returns the fewest bytes that hold the rows.
pub fn extent(rows: Rows, size: Int, stride: Size?) -> Int {
  if rows.width == 0 or rows.height == 0 { return 0 }
  (rows.height - 1) * (stride else (rows.width * size)) + rows.width * size
}
