// Converts between packed pixel layouts that are described by their channel masks.
//
// A channel is widened by repeating its bits, and narrowed to the nearest value. If the source has
// no opacity, the target is fully opaque. A color that the source lacks is 0, as are spare bits.
// Gray goes to each color, and colors go to gray by the weights of JPEG.

pub module

must not panic

part proofs/pictures

import ./bands { Bands }
import ./bits
import ./kernel { Kernel }
import ./layout
import ./picture { Picture, bytes_of_row, pixels_fit }
import ./planner
import ./proofs/runs
import ./proofs/words
import ./rules { is_converted, pixel_at }
import ./strategy

pub type Channel = layout.Channel
pub type Layout = layout.Layout
pub type LayoutError = layout.LayoutError
pub type PixelSize = layout.PixelSize
pub type Rows = picture.Rows
pub type RowsError = picture.RowsError
pub type Side = picture.Side

// How to convert from one layout to another. Make it once, and use it for any number of pictures.
pub type Plan { pub readonly from: Layout, pub readonly to: Layout, kernel: Kernel }
  where kernel.program.source_size == from.size and kernel.program.target_size == to.size
  claim planner.is_fewest(@kernel.program.group_count(), @from, @to)
  claim every pixel: u64 {
    is_converted(pixel, @kernel.program.alone(pixel), @from, @to)
  }

pub fn Plan.new(from: Layout, to: Layout) -> Plan {
  claim result.from == from and result.to == to
  claim terminates

  Plan { from, to, kernel: Kernel.new(planner.program_for(from, to)) }
}

// How many groups of bits the plan moves, each by one shift and one mask. Bits that stay where they
// are count as a group too. From color to gray, only opacity moves in groups.
pub fn Plan.shift_groups(self) -> Int {
  claim planner.is_fewest(result, @from, @to)

  @kernel.program.group_count()
}

// How many pixels the plan converts in each 64-bit word. From color to gray, that's at most two.
pub fn Plan.pixels_per_word(self) -> Int { 8 / @kernel.program.slot }

// Bits of `pixel` that are in none of the source's masks are ignored.
pub fn Plan.convert_pixel(self, pixel: u64) -> u64 {
  claim is_converted(pixel, result, @from, @to)
  claim result == @kernel.program.alone(pixel)

  proof words.low_part(@kernel.program.output(pixel), 8 * @to.size)
  @kernel.program.run(pixel) & bits.span(0, 8 * @to.size)
}

// Converts a picture from one buffer to another. It writes only the target's pixels, and not the
// padding between its rows. If it fails, it has written nothing.
pub fn Plan.convert_rows(self, source: [u8], edit target: [u8], rows: Rows) fails RowsError {
  claim succeeds
    == (fits(rows, rows.source_stride, @from.size, source.size)
      and fits(rows, rows.target_stride, @to.size, target.size))
  claim if succeeds { @has_converted(rows, source, old target, target) }
  claim if fails { target == old target }
  claim if fails RowsError(reason) { reason == @first_problem(rows, source.size) }
  claim never panics
  claim terminates
  claim never allocates

  picture = Picture.new(@kernel.program, rows, source.size, target.size)
  strategy.convert(@kernel, source, edit target, picture)
  proof picture_is_converted(self, rows, picture, source, old target, target)
}

// Converts a picture within one buffer. The source and the target both start at its first byte, and
// may have any sizes and strides, as long as each fits. Bytes that aren't the target's pixels keep
// their old values. If it fails, it has written nothing.
pub fn Plan.convert_in_place(self, edit bytes: [u8], rows: Rows) fails RowsError {
  claim succeeds
    == (fits(rows, rows.source_stride, @from.size, (old bytes).size)
      and fits(rows, rows.target_stride, @to.size, (old bytes).size))
  claim if succeeds { @has_converted(rows, old bytes, old bytes, bytes) }
  claim if fails { bytes == old bytes }
  claim if fails RowsError(reason) { reason == @first_problem(rows, bytes.size) }
  claim never panics
  claim terminates
  claim never allocates

  picture = Picture.new(@kernel.program, rows, bytes.size, bytes.size)
  strategy.convert_in_place(@kernel, edit bytes, picture)
  proof picture_is_converted(self, rows, picture, old bytes, old bytes, bytes)
}

// Does what `convert_rows` does, with the rows shared out among the cores. It may start threads,
// and so may allocate. A small picture stays on the caller's thread.
pub fn Plan.convert_rows_in_parallel(self, source: [u8], edit target: [u8], rows: Rows)
    fails RowsError {
  claim succeeds
    == (fits(rows, rows.source_stride, @from.size, source.size)
      and fits(rows, rows.target_stride, @to.size, target.size))
  claim if succeeds { @has_converted(rows, source, old target, target) }
  claim if fails { target == old target }
  claim if fails RowsError(reason) { reason == @first_problem(rows, source.size) }
  claim never panics
  claim terminates

  picture = Picture.new(@kernel.program, rows, source.size, target.size)
  Bands.new(@kernel, picture).convert(source, edit target)
  proof picture_is_converted(self, rows, picture, source, old target, target)
}

// Does what `convert_in_place` does, and uses the cores as `convert_rows_in_parallel` does. If the
// strides differ, the top rows stay on the caller's thread, and the closer they are, the more do.
// A flip's rows are swapped on the caller's thread, once they've all been converted.
pub fn Plan.convert_in_place_in_parallel(self, edit bytes: [u8], rows: Rows) fails RowsError {
  claim succeeds
    == (fits(rows, rows.source_stride, @from.size, (old bytes).size)
      and fits(rows, rows.target_stride, @to.size, (old bytes).size))
  claim if succeeds { @has_converted(rows, old bytes, old bytes, bytes) }
  claim if fails { bytes == old bytes }
  claim if fails RowsError(reason) { reason == @first_problem(rows, bytes.size) }
  claim never panics
  claim terminates

  picture = Picture.new(@kernel.program, rows, bytes.size, bytes.size)
  Bands.new(@kernel, picture).convert_in_place(edit bytes)
  proof picture_is_converted(self, rows, picture, old bytes, old bytes, bytes)
}

// Whether a stride has room for a row, and the last pixel, if there is one, ends inside the buffer.
spec fn fits(rows: Rows, given_stride: Size?, pixel_size: Int, buffer_size: Int) -> Bool {
  stride = given_stride else (rows.width * pixel_size)
  end = (rows.height - 1) * stride + rows.width * pixel_size
  stride >= rows.width * pixel_size and (rows.width == 0 or rows.height == 0 or end <= buffer_size)
}

// Why rows that don't fit are refused. The source comes before the target, and a stride before its
// buffer.
spec fn Plan.first_problem(self, rows: Rows, source_size: Int) -> RowsError {
  (side, given_stride, pixel_size) = if fits(rows, rows.source_stride, @from.size, source_size) {
    (Side.target, rows.target_stride, @to.size)
  } else {
    (Side.source, rows.source_stride, @from.size)
  }

  is_short = given_stride is some(stride) and stride < rows.width * pixel_size
  if is_short { :stride_too_short(side) } else { :buffer_too_short(side) }
}

// Whether each pixel of the target is converted, and every other byte is as it was.
internal spec fn Plan.has_converted(
  self,
  rows: Rows,
  source: [u8],
  before: [u8],
  after: [u8],
) -> Bool {
  row_size = rows.width * @to.size
  stride = rows.target_stride else row_size
  after.size == before.size
    and (every y in 0..rows.height {
      every x in 0..rows.width { @has_pixel(rows, source, after, x, y) }
    })
    and (every i, byte in after {
      byte == before[i] or any y in 0..rows.height { 0 <= i - y * stride < row_size }
    })
}

// Whether a pixel of the target is what `convert_pixel` makes of the one in the source. A flip
// counts the source's rows from its last.
internal spec fn Plan.has_pixel(
  self,
  rows: Rows,
  source: [u8],
  after: [u8],
  x: Int,
  y: Int,
) -> Bool {
  opaque

  (from, to) = (@from.size, @to.size)
  source_stride = rows.source_stride else (rows.width * from)
  target_stride = rows.target_stride else (rows.width * to)
  source_y = if rows.flip { rows.height - 1 - y } else { y }
  pixel_at(after, y * target_stride + x * to, to)
    == @convert_pixel(pixel_at(source, source_y * source_stride + x * from, from))
}
