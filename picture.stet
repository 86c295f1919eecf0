// Where a picture's pixels lie in its buffers, and the checks that they fit there.

must not panic

part proofs/areas, proofs/spots

import ./layout { PixelSize }
import ./program { Program }
import ./proofs/runs

// A picture's size in pixels. A stride is the bytes from the start of one row to the start of the
// next. Leave it out if the rows have no padding. With `flip`, the source's first row becomes the
// target's last, its second the last but one, and so on.
pub data Rows {
  width: Size,
  height: Size,
  source_stride: Size? = none,
  target_stride: Size? = none,
  flip: Bool = false,
}

pub type Side = source | target
pub type RowsError = stride_too_short(Side) | buffer_too_short(Side)

pub RowsError is Shown {
  fn text(self) -> Text {
    match self {
      :stride_too_short(side) => "the {side.name} stride is less than a row of pixels"
      :buffer_too_short(side) => "the {side.name} rows don't fit in their buffer"
    }
  }
}

// A row of an empty picture can be longer than any buffer.
pub type Stride = Int where 0 <= it <= 1 << 59

// A picture's size in pixels, and the bytes from one row to the next on each side.
pub data Picture {
  width: Size,
  height: Size,
  source_stride: Stride,
  target_stride: Stride,
  flip: Bool = false,
}

pub fn Picture.is_empty(self) -> Bool { @width == 0 or @height == 0 }
pub fn Picture.unflipped(self) -> Picture { Picture { ..self, flip: false } }

// The first of the source's rows that go to `count` rows of the target, from y on.
pub inline fn Picture.source_row(self, y: Size, count: Size = 1) -> Int {
  if @flip { @height - count - y } else { y }
}

// How far the source moves from one row of the target to the next.
pub inline fn Picture.source_step(self) -> Int {
  if @flip { -@source_stride } else { @source_stride }
}

// Whether the rows lie apart and inside the buffers. The last row needs no padding.
pub spec fn Picture.fits(self, program: Program, source_bytes: Int, target_bytes: Int) -> Bool {
  @source_fits(program, source_bytes) and @target_fits(program, target_bytes)
}

pub spec fn Picture.source_fits(self, program: Program, buffer_size: Int) -> Bool {
  @side_fits(@source_stride, program.source_size, buffer_size)
}

pub spec fn Picture.target_fits(self, program: Program, buffer_size: Int) -> Bool {
  @side_fits(@target_stride, program.target_size, buffer_size)
}

// Whether it has pixels, and some buffers could hold them.
pub spec fn Picture.is_in_memory(self, program: Program) -> Bool {
  not @is_empty() and @fits(program, 1 << 56, 1 << 56)
}

spec fn Picture.side_fits(self, stride: Int, size: Int, buffer_size: Int) -> Bool {
  stride >= @width * size and (@is_empty() or (@height - 1) * stride + @width * size <= buffer_size)
}

// Whether byte i of the target belongs to a pixel.
pub spec fn Picture.has_byte(self, program: Program, i: Int) -> Bool {
  opaque

  i >= 0
    and @target_stride > 0
    and i / @target_stride < @height
    and i % @target_stride < @width * program.target_size
}

// What that byte should become.
pub spec fn Picture.converted_byte(self, program: Program, source: [u8], i: Int) -> u8 {
  opaque

  stride = max(@target_stride, 1)
  row = if @flip { @height - 1 - i / stride } else { i / stride }
  runs.converted_byte(program, source, row * @source_stride, i % stride)
}

// Whether the pixels in the target's bytes from `start` up to `end` have been converted from the
// source, and no other byte has changed.
pub spec fn Picture.is_written(
  self,
  program: Program,
  source: [u8],
  before: [u8],
  after: [u8],
  start: Int,
  end: Int,
) -> Bool {
  after.size == before.size and every i, byte in after {
    byte
      == if start <= i < end and @has_byte(program, i) {
        @converted_byte(program, source, i)
      } else {
        before[i]
      }
  }
}

pub spec fn Picture.is_converted(
  self,
  program: Program,
  source: [u8],
  before: [u8],
  after: [u8],
) -> Bool {
  @is_written(program, source, before, after, 0, after.size)
}

pub fn Picture.new(
  program: Program,
  rows: Rows,
  source_bytes: Size,
  target_bytes: Size,
) -> Picture {
  claim if succeeds { result.fits(program, source_bytes, target_bytes) }

  source_stride = checked_stride(rows, :source, program.source_size, source_bytes)
  target_stride = checked_stride(rows, :target, program.target_size, target_bytes)
  Picture { width: rows.width, height: rows.height, source_stride, target_stride, flip: rows.flip }
}

fn checked_stride(rows: Rows, side: Side, size: PixelSize, buffer_size: Size) -> Stride {
  row_size = rows.width * size
  given_stride = if side == :source { rows.source_stride } else { rows.target_stride }
  stride: Int = given_stride else row_size
  if stride < row_size { fail RowsError.stride_too_short(side) }

  is_empty = rows.width == 0 or rows.height == 0
  if not is_empty and i128(rows.height - 1) * stride + row_size > buffer_size {
    fail RowsError.buffer_too_short(side)
  }

  stride
}

pub fn Picture.one_row(width: Size, program: Program) -> Picture {
  Picture {
    width,
    height: 1,
    source_stride: width * program.source_size,
    target_stride: width * program.target_size,
  }
}

// Rows with no padding on either side are one long row.
pub fn Picture.joined(self, program: Program) -> Picture {
  proved require @is_in_memory(program), not @flip

  if @has_padding(program) { self } else { Picture.one_row(@width * @height, program) }
}

pub fn Picture.has_padding(self, program: Program) -> Bool {
  @source_stride != @width * program.source_size or @target_stride != @width * program.target_size
}

pub proof fn pixels_are_few(picture: Picture, program: Program) {
  require picture.is_in_memory(program)
  claim 0 < picture.width * picture.height <= 1 << 56
}

// Where some pixels of row y lie, compared with the rows around them.
pub proof fn pixels_fit(picture: Picture, program: Program, x: Int, count: Int, y: Int) {
  spec from = program.source_size
  spec to = program.target_size

  require 0 <= x, 0 <= count, x + count <= picture.width, 0 <= y < picture.height

  claim 0 <= y * picture.source_stride <= (picture.height - 1) * picture.source_stride
  claim 0 <= y * picture.target_stride <= (picture.height - 1) * picture.target_stride
  claim x <= x * from and count <= count * from and x * from + count * from <= picture.width * from
  claim x <= x * to and count <= count * to and x * to + count * to <= picture.width * to
}
