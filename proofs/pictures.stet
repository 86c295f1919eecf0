// Why a picture whose bytes are converted has each of its pixels converted.

part of repack

proof fn picture_is_converted(
  plan: Plan,
  rows: Rows,
  picture: Picture,
  source: [u8],
  before: [u8],
  after: [u8],
) {
  spec program = plan.kernel.program
  spec stride = picture.target_stride

  require picture.width == rows.width, picture.height == rows.height, picture.flip == rows.flip
  require picture.source_stride == (rows.source_stride else (rows.width * plan.from.size))
  require picture.target_stride == (rows.target_stride else (rows.width * plan.to.size))
  require picture.fits(program, source.size, after.size),
    picture.is_converted(program, source, before, after)

  claim plan.has_converted(rows, source, before, after)

  to = plan.to.size
  prove every y in 0..rows.height {
    every x in 0..rows.width { plan.has_pixel(rows, source, after, x, y) }
  } by {
    bytes_of_row(picture, program, source, y)
    source_at = picture.source_row(y) * picture.source_stride
    runs.pixel_is_converted(program, source, source_at, after, y * stride, x)
  }

  prove every i, byte in after {
    byte == before[i] or any y in 0..rows.height { 0 <= i - y * stride < rows.width * to }
  } by {
    if picture.has_byte(program, i) {
      byte_is_in_a_row(i, i / stride, rows.height, stride, rows.width * to)
    }
  }
}

proof fn byte_is_in_a_row(i: Int, row: Int, height: Int, stride: Int, row_size: Int) {
  require 0 <= row < height, 0 <= i - row * stride < row_size
  claim any y in 0..height { 0 <= i - y * stride < row_size }
}
