// Why bands and waves lie inside their picture, and together convert it.

part of bands

proof fn rows_fit(work: Bands, start: Int, end: Int) {
  spec from = work.picture.source_stride
  spec to = work.picture.target_stride
  spec height = work.picture.height

  require work.picture.is_in_memory(work.kernel.program), 0 <= start < end <= height

  claim 0 <= start * from < start * from + from <= end * from <= height * from <= 1 << 60
  claim 0 <= start * to < start * to + to <= end * to <= height * to <= 1 << 60
}

proof fn band_fits(work: Bands, start: Int) {
  spec from = work.picture.source_stride
  spec to = work.picture.target_stride
  spec y = start / to
  spec end = min(y + work.band_height(), work.picture.height)
  spec first = work.picture.source_row(y, end - y)

  require work.picture.is_in_memory(work.kernel.program), to > 0
  require 0 <= start < work.picture.height * to, start % (work.band_height() * to) == 0

  claim 0 <= y < work.picture.height and start == y * to
  claim 0 <= first * from and (first + end - y) * from <= work.picture.height * from
  claim first * from + from <= (first + end - y) * from
  claim end * to == min(start + work.band_height() * to, work.picture.height * to)
}

// Whether just the target's bytes from `start` up to `end` have been converted.
spec fn Bands.is_written(
  self,
  source: [u8],
  before: [u8],
  after: [u8],
  start: Int,
  end: Int,
) -> Bool {
  @picture.is_written(@kernel.program, source, before, after, start, end)
}

// The rows from y on can be converted as a picture of their own, from a buffer that starts where
// their sources do.
proof fn band_agrees(work: Bands, source: [u8], y: Int, height: Size, band_source: [u8]) {
  spec program = work.kernel.program
  spec from = work.picture.source_stride
  spec to = work.picture.target_stride
  spec band = Picture { ..work.picture, height }
  spec row_size = work.picture.width * program.source_size
  spec source_at = work.picture.source_row(y, height) * from

  require work.picture.has_rows(program), 0 <= y, 0 < height, y + height <= work.picture.height
  require runs.is_copy(band_source, 0, source, source_at, (height - 1) * from + row_size)

  claim every i: Int {
    if band.has_byte(program, i) { 0 <= i < height * to }
  }

  claim every i in y * to..y * to + height * to {
    work.picture.agrees_at(program, source, i, band, band_source, i - y * to)
  } by {
    row = (i - y * to) / to
    bytes_of_row(work.picture, program, source, y + row)
    bytes_of_row(band, program, band_source, row)
    pixels_fit(band, program, 0, band.width, band.source_row(row))
  }
}
