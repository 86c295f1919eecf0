// Why bands and waves lie inside their picture.

part of bands

proof fn rows_fit(work: Bands, start: Int, end: Int) {
  spec from = work.picture.source_stride
  spec to = work.picture.target_stride
  spec height = work.picture.height

  require work.picture.is_in_memory(work.kernel.program), 0 <= start < end <= height

  claim 0 <= start * from < start * from + from <= end * from <= height * from <= 1 << 60
  claim 0 <= start * to < start * to + to <= end * to <= height * to <= 1 << 60
}

proof fn band_fits(work: Bands, start: Int) {
  spec from = work.picture.source_stride
  spec to = work.picture.target_stride
  spec y = start / to
  spec end = min(y + work.band_height(), work.picture.height)

  require work.picture.is_in_memory(work.kernel.program), to > 0
  require 0 <= start < work.picture.height * to, start % (work.band_height() * to) == 0

  claim 0 <= y < work.picture.height and start == y * to
  claim 0 <= y * from and y * from + from <= end * from <= work.picture.height * from
  claim end * to == min(start + work.band_height() * to, work.picture.height * to)
}
