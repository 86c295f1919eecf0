// Why a picture that's converted in place has each pixel read before it's written over.

part of tiling

// Whether just the pixels of row y from `start` up to `end` have been converted, in place.
spec fn Job.replaces(self, y: Int, start: Int, end: Int, before: [u8], after: [u8]) -> Bool {
  @is_written(before, before, after, @spot(start, y).target_at(), @spot(end, y).target_at())
}

// Whether the tile with this number waits for the second pass.
spec fn Job.goes_last(self, number: Int) -> Bool {
  @target_end(@numbered(number)) > @last(@numbered(number)).source_at()
}

spec fn Job.goes_before(self, a: Int, b: Int) -> Bool {
  if @goes_last(b) { a > b or not @goes_last(a) } else { a < b and not @goes_last(a) }
}

proof fn tiles_are_in_order(job: Job, a: Int, b: Int) {
  spec end = job.last(job.numbered(a))
  spec start = job.first(job.numbered(b))

  require 0 <= a < b < job.tile_total()

  claim end.source_at() <= start.source_at() and end.target_at() <= start.target_at()

  across = job.tiles_across()
  tile_is_inside(job, a)
  if a / across == b / across {
    mul_monotonic(a % across + 1, b % across, job.tile_width)
  } else {
    mul_monotonic(a / across + 1, b / across, job.tile_height)
  }

  keeps_order(end, start)
}

// No tile that goes before this one has been written over its source.
proof fn source_is_intact(job: Job, number: Int, original: [u8], bytes: [u8]) {
  spec tile = job.numbered(number)
  spec program = job.kernel.program

  require 0 <= number < job.tile_total(), job.has(tile), job.fits(bytes, bytes)
  require job.has_done(original, original, bytes, done => job.goes_before(done, number))

  claim every i in job.target_start(tile)..job.target_end(tile) {
    if job.picture.has_byte(program, i) {
      job.picture.converted_byte(program, original, i)
        == job.picture.converted_byte(program, bytes, i)
    }
  }

  tile_row_fits(job, tile, 0)
  tile_row_fits(job, tile, tile.height - 1)
  bytes_have_tiles(job)
  prove every k in job.first(tile).source_at()..job.last(tile).source_at() {
    original[k] == bytes[k]
  } by {
    if job.picture.has_byte(program, k) {
      other = job.tile_of(k)
      bytes_of_tile(job, other)
      if other < number { tiles_are_in_order(job, other, number) }
      if other > number { tiles_are_in_order(job, number, other) }
    }
  }

  same_source(job.first(tile), job.last(tile), original, bytes)
}
