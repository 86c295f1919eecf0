// Why tiles lie inside their picture, and fit the scratch buffer.

part of tiling

spec fn Job.tile_total(self) -> Int { @tiles_across() * @picture.height.ceil_div(@tile_height) }

proof fn tiles_are_few(job: Job) {
  claim job.tile_total() <= 1 << 56

  pixels_are_few(job.picture, job.kernel.program)
}

proof fn tile_is_inside(job: Job, number: Int) {
  spec x = number % job.tiles_across() * job.tile_width
  spec y = number / job.tiles_across() * job.tile_height
  spec width = min(job.tile_width, job.picture.width - x)
  spec height = min(job.tile_height, job.picture.height - y)

  require 0 <= number < job.tile_total()

  claim 0 <= x < job.picture.width and 0 <= y < job.picture.height
  claim job.tile_height == 1 or job.tiles_across() == 1 and x == 0
  claim width * height * job.kernel.program.slot <= scratch_size
}

proof fn tile_row_fits(job: Job, tile: Tile, row: Int) {
  spec from = job.kernel.program.source_size
  spec to = job.kernel.program.target_size
  spec whole = job.picture

  require job.has(tile), 0 <= row < tile.height

  claim 0 <= (tile.y + row) * whole.source_stride <= (whole.height - 1) * whole.source_stride
  claim 0 <= (tile.y + row) * whole.target_stride <= (whole.height - 1) * whole.target_stride
  claim 0 <= tile.x * from < tile.x * from + tile.width * from <= whole.width * from
  claim 0 <= tile.x * to < tile.x * to + tile.width * to <= whole.width * to
  claim 0 <= row * (tile.width * from) <= scratch_size - tile.width * from
  claim 0 <= row * (tile.width * to) <= scratch_size - tile.width * to
  claim 0 <= row * tile.width <= tile.width * tile.height - tile.width
  claim tile.width * tile.height <= scratch_size

  pixels_fit(whole, job.kernel.program, tile.x, tile.width, tile.y + row)
  mul_monotonic(row + 1, tile.height, tile.width)
}

proof fn row_is_cut(job: Job, y: Int) {
  spec from = job.picture.source_stride
  spec to = job.picture.target_stride
  spec program = job.kernel.program

  require 0 <= y < job.picture.height

  claim 0 <= y * from <= (job.picture.height - 1) * from
  claim 0 <= y * to <= (job.picture.height - 1) * to
  claim if to <= from { y * to <= y * from }
  claim if to >= from { y * to >= y * from }
  claim 0 <= job.even_width() * program.source_size <= job.picture.width * program.source_size
  claim 0 <= job.even_width() * program.target_size <= job.picture.width * program.target_size
}
