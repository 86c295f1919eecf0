// Why tiles lie inside their picture, and fit the scratch buffer.

part of tiling

spec fn Job.tile_total(self) -> Int { @tiles_across() * @picture.height.ceil_div(@tile_height) }

proof fn tiles_are_few(job: Job) {
  claim job.tile_total() <= 1 << 56

  down = job.picture.height.ceil_div(job.tile_height)
  pixels_are_few(job.picture, job.kernel.program)
  mul_monotonic(job.tiles_across(), job.picture.width, down)
  mul_monotonic(down, job.picture.height, job.picture.width)
}

proof fn tile_is_inside(job: Job, number: Int) {
  spec x = number % job.tiles_across() * job.tile_width
  spec y = number / job.tiles_across() * job.tile_height
  spec width = min(job.tile_width, job.picture.width - x)
  spec height = min(job.tile_height, job.picture.height - y)

  require 0 <= number < job.tile_total()

  claim 0 <= x < job.picture.width and 0 <= y < job.picture.height
  claim job.tile_height == 1 or job.tiles_across() == 1 and x == 0
  claim width * height * job.kernel.program.slot <= scratch_size

  (across, down) = (job.tiles_across(), job.picture.height.ceil_div(job.tile_height))
  quotient_bound(number, across, down)
  mul_monotonic(number % across, across - 1, job.tile_width)
  mul_monotonic(number / across, down - 1, job.tile_height)
  if across > 1 { mul_monotonic(1, across - 1, job.tile_width) }
  mul_monotonic(width, job.tile_width, height)
  mul_monotonic(height, job.tile_height, job.tile_width)
  mul_monotonic(width * height, job.tile_width * job.tile_height, job.kernel.program.slot)
}

proof fn pixels_fit_scratch(kernel: Kernel, count: Int) {
  require 0 <= count, count * kernel.program.slot <= scratch_size
  claim count <= count * kernel.program.source_size <= scratch_size
  claim count * kernel.program.target_size <= scratch_size

  mul_monotonic(kernel.program.source_size, kernel.program.slot, count)
  mul_monotonic(kernel.program.target_size, kernel.program.slot, count)
}

proof fn tile_row_fits(job: Job, tile: Tile, row: Int) {
  spec from = job.kernel.program.source_size
  spec to = job.kernel.program.target_size
  spec whole = job.picture

  require job.has(tile), 0 <= row < tile.height

  claim 0 <= (tile.y + row) * whole.source_stride <= (whole.height - 1) * whole.source_stride
  claim 0 <= (tile.y + row) * whole.target_stride <= (whole.height - 1) * whole.target_stride
  claim 0 <= tile.x * from < tile.x * from + tile.width * from <= whole.width * from
  claim 0 <= tile.x * to < tile.x * to + tile.width * to <= whole.width * to
  claim 0 <= row * (tile.width * from) <= scratch_size - tile.width * from
  claim 0 <= row * (tile.width * to) <= scratch_size - tile.width * to
  claim 0 <= row * tile.width <= tile.width * tile.height - tile.width
  claim tile.width * tile.height <= scratch_size

  pixels_fit(whole, job.kernel.program, tile.x, tile.width, tile.y + row)
  mul_monotonic(row + 1, tile.height, tile.width)
  mul_monotonic((row + 1) * tile.width, tile.width * tile.height, job.kernel.program.slot)
  pixels_fit_scratch(job.kernel, (row + 1) * tile.width)
  pixels_fit_scratch(job.kernel, tile.width * tile.height)
}

proof fn row_is_cut(job: Job, y: Int) {
  spec from = job.picture.source_stride
  spec to = job.picture.target_stride
  spec program = job.kernel.program

  require 0 <= y < job.picture.height

  claim 0 <= y * from <= (job.picture.height - 1) * from
  claim 0 <= y * to <= (job.picture.height - 1) * to
  claim if to <= from { y * to <= y * from }
  claim if to >= from { y * to >= y * from }
  claim 0 <= job.even_width() * program.source_size <= job.picture.width * program.source_size
  claim 0 <= job.even_width() * program.target_size <= job.picture.width * program.target_size

  pixels_fit(job.picture, program, 0, job.even_width(), y)
  mul_monotonic(min(from, to), max(from, to), y)
}
