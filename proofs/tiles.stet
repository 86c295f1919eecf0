// Why tiles lie inside their picture, cover it once, and fit the scratch buffer.

part of tiling

spec fn Job.tile_total(self) -> Int { @tiles_across() * @picture.height.ceil_div(@tile_height) }

proof fn tiles_are_few(job: Job) {
  claim job.tile_total() <= 1 << 56

  pixels_are_few(job.picture, job.kernel.program)
}

proof fn tile_is_inside(job: Job, number: Int) {
  spec x = number % job.tiles_across() * job.tile_width
  spec y = number / job.tiles_across() * job.tile_height
  spec width = min(job.tile_width, job.picture.width - x)
  spec height = min(job.tile_height, job.picture.height - y)

  require 0 <= number < job.tile_total()

  claim 0 <= x < job.picture.width and 0 <= y < job.picture.height
  claim job.tile_height == 1 or job.tiles_across() == 1 and x == 0
  claim width * height * job.kernel.program.slot <= scratch.capacity
}

proof fn tile_row_fits(job: Job, tile: Tile, row: Int) {
  spec from = job.kernel.program.source_size
  spec to = job.kernel.program.target_size
  spec whole = job.picture

  require job.has(tile), 0 <= row < tile.height

  claim 0 <= (tile.y + row) * whole.source_stride <= (whole.height - 1) * whole.source_stride
  claim 0 <= (tile.y + row) * whole.target_stride <= (whole.height - 1) * whole.target_stride
  claim 0 <= tile.x * from < tile.x * from + tile.width * from <= whole.width * from
  claim 0 <= tile.x * to < tile.x * to + tile.width * to <= whole.width * to

  pixels_fit(whole, job.kernel.program, tile.x, tile.width, tile.y + row)
}

proof fn row_is_cut(job: Job, y: Int) {
  spec from = job.picture.source_stride
  spec to = job.picture.target_stride
  spec program = job.kernel.program

  require 0 <= y < job.picture.height

  claim 0 <= y * from <= (job.picture.height - 1) * from
  claim 0 <= y * to <= (job.picture.height - 1) * to
  claim if to <= from { y * to <= y * from }
  claim if to >= from { y * to >= y * from }
  claim 0 <= job.even_width() * program.source_size <= job.picture.width * program.source_size
  claim 0 <= job.even_width() * program.target_size <= job.picture.width * program.target_size
}

spec fn Job.numbered(self, number: Int) -> Tile {
  opaque

  if not (0 <= number < @tile_total()) { return Tile { x: 0, y: 0, width: 0, height: 0 } }
  proof tile_is_inside(self, number)
  x = number % @tiles_across() * @tile_width
  y = number / @tiles_across() * @tile_height
  Tile {
    x,
    y,
    width: min(@tile_width, @picture.width - x),
    height: min(@tile_height, @picture.height - y),
  }
}

// The number of the tile that has byte i of the target.
spec fn Job.tile_of(self, i: Int) -> Int {
  opaque

  stride = max(@picture.target_stride, 1)
  (x, y) = (i % stride / @kernel.program.target_size, i / stride)
  y / @tile_height * @tiles_across() + x / @tile_width
}

// Whether just the tiles with these numbers have been converted.
spec fn Job.has_done(
  self,
  source: [u8],
  before: [u8],
  after: [u8],
  is_done: fn(Int) -> Bool,
) -> Bool {
  after.size == before.size and every i, byte in after {
    byte
      == if @picture.has_byte(@kernel.program, i) and is_done(@tile_of(i)) {
        @picture.converted_byte(@kernel.program, source, i)
      } else {
        before[i]
      }
  }
}

proof fn bytes_have_tiles(job: Job) {
  claim every i: Int {
    if job.picture.has_byte(job.kernel.program, i) { 0 <= job.tile_of(i) < job.tile_total() }
  }
}

proof fn bytes_of_tile(job: Job, number: Int) {
  spec tile = job.numbered(number)

  require 0 <= number < job.tile_total()

  claim every i: Int {
    if job.picture.has_byte(job.kernel.program, i) {
      (job.tile_of(i) == number) == (job.target_start(tile) <= i < job.target_end(tile))
    }
  } by {
    (stride, to, across) =
      (job.picture.target_stride, job.kernel.program.target_size, job.tiles_across())
    (x, y) = (i % stride / to, i / stride)
    tile_is_inside(job, number)
    prove 0 <= x < job.picture.width
    same_digits(number, across, y / job.tile_height, x / job.tile_width)
    is_in_piece(y, job.tile_height, number / across)
    pixel_in_tile(job, tile, x, y, i)
  }
}

proof fn same_digits(number: Int, base: Int, high: Int, low: Int) {
  require 0 <= number, 0 <= high, 0 <= low < base
  claim (high * base + low == number) == (high == number / base and low == number % base)
}

proof fn is_in_piece(at: Int, size: Int, piece: Int) {
  require 0 <= at, 0 < size
  claim (at / size == piece) == (piece * size <= at < piece * size + size)
}

// Byte i is in the pixel at x and y.
proof fn pixel_in_tile(job: Job, tile: Tile, x: Int, y: Int, i: Int) {
  spec pixel = job.spot(x, y)

  require job.has(tile),
    pixel.has_pixels(1),
    pixel.target_at() <= i < job.spot(x + 1, y).target_at()

  claim (job.target_start(tile) <= i < job.target_end(tile))
    == (tile.x <= x < tile.x + tile.width and tile.y <= y < tile.y + tile.height)

  keeps_order(job.first(tile), pixel)
  keeps_order(job.spot(x + 1, y), job.first(tile))
  keeps_order(job.last(tile), pixel)
}
