// Why a tile that goes through the scratch buffer is converted as it would be where it lies.

part of tiling

spec fn Job.spot(self, x: Int, y: Int) -> Spot {
  Spot { picture: @picture, program: @kernel.program, x, y }
}

spec fn Job.first(self, tile: Tile) -> Spot { @spot(tile.x, tile.y) }
spec fn Job.last(self, tile: Tile) -> Spot { @spot(tile.x + tile.width, tile.y + tile.height - 1) }
spec fn Job.target_start(self, tile: Tile) -> Int { @first(tile).target_at() }
spec fn Job.target_end(self, tile: Tile) -> Int { @last(tile).target_at() }

// Where a row of the tile starts in the target. Past its last row, that's where the tile ends.
spec fn Job.row_start(self, tile: Tile, row: Int) -> Int {
  if row < tile.height { @spot(tile.x, tile.y + row).target_at() } else { @target_end(tile) }
}

spec fn Job.is_written(
  self,
  source: [u8],
  before: [u8],
  after: [u8],
  start: Int,
  end: Int,
) -> Bool {
  @picture.is_written(@kernel.program, source, before, after, start, end)
}

// Whether just the tile's pixels have been converted.
spec fn Job.writes(self, tile: Tile, source: [u8], before: [u8], after: [u8]) -> Bool {
  @is_written(source, before, after, @target_start(tile), @target_end(tile))
}

// Whether the buffer starts with this many of the tile's rows, with no padding.
spec fn Job.is_loaded(self, tile: Tile, source: [u8], loaded: [u8], rows: Int) -> Bool {
  @first(tile).has_copy(source, loaded, tile.width, rows, tile.width * @kernel.program.source_size)
}

// Whether the buffer has what a row of the tile becomes, among rows with no padding.
spec fn Job.is_ready(self, tile: Tile, row: Int, source: [u8], converted: [u8]) -> Bool {
  (start, row_size) = (@row_start(tile, row), tile.width * @kernel.program.target_size)
  every i in start..start + row_size {
    converted.get(row * row_size + i - start) == @picture.converted_byte(@kernel.program, source, i)
  }
}

proof fn rows_are_ready(job: Job, tile: Tile, source: [u8], loaded: [u8], converted: [u8]) {
  spec program = job.kernel.program

  require job.has(tile), job.is_loaded(tile, source, loaded, tile.height)
  require runs.starts_converted(program, loaded, converted, tile.width * tile.height)

  claim every row in 0..tile.height { job.is_ready(tile, row, source, converted) } by {
    (start, row_size) = (job.row_start(tile, row), tile.width * program.target_size)
    at = row * (tile.width * program.source_size)
    part_of_row(job.spot(tile.x, tile.y + row), source, tile.width, loaded, at)
    mul_monotonic(row + 1, tile.height, row_size)
    prove every i in start..start + row_size {
      converted[row * row_size + i - start] == runs.converted_byte(program, loaded, at, i - start)
    } by {
      runs.skips_pixels(program, loaded, 0, row * tile.width, i - start)
    }
  }
}

// Only padding lies between two rows of a tile.
proof fn tile_row_ends(job: Job, tile: Tile, row: Int) {
  spec start = job.row_start(tile, row)
  spec end = start + tile.width * job.kernel.program.target_size

  require job.has(tile), 0 <= row < tile.height

  claim job.target_start(tile) <= start and end <= job.row_start(tile, row + 1)
  claim every i in start..job.row_start(tile, row + 1) {
    job.picture.has_byte(job.kernel.program, i) == (i < end)
  } by {
    bytes_of_row(job.picture, job.kernel.program, [], tile.y + row)
  }
}
