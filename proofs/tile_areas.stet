// Where a tile's pixels lie, and what it means to write them.

part of tiling

spec fn Job.spot(self, x: Int, y: Int) -> Spot {
  Spot { picture: @picture, program: @kernel.program, x, y }
}

spec fn Job.first(self, tile: Tile) -> Spot { @spot(tile.x, tile.y) }
spec fn Job.last(self, tile: Tile) -> Spot { @spot(tile.x + tile.width, tile.y + tile.height - 1) }
spec fn Job.target_start(self, tile: Tile) -> Int { @first(tile).target_at() }
spec fn Job.target_end(self, tile: Tile) -> Int { @last(tile).target_at() }

spec fn Job.is_written(
  self,
  source: [u8],
  before: [u8],
  after: [u8],
  start: Int,
  end: Int,
) -> Bool {
  @picture.is_written(@kernel.program, source, before, after, start, end)
}

// Whether just the tile's pixels have been converted.
spec fn Job.writes(self, tile: Tile, source: [u8], before: [u8], after: [u8]) -> Bool {
  @is_written(source, before, after, @target_start(tile), @target_end(tile))
}
