// Converts pictures whose rows may be padded.
//
// Where it can, each row goes straight from the source to the target. Rows that are too narrow for
// that, or that in place would overwrite pixels from either direction, are cut into tiles and
// copied to a small buffer first.

import ./blocks { Run, Shape, largest_block }
import ./kernel { Kernel }
import ./layout { PixelSize }

// A picture's size in pixels. A stride is the bytes from the start of one row to the start of the
// next. Leave it out if the rows have no padding.
pub data Rows {
  width: Size,
  height: Size,
  source_stride: Size? = none,
  target_stride: Size? = none,
}

pub type Side = source | target
pub type RowsError = stride_too_short(Side) | buffer_too_short(Side)

pub RowsError is Shown {
  fn text(self) -> Text {
    match self {
      :stride_too_short(side) => "the {side.name} stride is less than a row of pixels"
      :buffer_too_short(side) => "the {side.name} rows don't fit in their buffer"
    }
  }
}

// Where one side's pixels lie in its buffer.
pub data Grid { size: PixelSize, stride: Int }

fn Grid.offset(self, x: Int, y: Int) -> Int { y * @stride + x * @size }

// Checks that the rows lie apart and inside the buffer. The last row needs no padding.
fn checked_grid(rows: Rows, side: Side, size: PixelSize, buffer_size: Size) -> Grid {
  row_size = rows.width * size
  given_stride = if side == :source { rows.source_stride } else { rows.target_stride }
  stride: Int = given_stride else row_size
  if stride < row_size { fail RowsError.stride_too_short(side) }

  is_empty = rows.width == 0 or rows.height == 0
  if not is_empty and i128(rows.height - 1) * stride + row_size > buffer_size {
    fail RowsError.buffer_too_short(side)
  }

  Grid { size, stride }
}

// A picture that has been checked against its buffers.
pub data Picture { source: Grid, target: Grid, width: Int, height: Int }

pub fn Picture.new(kernel: Kernel, rows: Rows, source_bytes: Size, target_bytes: Size) -> Picture {
  source = checked_grid(rows, :source, kernel.program.source_size, source_bytes)
  target = checked_grid(rows, :target, kernel.program.target_size, target_bytes)
  Picture { source, target, width: rows.width, height: rows.height }
}

const scratch_size = 16 * largest_block

// A tile's pixels before and after they're converted, with no padding.
data Scratch {
  before: [u8; scratch_size] = [0; scratch_size],
  after: [u8; scratch_size] = [0; scratch_size],
}

// Either part of one row, or several whole rows.
data Tile { x: Int, y: Int, width: Int, height: Int }

// A picture, and how it's cut into tiles.
pub type Job {
  kernel: read Kernel,
  source: Grid,
  target: Grid,
  width: Int,
  height: Int,
  tile_width: Int,
  tile_height: Int,
}

pub fn Job.new(kernel: Kernel, picture: Picture) -> Job {
  (from, to) = (picture.source, picture.target)

  // Rows with no padding on either side are one long row.
  is_one_row = from.stride == picture.width * from.size and to.stride == picture.width * to.size
  (width, height) = if is_one_row {
    (picture.width * picture.height, 1)
  } else {
    (picture.width, picture.height)
  }

  capacity = scratch_size / kernel.program.slot
  tile_width = width.clamp(1, capacity)
  Job {
    kernel,
    source: from,
    target: to,
    width,
    height,
    tile_width,
    tile_height: capacity / tile_width,
  }
}

fn Job.tiles_across(self) -> Int { @width.ceil_div(@tile_width) }
fn Job.tile_count(self) -> Int { @tiles_across() * @height.ceil_div(@tile_height) }

// Tiles are numbered in the order that they lie in memory.
fn Job.tile(self, number: Int) -> Tile {
  x = number % @tiles_across() * @tile_width
  y = number / @tiles_across() * @tile_height
  Tile { x, y, width: min(@tile_width, @width - x), height: min(@tile_height, @height - y) }
}

fn Job.load(self, tile: Tile, source: [u8], edit scratch: Scratch) {
  row_size = tile.width * @source.size
  for row in 0..tile.height {
    at = @source.offset(tile.x, tile.y + row)
    scratch.before.chunk(row, row_size).copy_from(source[at..at + row_size])
  }
}

// Converts the tile that was just loaded, and writes it to the target.
fn Job.store(self, tile: Tile, edit scratch: Scratch, edit target: [u8]) {
  per_block = blocks.pixel_count(@kernel)
  if tile.width >= per_block {
    blocks.convert(@kernel, scratch.before, edit target[@target.offset(tile.x, tile.y)..], Shape {
      width: tile.width,
      height: tile.height,
      source_stride: tile.width * @source.size,
      target_stride: @target.stride,
    })

    return
  }

  // Narrow rows share blocks. If they don't fill even one, the rest of it is converted and ignored.
  count = max(tile.width * tile.height, per_block)
  blocks.convert(@kernel, scratch.before, edit scratch.after, Shape { width: count })
  row_size = tile.width * @target.size
  for row in 0..tile.height {
    at = @target.offset(tile.x, tile.y + row)
    target[at..at + row_size].copy_from(scratch.after.chunk(row, row_size))
  }
}

pub fn Job.convert(self, source: [u8], edit target: [u8]) {
  if @width == 0 or @height == 0 { return }
  if @width >= blocks.pixel_count(@kernel) {
    blocks.convert(@kernel, source, edit target, Shape {
      width: @width,
      height: @height,
      source_stride: @source.stride,
      target_stride: @target.stride,
    })

    return
  }

  var scratch = Scratch {}
  for number in 0..@tile_count() {
    tile = @tile(number)
    @load(tile, source, edit scratch)
    @store(tile, edit scratch, edit target)
  }
}

pub fn Job.convert_in_place(self, edit bytes: [u8]) {
  if @width == 0 or @height == 0 { return }
  var scratch = Scratch {}

  // Short rows are quicker as tiles, where their odd pixels share blocks.
  is_long = @tile_height == 1
  if is_long and @target.size <= @source.size and @target.stride <= @source.stride {
    for y in 0..@height {
      @replace_blocks(y, edit bytes)
      @replace_odd_pixels(y, edit bytes, edit scratch)
    }
  } else if is_long and @target.size > @source.size and @target.stride >= @source.stride {
    for y in reverse 0..@height {
      @replace_odd_pixels(y, edit bytes, edit scratch)
      @replace_blocks(y, edit bytes)
    }
  } else {
    @replace_tiles(edit bytes, edit scratch)
  }
}

// Converts as much of a row as fills whole blocks, with no copy.
fn Job.replace_blocks(self, y: Int, edit bytes: [u8]) {
  blocks.convert_within(@kernel, edit bytes, Run {
    source_at: @source.offset(0, y),
    target_at: @target.offset(0, y),
    block_count: @width / blocks.pixel_count(@kernel),
  })
}

// Converts the end of a row, which is less than a block.
fn Job.replace_odd_pixels(self, y: Int, edit bytes: [u8], edit scratch: Scratch) {
  width = @width % blocks.pixel_count(@kernel)
  if width == 0 { return }
  @replace(Tile { x: @width - width, y, width, height: 1 }, edit bytes, edit scratch)
}

// Whether the tile's target reaches past the end of its source.
fn Job.overruns(self, tile: Tile) -> Bool {
  (x, y) = (tile.x + tile.width, tile.y + tile.height - 1)
  @target.offset(x, y) > @source.offset(x, y)
}

// No tile may be written over one that's still to be read. The tiles lie in the same order on both
// sides, so that takes two passes, whatever the sizes and strides are:
// - A tile that doesn't overrun can't reach a later source. Those go first, from the front.
// - A tile that overruns has all later targets past its source. Those go last, from the back.
fn Job.replace_tiles(self, edit bytes: [u8], edit scratch: Scratch) {
  for number in 0..@tile_count() {
    tile = @tile(number)
    if not @overruns(tile) { @replace(tile, edit bytes, edit scratch) }
  }

  for number in reverse 0..@tile_count() {
    tile = @tile(number)
    if @overruns(tile) { @replace(tile, edit bytes, edit scratch) }
  }
}

fn Job.replace(self, tile: Tile, edit bytes: [u8], edit scratch: Scratch) {
  @load(tile, bytes, edit scratch)
  @store(tile, edit scratch, edit bytes)
}
