// Converts a picture in tiles, each of which goes through the scratch buffer (scratch.stet).
//
// In place, long rows can skip that for all but their odd pixels, which make a small tile.

must not panic

part proofs/tiles, proofs/tile_areas, proofs/in_place

import ./blocks
import ./blocks/sizes { standard_width }
import ./blocks/walks { Run }
import ./kernel { Kernel }
import ./picture {
  Picture, Spot, bytes_of_row, keeps_order, part_of_picture, part_of_row, pixels_are_few,
  pixels_end, pixels_fit, same_source,
}
import ./program { Program }
import ./proofs/runs
import ./scratch { Scratch }

type Buffers = Scratch<scratch.capacity>

// Either part of one row, or several whole rows.
data Tile { x: Int, y: Int, width: Int, height: Int }

// A picture, and how it's cut into tiles.
type Job { kernel: read Kernel, picture: Picture, tile_width: TileSide, tile_height: TileSide }
  claim @picture.is_in_memory(@kernel.program) and not @picture.flip
  claim @tile_width * @tile_height * @kernel.program.slot <= scratch.capacity
  claim @tile_height == 1 or @tile_width >= @picture.width

type TileSide = Int where 1 <= it <= scratch.capacity

fn Job.new(kernel: Kernel, picture: Picture) -> Job {
  proved require picture.is_in_memory(kernel.program), not picture.flip
  claim identical(result.kernel, kernel) and result.picture == picture

  most_pixels = scratch.capacity / kernel.program.slot
  tile_width = picture.width.clamp(1, most_pixels)
  Job { kernel, picture, tile_width, tile_height: most_pixels / tile_width }
}

pub inline fn convert(kernel: Kernel, source: [u8], edit target: [u8], picture: Picture) {
  proved require picture.fits(kernel.program, source.size, target.size)
  proved require not picture.is_empty(), not picture.flip
  claim picture.is_converted(kernel.program, source, old target, target)

  Job.new(kernel, picture).convert(source, edit target)
}

pub inline fn convert_in_place(kernel: Kernel, edit bytes: [u8], picture: Picture) {
  proved require picture.fits(kernel.program, bytes.size, bytes.size)
  proved require not picture.is_empty(), not picture.flip
  claim picture.is_converted(kernel.program, old bytes, old bytes, bytes)

  Job.new(kernel, picture).replace_tiles(edit bytes)
}

// Whether in place every pixel moves the same way, toward the front or toward the back.
pub fn moves_one_way(program: Program, picture: Picture) -> Bool {
  if program.target_size > program.source_size {
    picture.target_stride >= picture.source_stride
  } else {
    picture.target_stride <= picture.source_stride
  }
}

// Converts such a picture a row at a time, and copies only what's left after a row's whole blocks.
pub fn replace_rows(kernel: Kernel, edit bytes: [u8], picture: Picture) {
  proved require picture.fits(kernel.program, bytes.size, bytes.size)
  proved require not picture.is_empty(), not picture.flip, moves_one_way(kernel.program, picture)
  claim picture.is_converted(kernel.program, old bytes, old bytes, bytes)

  job = Job.new(kernel, picture)
  var buffers = Buffers {}
  if kernel.program.target_size > kernel.program.source_size {
    job.replace_from_back(edit bytes, edit buffers)
  } else {
    job.replace_from_front(edit bytes, edit buffers)
  }
}

spec fn Job.fits(self, source: [u8], target: [u8]) -> Bool {
  @picture.fits(@kernel.program, source.size, target.size)
}

spec fn Job.has(self, tile: Tile) -> Bool {
  0 <= tile.x < tile.x + tile.width <= @picture.width
    and 0 <= tile.y < tile.y + tile.height <= @picture.height
    and (tile.height == 1 or tile.width == @picture.width)
    and tile.width * tile.height * @kernel.program.slot <= scratch.capacity
}

inline fn Job.source_offset(self, x: Int, y: Int) -> Int {
  y * @picture.source_stride + x * @kernel.program.source_size
}

inline fn Job.target_offset(self, x: Int, y: Int) -> Int {
  y * @picture.target_stride + x * @kernel.program.target_size
}

fn Job.tiles_across(self) -> Int { @picture.width.ceil_div(@tile_width) }

fn Job.tile_count(self) -> Int {
  claim result == @tile_total()

  proof tiles_are_few(self)
  @tiles_across() * @picture.height.ceil_div(@tile_height)
}

// Tiles are numbered in the order that they lie in memory.
fn Job.tile(self, number: Int) -> Tile {
  proved require 0 <= number < @tile_total()
  claim @has(result) and result == @numbered(number)

  proof tile_is_inside(self, number)
  x = number % @tiles_across() * @tile_width
  y = number / @tiles_across() * @tile_height
  Tile {
    x,
    y,
    width: min(@tile_width, @picture.width - x),
    height: min(@tile_height, @picture.height - y),
  }
}

// The tile as a picture of its own, in buffers that start where it does.
fn Job.part(self, tile: Tile) -> Picture {
  proved require @has(tile)

  Picture { ..@picture, width: tile.width, height: tile.height }
}

fn Job.load(self, tile: Tile, source: [u8], edit buffers: Buffers) {
  spec from_tile = source[@first(tile).source_at()..]
  proved require @has(tile), @picture.source_fits(@kernel.program, source.size)
  claim scratch.is_loaded(@kernel.program, @part(tile), from_tile, buffers.before, tile.height)

  at = @source_offset(tile.x, tile.y)
  scratch.load(@kernel.program, source[at..], edit buffers.before, @part(tile))
}

// Converts the tile that was just loaded, and writes it to the target.
fn Job.store(self, tile: Tile, source: ProofOnly<[u8]>, edit buffers: Buffers, edit target: [u8]) {
  spec from_tile = source[@first(tile).source_at()..]
  proved require @has(tile), @fits(source, target)
  proved require scratch.is_loaded(
    @kernel.program,
    @part(tile),
    from_tile,
    buffers.before,
    tile.height,
  )
  claim @writes(tile, source, old target, target)

  loaded = scratch.as_loaded(@kernel.program, @part(tile))
  proof part_of_picture(@first(tile), source, @part(tile))
  proof scratch.loading_changes_nothing(@kernel.program, @part(tile), from_tile, buffers.before)
  proof pixels_end(loaded, @kernel.program)
  at = @target_offset(tile.x, tile.y)
  scratch.store(@kernel, buffers.before, edit buffers.after, edit target[at..], loaded)
}

fn Job.convert(self, source: [u8], edit target: [u8]) {
  proved require @fits(source, target)
  claim @picture.is_converted(@kernel.program, source, old target, target)

  var buffers = Buffers {}
  proof bytes_have_tiles(self)
  for number in 0..@tile_count() {
    invariant @has_done(source, old target, target, done => done < number)

    tile = @tile(number)
    proof bytes_of_tile(self, number)
    @load(tile, source, edit buffers)
    @store(tile, proof_only(source), edit buffers, edit target)
  }
}

spec fn Job.shrinks(self) -> Bool {
  @kernel.program.target_size <= @kernel.program.source_size
    and @picture.target_stride <= @picture.source_stride
}

spec fn Job.grows(self) -> Bool {
  @kernel.program.target_size > @kernel.program.source_size
    and @picture.target_stride >= @picture.source_stride
}

fn Job.replace_from_front(self, edit bytes: [u8], edit buffers: Buffers) {
  proved require @fits(bytes, bytes), @shrinks()
  claim @picture.is_converted(@kernel.program, old bytes, old bytes, bytes)

  proof pixels_end(@picture, @kernel.program)
  for y in 0..@picture.height {
    invariant @is_written(old bytes, old bytes, bytes, 0, y * @picture.target_stride)

    proof row_is_cut(self, y)
    proof bytes_of_row(@picture, @kernel.program, old bytes, y)
    proof same_source(@spot(0, y), @spot(@even_width(), y), old bytes, bytes)
    @replace_blocks(y, edit bytes)
    proof same_source(@spot(@even_width(), y), @spot(@picture.width, y), old bytes, bytes)
    @replace_odd_pixels(y, edit bytes, edit buffers)
  }
}

fn Job.replace_from_back(self, edit bytes: [u8], edit buffers: Buffers) {
  proved require @fits(bytes, bytes), @grows()
  claim @picture.is_converted(@kernel.program, old bytes, old bytes, bytes)

  for y in reverse 0..@picture.height {
    invariant @is_written(old bytes, old bytes, bytes, y * @picture.target_stride, bytes.size)

    proof row_is_cut(self, y)
    proof bytes_of_row(@picture, @kernel.program, old bytes, y)
    proof same_source(@spot(@even_width(), y), @spot(@picture.width, y), old bytes, bytes)
    @replace_odd_pixels(y, edit bytes, edit buffers)
    proof same_source(@spot(0, y), @spot(@even_width(), y), old bytes, bytes)
    @replace_blocks(y, edit bytes)
  }
}

fn Job.blocks_across(self) -> Size { @picture.width / standard_width(@kernel) }

// How many of a row's pixels are in whole blocks.
fn Job.even_width(self) -> Size {
  claim 0 <= @picture.width - result < standard_width(@kernel)

  @blocks_across() * standard_width(@kernel)
}

// Converts as much of a row as fills whole blocks, with no copy.
fn Job.replace_blocks(self, y: Int, edit bytes: [u8]) {
  proved require @fits(bytes, bytes), @shrinks() or @grows(), 0 <= y < @picture.height
  claim @replaces(y, 0, @even_width(), old bytes, bytes)

  proof row_is_cut(self, y)
  proof part_of_row(@spot(0, y), bytes, @even_width(), bytes, @spot(0, y).source_at())
  blocks.convert_within(@kernel, edit bytes, Run {
    source_at: @source_offset(0, y),
    target_at: @target_offset(0, y),
    block_count: @blocks_across(),
  })
}

// Converts the end of a row, which is less than a block.
fn Job.replace_odd_pixels(self, y: Int, edit bytes: [u8], edit buffers: Buffers) {
  proved require @fits(bytes, bytes), 0 <= y < @picture.height
  claim @replaces(y, @even_width(), @picture.width, old bytes, bytes)

  x = @even_width()
  if x == @picture.width { return }
  @replace(Tile { x, y, width: @picture.width - x, height: 1 }, edit bytes, edit buffers)
}

// Whether the tile's target reaches past the end of its source.
fn Job.overruns(self, tile: Tile) -> Bool {
  proved require @has(tile)
  claim result == (@target_end(tile) > @last(tile).source_at())

  proof tile_row_fits(self, tile, tile.height - 1)
  (x, y) = (tile.x + tile.width, tile.y + tile.height - 1)
  @target_offset(x, y) > @source_offset(x, y)
}

// No tile may be written over one that's still to be read. The tiles lie in the same order on both
// sides, so that takes two passes, whatever the sizes and strides are:
// - A tile that doesn't overrun can't reach a later source. Those go first, from the front.
// - A tile that overruns has all later targets past its source. Those go last, from the back.
fn Job.replace_tiles(self, edit bytes: [u8]) {
  proved require @fits(bytes, bytes)
  claim @picture.is_converted(@kernel.program, old bytes, old bytes, bytes)

  var buffers = Buffers {}
  proof bytes_have_tiles(self)
  for number in 0..@tile_count() {
    invariant @has_done(old bytes, old bytes, bytes, done => done < number and not @goes_last(done))

    tile = @tile(number)
    proof bytes_of_tile(self, number)
    if not @overruns(tile) {
      proof source_is_intact(self, number, old bytes, bytes)
      @replace(tile, edit bytes, edit buffers)
    }
  }

  for number in reverse 0..@tile_count() {
    invariant @has_done(old bytes, old bytes, bytes, done => done >= number or not @goes_last(done))

    tile = @tile(number)
    proof bytes_of_tile(self, number)
    if @overruns(tile) {
      proof source_is_intact(self, number, old bytes, bytes)
      @replace(tile, edit bytes, edit buffers)
    }
  }
}

fn Job.replace(self, tile: Tile, edit bytes: [u8], edit buffers: Buffers) {
  proved require @fits(bytes, bytes), @has(tile)
  claim @writes(tile, old bytes, old bytes, bytes)

  @load(tile, bytes, edit buffers)
  @store(tile, proof_only(old bytes), edit buffers, edit bytes)
}
