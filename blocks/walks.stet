// Walks along rows a block at a time, and asks for their memory before it's needed.

must not panic

part proofs/walks

import ../layout { PixelSize }
import ../picture { Picture, pixels_end, row_is_run }
import ../program { Program }
import ../proofs/runs { converted_byte, starts_converted }
import ./block { Block }
import ./packing { block_is_converted, load, store }
import ./sizes { Sizes }

// Memory is asked for about this many bytes of slots before it's needed.
const prefetch_distance = 2048

// Past this many bytes of slots, a row that's fetched early would push the current one out of the
// first-level cache.
const long_row_size = 8192

pub spec fn can_walk(
  picture: Picture,
  program: Program,
  sizes: Sizes,
  source: [u8],
  target: [u8],
) -> Bool {
  sizes.are_of(program)
    and picture.width >= sizes.per_block()
    and picture.height > 0
    and picture.fits(program, source.size, target.size)
}

pub inline fn walk_rows(
  sizes: Sizes,
  program: ProofOnly<Program>,
  source: [u8],
  edit target: [u8],
  picture: Picture,
  convert_block: fn(Block) -> Block,
) {
  require picture.width >= sizes.per_block(), picture.height > 0
  proved require can_walk(picture, program, sizes, source, target)
  proved require sizes.is_run_by(program, convert_block)
  claim picture.is_converted(program, source, old target, target)

  (from, to, width) = (sizes.from, sizes.to, picture.width)
  lead = lead_for(picture, sizes)

  // Stepping from row to row leaves no test for a flip in the loop.
  var source_at = picture.source_row(0) * picture.source_stride
  proof pixels_end(picture, program)
  for y in 0..picture.height {
    invariant source_at == picture.source_row(y) * picture.source_stride
    invariant picture.is_written(program, source, old target, target, 0, y * picture.target_stride)

    proof row_is_run(picture, program, source, y)
    target_at = y * picture.target_stride
    source_row = source[source_at..source_at + width * from]
    edit target_row = target[target_at..target_at + width * to]

    // Whatever lies beyond the last row is no part of the picture, so it isn't fetched.
    ahead = if y < picture.height - lead.rows { lead } else { Lead {} }
    walk_row(sizes, program, source_row, edit target_row, width, ahead, convert_block)
    source_at += picture.source_step()
  }
}

inline fn walk_row(
  sizes: Sizes,
  program: ProofOnly<Program>,
  source: [u8],
  edit target: [u8],
  width: Size,
  ahead: Lead,
  convert_block: fn(Block) -> Block,
) {
  proved require sizes.are_of(program), width >= sizes.per_block()
  proved require source.size == width * sizes.from, target.size == width * sizes.to
  proved require sizes.is_run_by(program, convert_block)
  claim starts_converted(program, source, target, width)

  (from, to) = (sizes.from, sizes.to)
  source.prefetch(ahead.source + width * from - 1)
  target.prefetch(ahead.target + width * to - 1)
  for next in 0..width by sizes.per_block() {
    // The pixels that two blocks share get the same values from both.
    invariant starts_converted(program, source, target, min(next, width))

    prefetch(source, ahead.source + next * from, from, sizes)
    prefetch(target, ahead.target + next * to, to, sizes)

    // The last block overlaps the one before it, so that there are no odd pixels left over.
    first = min(next, width - sizes.per_block())
    words = load(source[first * from..], sizes)
    spec before = target
    store(convert_block(words), edit target[first * to..], sizes)
    proof block_is_converted(
      sizes,
      program,
      source[first * from..],
      words,
      convert_block(words),
      target[first * to..],
    )
    proof row_grows(program, source, before, target, first, sizes.per_block())
  }
}

// Where a row of whole blocks starts in a buffer, before and after it's converted.
pub data Run { source_at: Size, target_at: Size, block_count: Size }

pub spec fn Run.fits(self, program: Program, per_block: Int, bytes: [u8]) -> Bool {
  count = @block_count * per_block
  @source_at + count * program.source_size <= bytes.size
    and @target_at + count * program.target_size <= bytes.size
    and if program.target_size > program.source_size {
      @target_at >= @source_at
    } else {
      @target_at <= @source_at
    }
}

// Whether just the run's pixels from `first` up to `end` have been converted.
pub spec fn Run.is_converted(
  self,
  program: Program,
  before: [u8],
  after: [u8],
  first: Int,
  end: Int,
) -> Bool {
  after.size == before.size and every i, byte in after {
    byte
      == if first * program.target_size <= i - @target_at < end * program.target_size {
        converted_byte(program, before, @source_at, i - @target_at)
      } else {
        before[i]
      }
  }
}

// Each block is read before it's written. Going from the back where pixels grow, and otherwise from
// the front, no block is written over one that's still to be read.
pub inline fn walk_within(
  sizes: Sizes,
  program: ProofOnly<Program>,
  edit bytes: [u8],
  run: Run,
  convert_block: fn(Block) -> Block,
) {
  spec width = run.block_count * sizes.per_block()
  proved require sizes.are_of(program), run.fits(program, sizes.per_block(), bytes)
  proved require sizes.is_run_by(program, convert_block)
  claim run.is_converted(program, old bytes, bytes, 0, width)

  (from, to) = (sizes.from, sizes.to)
  lead = (if to > from { -prefetch_distance } else { prefetch_distance }) / sizes.slot
  for turn in 0..run.block_count {
    invariant run.is_part_done(program, old bytes, bytes, width, turn * sizes.per_block())

    block = if to > from { run.block_count - 1 - turn } else { turn }
    proof mul_monotonic(block + 1, run.block_count, sizes.per_block())
    proof block_fits(sizes, block * sizes.per_block(), width)
    first = block * sizes.per_block()
    prefetch(bytes, run.source_at + (first + lead) * from, from, sizes)
    if to != from {
      prefetch(bytes, run.target_at + (first + lead) * to, to, sizes)
    }

    words = load(bytes[run.source_at + first * from..], sizes)
    spec before = bytes
    store(convert_block(words), edit bytes[run.target_at + first * to..], sizes)
    proof block_is_converted(
      sizes,
      program,
      before[run.source_at + first * from..],
      words,
      convert_block(words),
      bytes[run.target_at + first * to..],
    )
    proof run_grows(run, program, old bytes, before, bytes, Progress {
      width,
      done: turn * sizes.per_block(),
      first,
      count: sizes.per_block(),
    })
  }
}

// How far ahead of a block to prefetch, in rows and in each side's bytes. A flip reads the
// source's rows from the last, so its lead there can be negative.
data Lead { rows: Size = 0, source: Offset = 0, target: Size = 0 }
type Offset = Int where -(1 << 56) <= it <= 1 << 56

// What follows a short row in memory may be outside the picture, so its lead is some whole rows.
inline fn lead_for(picture: Picture, sizes: Sizes) -> Lead {
  proved require not picture.is_empty()
  proved require (picture.height - 1) * picture.source_stride <= 1 << 56
  proved require (picture.height - 1) * picture.target_stride <= 1 << 56

  (from, to, slot) = (sizes.from, sizes.to, sizes.slot)
  if picture.height == 1 or picture.width * slot > long_row_size {
    pixels = prefetch_distance / slot
    return Lead { source: pixels * from, target: pixels * to }
  }

  rows = min(prefetch_distance.ceil_div(picture.width * slot), picture.height - 1)
  Lead { rows, source: rows * picture.source_step(), target: rows * picture.target_stride }
}

// A vector's pixels take a cache line at most, so asking for each vector's first byte is enough.
inline fn prefetch(bytes: [u8], start: Int, size: PixelSize, sizes: Sizes) {
  for vector in 0..sizes.vectors { bytes.prefetch(start + vector * sizes.per_vector() * size) }
}
