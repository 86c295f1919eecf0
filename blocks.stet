// Runs a program on many pixels, with vector instructions.
//
// A block of pixels is loaded into registers, goes through every step there, and is stored. So each
// step is read once for the whole block, and memory is passed over only once.

import ./layout { PixelSize }
import ./program { Program }

// A block is four vectors of 64 bytes. With AVX2 some of it spills to the stack, but it's as fast
// as a smaller block.
const vector_size = 64
const lanes = vector_size / 8
const vectors = 4
pub const block_size = vectors * vector_size

// Memory is asked for about this many bytes of slots before it's needed.
const prefetch_distance = 2048

// Past this many bytes of slots, a row that's fetched early would push the current one out of the
// first-level cache.
const long_row_size = 8192

type Block = [[u64; lanes]; vectors]

// A picture's size in pixels, and the bytes from one row to the next on each side.
pub data Shape { width: Size, height: Size = 1, source_stride: Size = 0, target_stride: Size = 0 }

// How many pixels a block holds.
pub fn pixel_count(program: Program) -> Size { block_size / program.slot }

// Converts rows that each fill at least one block.
pub simd fn convert(program: Program, source: [u8], edit target: [u8], shape: Shape) {
  require shape.width >= pixel_count(program), shape.height > 0

  (from, to, slot) = (program.source_size, program.target_size, program.slot)
  (width, per_block) = (shape.width, pixel_count(program))
  lead = lead_for(shape, from, to, slot)
  for y in 0..shape.height {
    (source_at, target_at) = (y * shape.source_stride, y * shape.target_stride)
    source_row = source[source_at..source_at + width * from]
    edit target_row = target[target_at..target_at + width * to]

    // Whatever lies below the last row is no part of the picture, so it isn't fetched.
    ahead = if y < shape.height - lead.rows { lead } else { Lead {} }
    source_row.prefetch(ahead.source + width * from - 1)
    target_row.prefetch(ahead.target + width * to - 1)
    for next in 0..width by per_block {
      prefetch(source_row, ahead.source + next * from, per_block / vectors * from)
      prefetch(target_row, ahead.target + next * to, per_block / vectors * to)

      // The last block overlaps the one before it, so that there are no odd pixels left over.
      first = min(next, width - per_block)
      var words: Block = [[0; lanes]; vectors], out: Block = [[0; lanes]; vectors]
      load(source_row[first * from..], from, slot, edit words)
      run(program, edit words, edit out)
      store(out, edit target_row[first * to..], to, slot)
    }
  }
}

// Converts a row of whole blocks within one buffer. Each block is read before it's written, and no
// block is written over one that's still to be read. That takes starting from the back if pixels
// grow, and then the target can't start before the source. Otherwise it can't start after it.
pub simd fn convert_within(
  program: Program,
  edit bytes: [u8],
  source_at: Size,
  target_at: Size,
  block_count: Size,
) {
  require if program.target_size > program.source_size {
    target_at >= source_at
  } else {
    target_at <= source_at
  }

  (from, to, slot) = (program.source_size, program.target_size, program.slot)
  per_block = pixel_count(program)
  lead = (if to > from { -prefetch_distance } else { prefetch_distance }) / slot
  for turn in 0..block_count {
    first = per_block * (if to > from { block_count - 1 - turn } else { turn })
    prefetch(bytes, source_at + (first + lead) * from, per_block / vectors * from)
    if to != from {
      prefetch(bytes, target_at + (first + lead) * to, per_block / vectors * to)
    }

    var words: Block = [[0; lanes]; vectors], out: Block = [[0; lanes]; vectors]
    load(bytes[source_at + first * from..], from, slot, edit words)
    run(program, edit words, edit out)
    store(out, edit bytes[target_at + first * to..], to, slot)
  }
}

// How far ahead of a block to prefetch, in rows and in each side's bytes.
data Lead { rows: Size = 0, source: Size = 0, target: Size = 0 }

// What follows a short row in memory may be outside the picture, so its lead is some whole rows.
fn lead_for(shape: Shape, from: PixelSize, to: PixelSize, slot: PixelSize) -> Lead {
  if shape.height == 1 or shape.width * slot > long_row_size {
    pixels = prefetch_distance / slot
    return Lead { source: pixels * from, target: pixels * to }
  }

  rows = min(prefetch_distance.ceil_div(shape.width * slot), shape.height - 1)
  Lead { rows, source: rows * shape.source_stride, target: rows * shape.target_stride }
}

// A vector's pixels take a cache line at most, so asking for each vector's first byte is enough.
inline fn prefetch(bytes: [u8], start: Int, vector_bytes: Size) {
  for vector in 0..vectors { bytes.prefetch(start + vector * vector_bytes) }
}

// Does what `Program.run` does, to every word of a block.
inline fn run(program: Program, edit words: Block, edit out: Block) {
  for rounding in program.roundings {
    each_word((v, k) => { words[v][k] = rounding.apply(words[v][k]) })
  }

  each_word((v, k) => { out[v][k] = program.fill | (words[v][k] & program.stay) })
  for group in program.lefts {
    each_word((v, k) => { out[v][k] |= group.left(words[v][k]) })
  }

  for group in program.rights {
    each_word((v, k) => { out[v][k] |= group.right(words[v][k]) })
  }

  for group in program.repeats {
    each_word((v, k) => { out[v][k] |= group.right(out[v][k]) })
  }
}

inline fn each_word(visit: fn(Int, Int)) {
  for vector in 0..vectors {
    for lane in 0..lanes { visit(vector, lane) }
  }
}

// `spread` and `pack` compile to a few shuffles, but only where their sizes are literals.
inline fn load(source: [u8], size: PixelSize, slot: PixelSize, edit words: Block) {
  match (size, slot) {
    (4, 4) => spread(source, 4, 4, edit words)
    (3, 4) => spread(source, 3, 4, edit words)
    (2, 4) => spread(source, 2, 4, edit words)
    (1, 4) => spread(source, 1, 4, edit words)
    (2, 2) => spread(source, 2, 2, edit words)
    (1, 2) => spread(source, 1, 2, edit words)
    (1, 1) => spread(source, 1, 1, edit words)
    (8, 8) => spread(source, 8, 8, edit words)
    (7, 8) => spread(source, 7, 8, edit words)
    (6, 8) => spread(source, 6, 8, edit words)
    (5, 8) => spread(source, 5, 8, edit words)
    (4, 8) => spread(source, 4, 8, edit words)
    (3, 8) => spread(source, 3, 8, edit words)
    (2, 8) => spread(source, 2, 8, edit words)
    (1, 8) => spread(source, 1, 8, edit words)
    else => panic("a pixel fits in its slot")
  }
}

inline fn store(words: Block, edit target: [u8], size: PixelSize, slot: PixelSize) {
  match (size, slot) {
    (4, 4) => pack(words, edit target, 4, 4)
    (3, 4) => pack(words, edit target, 3, 4)
    (2, 4) => pack(words, edit target, 2, 4)
    (1, 4) => pack(words, edit target, 1, 4)
    (2, 2) => pack(words, edit target, 2, 2)
    (1, 2) => pack(words, edit target, 1, 2)
    (1, 1) => pack(words, edit target, 1, 1)
    (8, 8) => pack(words, edit target, 8, 8)
    (7, 8) => pack(words, edit target, 7, 8)
    (6, 8) => pack(words, edit target, 6, 8)
    (5, 8) => pack(words, edit target, 5, 8)
    (4, 8) => pack(words, edit target, 4, 8)
    (3, 8) => pack(words, edit target, 3, 8)
    (2, 8) => pack(words, edit target, 2, 8)
    (1, 8) => pack(words, edit target, 1, 8)
    else => panic("a pixel fits in its slot")
  }
}

// Puts each pixel in the low bytes of its slot.
inline fn spread(source: [u8], size: PixelSize, slot: PixelSize, edit words: Block) {
  stride = vector_size / slot * size
  pixels = source[..vectors * stride]
  for vector in 0..vectors {
    var bytes = [u8(0); vector_size]
    for i in 0..vector_size {
      bytes[i] = if i % slot < size {
        pixels[vector * stride + i / slot * size + i % slot]
      } else {
        0
      }
    }

    for lane in 0..lanes { words[vector][lane] = bytes.load_le64(8 * lane) }
  }
}

// Takes each pixel from the low bytes of its slot.
inline fn pack(words: Block, edit target: [u8], size: PixelSize, slot: PixelSize) {
  stride = vector_size / slot * size
  edit pixels = target[..vectors * stride]
  for vector in 0..vectors {
    var bytes = [u8(0); vector_size]
    for lane in 0..lanes { bytes.store_le64(8 * lane, words[vector][lane]) }
    for i in 0..stride {
      pixels[vector * stride + i] = bytes[i / size * slot + i % size]
    }
  }
}
