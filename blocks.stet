// Runs a program on many pixels, with vector instructions.
//
// A block of pixels is loaded into registers, goes through every step there, and is stored. So each
// step is read once for the whole block, and memory is passed over only once.

import ./layout { PixelSize }
import ./program { Program }

// A block is four vectors of 64 bytes. With AVX2 some of it spills to the stack, but it's as fast
// as a smaller block.
const vector_size = 64
const lanes = vector_size / 8
const vectors = 4
pub const block_size = vectors * vector_size

// Asking for memory this many bytes ahead speeds up pictures that don't fit in the cache.
const prefetch_distance = 2048
const cache_line_size = 64

type Block = [[u64; lanes]; vectors]

// How many pixels a block holds.
pub fn pixel_count(program: Program) -> Size { block_size / program.slot }

// Converts the first `count` pixels, which have to fill at least one block.
pub simd fn convert(program: Program, source: [u8], edit target: [u8], count: Size) {
  require count >= pixel_count(program)
  require source.size >= count * program.source_size, target.size >= count * program.target_size

  per_block = pixel_count(program)
  for next in 0..count by per_block {
    // The last block overlaps the one before it, so that there are no odd pixels left over.
    first = min(next, count - per_block)
    for line in 0..block_size by cache_line_size {
      source.prefetch(first * program.source_size + prefetch_distance + line)
      target.prefetch(first * program.target_size + prefetch_distance + line)
    }

    var words: Block = [[0; lanes]; vectors], out: Block = [[0; lanes]; vectors]
    load(source[first * program.source_size..], program.source_size, program.slot, edit words)
    run(program, edit words, edit out)
    store(out, edit target[first * program.target_size..], program.target_size, program.slot)
  }
}

// Does what `Program.run` does, to every word of a block.
inline fn run(program: Program, edit words: Block, edit out: Block) {
  for rounding in program.roundings {
    each_word((v, k) => { words[v][k] = rounding.apply(words[v][k]) })
  }

  each_word((v, k) => { out[v][k] = program.fill | (words[v][k] & program.stay) })
  for group in program.lefts {
    each_word((v, k) => { out[v][k] |= group.left(words[v][k]) })
  }

  for group in program.rights {
    each_word((v, k) => { out[v][k] |= group.right(words[v][k]) })
  }

  for group in program.repeats {
    each_word((v, k) => { out[v][k] |= group.right(out[v][k]) })
  }
}

inline fn each_word(visit: fn(Int, Int)) {
  for vector in 0..vectors {
    for lane in 0..lanes { visit(vector, lane) }
  }
}

// `spread` and `pack` compile to a few shuffles, but only where their sizes are literals.
inline fn load(source: [u8], size: PixelSize, slot: PixelSize, edit words: Block) {
  match (size, slot) {
    (4, 4) => spread(source, 4, 4, edit words)
    (3, 4) => spread(source, 3, 4, edit words)
    (2, 4) => spread(source, 2, 4, edit words)
    (1, 4) => spread(source, 1, 4, edit words)
    (2, 2) => spread(source, 2, 2, edit words)
    (1, 2) => spread(source, 1, 2, edit words)
    (1, 1) => spread(source, 1, 1, edit words)
    (8, 8) => spread(source, 8, 8, edit words)
    (7, 8) => spread(source, 7, 8, edit words)
    (6, 8) => spread(source, 6, 8, edit words)
    (5, 8) => spread(source, 5, 8, edit words)
    (4, 8) => spread(source, 4, 8, edit words)
    (3, 8) => spread(source, 3, 8, edit words)
    (2, 8) => spread(source, 2, 8, edit words)
    (1, 8) => spread(source, 1, 8, edit words)
    else => panic("a pixel fits in its slot")
  }
}

inline fn store(words: Block, edit target: [u8], size: PixelSize, slot: PixelSize) {
  match (size, slot) {
    (4, 4) => pack(words, edit target, 4, 4)
    (3, 4) => pack(words, edit target, 3, 4)
    (2, 4) => pack(words, edit target, 2, 4)
    (1, 4) => pack(words, edit target, 1, 4)
    (2, 2) => pack(words, edit target, 2, 2)
    (1, 2) => pack(words, edit target, 1, 2)
    (1, 1) => pack(words, edit target, 1, 1)
    (8, 8) => pack(words, edit target, 8, 8)
    (7, 8) => pack(words, edit target, 7, 8)
    (6, 8) => pack(words, edit target, 6, 8)
    (5, 8) => pack(words, edit target, 5, 8)
    (4, 8) => pack(words, edit target, 4, 8)
    (3, 8) => pack(words, edit target, 3, 8)
    (2, 8) => pack(words, edit target, 2, 8)
    (1, 8) => pack(words, edit target, 1, 8)
    else => panic("a pixel fits in its slot")
  }
}

// Puts each pixel in the low bytes of its slot.
inline fn spread(source: [u8], size: PixelSize, slot: PixelSize, edit words: Block) {
  stride = vector_size / slot * size
  pixels = source[..vectors * stride]
  for vector in 0..vectors {
    var bytes = [u8(0); vector_size]
    for i in 0..vector_size {
      bytes[i] = if i % slot < size {
        pixels[vector * stride + i / slot * size + i % slot]
      } else {
        0
      }
    }

    for lane in 0..lanes { words[vector][lane] = bytes.load_le64(8 * lane) }
  }
}

// Takes each pixel from the low bytes of its slot.
inline fn pack(words: Block, edit target: [u8], size: PixelSize, slot: PixelSize) {
  stride = vector_size / slot * size
  edit pixels = target[..vectors * stride]
  for vector in 0..vectors {
    var bytes = [u8(0); vector_size]
    for lane in 0..lanes { bytes.store_le64(8 * lane, words[vector][lane]) }
    for i in 0..stride {
      pixels[vector * stride + i] = bytes[i / size * slot + i % size]
    }
  }
}
