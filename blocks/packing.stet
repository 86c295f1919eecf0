// Spreads pixels from memory into a block's slots, and packs them back.

must not panic

part proofs/packing

import ../bits { bits_at, byte_of }
import ../layout { PixelSize }
import ../program { Program, Slot, starts_slot }
import ../proofs/runs { converted_byte }
import ../proofs/words as word_facts
import ../rules { pixel_at }
import ./block { Block, Vector, VectorCount, has_words, lanes, most_vectors, vector_size }
import ./sizes { Sizes }

// `spread` and `pack` compile to a few shuffles, but only where their sizes are literals.
pub inline fn load(source: [u8], sizes: Sizes) -> Block {
  proved require source.size >= sizes.per_block() * sizes.from
  claim are_packed(result, source, sizes.from, sizes.slot, sizes.vectors)

  vectors = sizes.vectors
  var words: Block = [[0; lanes]; most_vectors]
  match (sizes.from, sizes.slot) {
    (4, 4) => spread(source, 4, 4, vectors, edit words)
    (3, 4) => spread(source, 3, 4, vectors, edit words)
    (2, 4) => spread(source, 2, 4, vectors, edit words)
    (1, 4) => spread(source, 1, 4, vectors, edit words)
    (2, 2) => spread(source, 2, 2, vectors, edit words)
    (1, 2) => spread(source, 1, 2, vectors, edit words)
    (1, 1) => spread(source, 1, 1, vectors, edit words)
    (8, 8) => spread(source, 8, 8, vectors, edit words)
    (7, 8) => spread(source, 7, 8, vectors, edit words)
    (6, 8) => spread(source, 6, 8, vectors, edit words)
    (5, 8) => spread(source, 5, 8, vectors, edit words)
    (4, 8) => spread(source, 4, 8, vectors, edit words)
    (3, 8) => spread(source, 3, 8, vectors, edit words)
    (2, 8) => spread(source, 2, 8, vectors, edit words)
    (1, 8) => spread(source, 1, 8, vectors, edit words)
    else => never
  }

  words
}

pub inline fn store(words: Block, edit target: [u8], sizes: Sizes) {
  proved require target.size >= sizes.per_block() * sizes.to
  claim are_packed(words, target, sizes.to, sizes.slot, sizes.vectors)
  claim keeps_rest(old target, target, sizes.per_block() * sizes.to)

  vectors = sizes.vectors
  match (sizes.to, sizes.slot) {
    (4, 4) => pack(words, edit target, 4, 4, vectors)
    (3, 4) => pack(words, edit target, 3, 4, vectors)
    (2, 4) => pack(words, edit target, 2, 4, vectors)
    (1, 4) => pack(words, edit target, 1, 4, vectors)
    (2, 2) => pack(words, edit target, 2, 2, vectors)
    (1, 2) => pack(words, edit target, 1, 2, vectors)
    (1, 1) => pack(words, edit target, 1, 1, vectors)
    (8, 8) => pack(words, edit target, 8, 8, vectors)
    (7, 8) => pack(words, edit target, 7, 8, vectors)
    (6, 8) => pack(words, edit target, 6, 8, vectors)
    (5, 8) => pack(words, edit target, 5, 8, vectors)
    (4, 8) => pack(words, edit target, 4, 8, vectors)
    (3, 8) => pack(words, edit target, 3, 8, vectors)
    (2, 8) => pack(words, edit target, 2, 8, vectors)
    (1, 8) => pack(words, edit target, 1, 8, vectors)
    else => never
  }
}

// Puts each pixel in the low bytes of its slot.
inline fn spread(
  source: [u8],
  size: PixelSize,
  slot: Slot,
  vectors: VectorCount,
  edit words: Block,
) {
  proved require size <= slot, source.size >= vectors * packed_size(size, slot)
  claim are_packed(words, source, size, slot, vectors)

  stride = vector_size / slot * size
  pixels = source[..vectors * stride]
  for vector in 0..vectors {
    var bytes = [u8(0); vector_size]
    for i in 0..vector_size {
      bytes[i] = if i % slot < size {
        pixels[vector * stride + i / slot * size + i % slot]
      } else {
        0
      }
    }

    for lane in 0..lanes { words[vector][lane] = bytes.load_le64(8 * lane) }
    proof spreading_undoes_packing(words[vector], bytes, source, vector * stride, size, slot)
  }
}

// Takes each pixel from the low bytes of its slot.
inline fn pack(words: Block, edit target: [u8], size: PixelSize, slot: Slot, vectors: VectorCount) {
  proved require size <= slot, target.size >= vectors * packed_size(size, slot)
  claim are_packed(words, target, size, slot, vectors)
  claim keeps_rest(old target, target, vectors * packed_size(size, slot))

  stride = vector_size / slot * size
  edit pixels = target[..vectors * stride]
  for vector in 0..vectors {
    var bytes = [u8(0); vector_size]
    for lane in 0..lanes {
      invariant has_words(bytes, words[vector], lane)

      bytes.store_le64(8 * lane, words[vector][lane])
    }

    for i in 0..stride {
      invariant is_packed(words[vector], pixels, vector * stride, size, slot, i)

      proof byte_is_in_slot(size, slot, i)
      pixels[vector * stride + i] = bytes[i / size * slot + i % size]
    }
  }
}
