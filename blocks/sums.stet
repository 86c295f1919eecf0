// Weighs the colors of a block's pixels, to make their grays.

must not panic

part proofs/sums

import ../weighing { Term, Weighing, half, total, weight_bits }
import ./block { Block, Vector, each_word, every_word, lanes, most_vectors, vector_size }

// A vector and a block, as the 32-bit halves of their words.
type Halves = [u32; 2 * lanes]
type HalvedBlock = [Halves; most_vectors]

// Does what `Weighing.apply` does, to every word of a block.
pub inline fn run_weighing(step: Weighing, block: Block) -> Block {
  claim every_word((v, k) => result[v][k] == step.output(block[v][k]))

  var grays = block
  if not step.has_small_sums() {
    each_word(edit grays, (_, _, word) => step.weigh_slots(word))
  } else if step.slot == 8 {
    grays = weigh_words(step, block)
  } else {
    grays = weigh_halves(step, block)
  }

  if step.rounding is some(rounding) { each_word(edit grays, (_, _, word) => rounding.apply(word)) }
  each_word(edit grays, (_, _, word) => step.group.rotate_left(word))
  grays
}

// Vectors multiply numbers of 32 bits, which is enough up to a working width of 16.
inline fn weigh_words(step: Weighing, block: Block) -> Block {
  proved require step.has_small_sums()
  claim every_word((v, k) => result[v][k] == step.gray(block[v][k]))

  var sums: Block = [[half; lanes]; most_vectors]
  for i, term in step.terms {
    invariant every_word((v, k) => sums[v][k] == small_sum(step, i, block[v][k]))

    proof words_get_term(step, i, block)
    each_word(edit sums, (v, k, sum) => sum +% term.weigh_64_bits(block[v][k]))
  }

  each_word(edit sums, (_, _, sum) => sum >> weight_bits)
  sums
}

// The same, where each half of a word is a pixel.
inline fn weigh_halves(step: Weighing, block: Block) -> Block {
  proved require step.has_small_sums(), step.slot == 4
  claim every_word((v, k) => result[v][k] == step.grays(block[v][k]))

  var pixels: HalvedBlock = [[0; 2 * lanes]; most_vectors]
  for v in 0..most_vectors {
    invariant every done in 0..v { are_halves(pixels[done], block[done]) }

    pixels[v] = halves_of(block[v])
  }

  var sums: HalvedBlock = [[half; 2 * lanes]; most_vectors]
  for i, term in step.terms {
    invariant every_half((v, k) => sums[v][k] == small_sum(step, i, pixels[v][k]))

    proof halves_get_term(step, i, pixels)
    each_half(edit sums, (v, k, sum) => sum +% term.weigh_32_bits(pixels[v][k]))
  }

  each_half(edit sums, (_, _, sum) => sum >> weight_bits)
  var grays = block
  for v in 0..most_vectors { grays[v] = words_of(sums[v]) }

  proof halves_make_grays(step, block, pixels, sums, grays)
  grays
}

inline fn each_half(edit block: HalvedBlock, next: fn(Int, Int, u32) -> u32) {
  claim are_halves_replaced(old block, block, next, most_vectors, 0)

  for vector in 0..most_vectors {
    for lane in 0..2 * lanes {
      invariant are_halves_replaced(old block, block, next, vector, lane)

      block[vector][lane] = next(vector, lane, block[vector][lane])
    }
  }
}

// These two compile to nothing.
inline fn halves_of(words: Vector) -> Halves {
  claim are_halves(result, words)

  var bytes = [u8(0); vector_size], halves: Halves = [0; 2 * lanes]
  for k in 0..lanes { bytes.store_le64(8 * k, words[k]) }
  for i in 0..2 * lanes { halves[i] = bytes.load_le32(4 * i) }
  halves
}

inline fn words_of(halves: Halves) -> Vector {
  claim are_halves(halves, result)

  var bytes = [u8(0); vector_size], words: Vector = [0; lanes]
  for i in 0..2 * lanes { bytes.store_le32(4 * i, halves[i]) }
  for k in 0..lanes { words[k] = bytes.load_le64(8 * k) }
  words
}
