// A block is the words that are held in registers at one time, with a pixel in each of their slots.

must not panic

import ../bits { byte_of }

// The largest blocks are four vectors of 64 bytes. With AVX2 some of that spills to the stack, but
// it's as fast as a smaller block.
pub const vector_size = 64
pub const lanes = vector_size / 8
pub const most_vectors = 4
pub const largest_block = most_vectors * vector_size

pub type VectorCount = Int where 1 <= it <= most_vectors
pub type Vector = [u64; lanes]
pub type Block = [Vector; most_vectors]

// Replaces each word of a block, given its vector, its lane and what it was.
pub inline fn each_word(edit block: Block, next: fn(Int, Int, u64) -> u64) {
  claim are_replaced(old block, block, next, most_vectors, 0)

  for vector in 0..most_vectors {
    for lane in 0..lanes {
      invariant are_replaced(old block, block, next, vector, lane)

      block[vector][lane] = next(vector, lane, block[vector][lane])
    }
  }
}

pub spec fn every_word(holds: fn(Int, Int) -> Bool) -> Bool {
  every v in 0..most_vectors {
    every k in 0..lanes { holds(v, k) }
  }
}

// Whether `each_word` has got as far as this lane of this vector.
spec fn are_replaced(
  before: Block,
  after: Block,
  next: fn(Int, Int, u64) -> u64,
  vector: Int,
  lane: Int,
) -> Bool {
  every_word((v, k) => {
    is_done = v < vector or v == vector and k < lane
    after[v][k] == if is_done { next(v, k, before[v][k]) } else { before[v][k] }
  })
}

// Whether the bytes start with this many of the words.
pub spec fn has_words(bytes: [u8; vector_size], words: Vector, count: Int) -> Bool {
  every i in 0..vector_size {
    if i < 8 * count { bytes[i] == byte_of(words[i / 8], i % 8) }
  }
}
