// Why weighing in 32 bits gives the exact grays, up to a working width of 16.

part of sums

spec fn every_half(holds: fn(Int, Int) -> Bool) -> Bool {
  every v in 0..most_vectors {
    every k in 0..2 * lanes { holds(v, k) }
  }
}

// Whether `each_half` has got as far as this lane of this vector.
spec fn are_halves_replaced(
  before: HalvedBlock,
  after: HalvedBlock,
  next: fn(Int, Int, u32) -> u32,
  vector: Int,
  lane: Int,
) -> Bool {
  every_half((v, k) => {
    is_done = v < vector or v == vector and k < lane
    after[v][k] == if is_done { next(v, k, before[v][k]) } else { before[v][k] }
  })
}

spec fn joined(low: u32, high: u32) -> u64 { u64(low) | (u64(high) <<% 32) }

spec fn are_halves(halves: Halves, words: Vector) -> Bool {
  every k in 0..lanes { words[k] == joined(halves[2 * k], halves[2 * k + 1]) }
}

// A pixel's sum, once it has its first `count` terms.
spec fn small_sum(step: Weighing, count: Int, pixel: u64) -> Int {
  opaque

  require 0 <= count <= step.terms.size
  claim if count == 0 { result == half }
  claim if count == step.terms.size { result / 65_536 == step.gray(pixel) }

  half + total(step.terms[..count], pixel)
}

proof fn product_is_small(value: u64, factor: i128) {
  require factor >= 0, value * factor < 1 << 32
  claim u32.wrap(value) * u32.wrap(factor) == value * factor
}

proof fn sum_gets_term(step: Weighing, i: Int, pixel: u64) {
  require step.has_small_sums(), 0 <= i < step.terms.size
  claim small_sum(step, i + 1, pixel)
    == small_sum(step, i, pixel) + step.terms[i].weigh_64_bits(pixel)
  claim 0 <= small_sum(step, i, pixel) <= small_sum(step, i + 1, pixel) < 1 << 32

  weighing.next_term(step.terms, i, pixel)
  product_is_small(step.terms[i].value(pixel), step.terms[i].factor)
}

proof fn words_get_term(step: Weighing, i: Int, block: Block) {
  require step.has_small_sums(), 0 <= i < step.terms.size
  claim every v in 0..most_vectors {
    every k in 0..lanes {
      small_sum(step, i + 1, block[v][k])
          == small_sum(step, i, block[v][k]) + step.terms[i].weigh_64_bits(block[v][k])
        and small_sum(step, i + 1, block[v][k]) < 1 << 32
    }
  } by {
    sum_gets_term(step, i, block[v][k])
  }
}

proof fn halves_get_term(step: Weighing, i: Int, pixels: HalvedBlock) {
  require step.has_small_sums(), step.slot == 4, 0 <= i < step.terms.size
  claim every v in 0..most_vectors {
    every k in 0..2 * lanes {
      small_sum(step, i + 1, pixels[v][k])
          == small_sum(step, i, pixels[v][k]) + step.terms[i].weigh_32_bits(pixels[v][k])
        and small_sum(step, i + 1, pixels[v][k]) < 1 << 32
    }
  } by {
    sum_gets_term(step, i, pixels[v][k])
  }
}

proof fn term_reads_low_half(term: Term, low: u32, high: u32) {
  require term.lies_below(32)
  claim term.value(joined(low, high)) == term.value(low) by bits
}

proof fn grays_of_halves(step: Weighing, low: u32, high: u32) {
  require step.slot == 4
  claim step.grays(joined(low, high)) == joined(u32(step.gray(low)), u32(step.gray(high)))

  prove every term in step.terms { term.value(joined(low, high)) == term.value(low) } by {
    term_reads_low_half(term, low, high)
  }

  prove total(step.terms, joined(low, high)) == total(step.terms, low)
}

proof fn halves_make_grays(
  step: Weighing,
  block: Block,
  pixels: HalvedBlock,
  sums: HalvedBlock,
  grays: Block,
) {
  require step.slot == 4, every_half((v, k) => sums[v][k] == step.gray(pixels[v][k]))
  require every v in 0..most_vectors {
    are_halves(pixels[v], block[v]) and are_halves(sums[v], grays[v])
  }

  claim every v in 0..most_vectors {
    every k in 0..lanes { grays[v][k] == step.grays(block[v][k]) }
  } by {
    grays_of_halves(step, pixels[v][2 * k], pixels[v][2 * k + 1])
  }
}
