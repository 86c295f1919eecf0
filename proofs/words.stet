// Facts about the bits of a word.

import ../bits { Distance, Width, bits_at, byte_of }

pub proof fn same_bits(a: u64, b: u64) {
  require every k in 0..64 { has_bit(a, k) == has_bit(b, k) }
  claim a == b
}

pub proof fn bit_of_part(word: u64, low: Distance, width: Width, k: Int) {
  claim has_bit(bits_at(word, low, width), k) == (0 <= k < width and has_bit(word, low + k))
}

pub proof fn part_fits(word: u64, low: Distance, width: Width) {
  claim bits_at(word, low, width) < 1 << width
}

pub proof fn same_parts(a: u64, a_low: Distance, b: u64, b_low: Distance, width: Width) {
  require every k in 0..width { has_bit(a, a_low + k) == has_bit(b, b_low + k) }
  claim bits_at(a, a_low, width) == bits_at(b, b_low, width)

  same_bits(bits_at(a, a_low, width), bits_at(b, b_low, width))
}

pub proof fn part_of_part(word: u64, low: Distance, width: Width, skipped: Distance, count: Width) {
  require low + width <= 64, skipped + count <= width
  claim bits_at(bits_at(word, low, width), skipped, count) == bits_at(word, low + skipped, count)

  same_parts(bits_at(word, low, width), skipped, word, low + skipped, count)
}

pub proof fn part_splits(word: u64, low: Distance, below: Width, above: Width) {
  require low + below + above <= 64
  claim bits_at(word, low, below + above)
    == bits_at(word, low + below, above) * (1 << below) + bits_at(word, low, below)
}

pub proof fn top_of_part(word: u64, low: Distance, below: Width, above: Width) {
  spec top = bits_at(word, low + below, above)

  require low + below + above <= 64

  claim top * (1 << below) <= bits_at(word, low, below + above) < top * (1 << below) + (1 << below)
  claim top < 1 << above
}

pub proof fn bit_of_right_shift(word: u64, distance: Distance, mask: u64, k: Int) {
  claim has_bit((word >> distance) & mask, k) == (has_bit(mask, k) and has_bit(word, k + distance))
}

pub proof fn part_flips(word: u64, low: Distance, width: Width) {
  require low + width <= 64
  claim bits_at(~word, low, width) + bits_at(word, low, width) + 1 == 1 << width by bits
}

pub proof fn bit_of_left_shift(word: u64, distance: Distance, mask: u64, k: Int) {
  claim has_bit((word <<% distance) & mask, k) == (has_bit(mask, k) and has_bit(word, k - distance))
}

pub proof fn bits_of_union(a: u64, b: u64) {
  claim every k in 0..64 { has_bit(a | b, k) == (has_bit(a, k) or has_bit(b, k)) }
}

pub proof fn bit_of_masked(word: u64, mask: u64, k: Distance) {
  claim has_bit(word & mask, k) == (has_bit(word, k) and has_bit(mask, k))
  claim has_bit(word & ~mask, k) == (has_bit(word, k) and not has_bit(mask, k))
}

pub proof fn low_part(word: u64, width: Width) {
  claim word & bits.span(0, width) == bits_at(word, 0, width) by bits
}

pub proof fn whole_part(value: u64, width: Width) {
  require value < 1 << width
  claim bits_at(value, 0, width) == value by bits
}

pub proof fn bit_of_byte(word: u64, i: Int, k: Int) {
  require 0 <= i < 8, 0 <= k < 8
  claim has_bit(byte_of(word, i), k) == has_bit(word, 8 * i + k) by bits
}

pub proof fn same_byte_bits(a: u8, b: u8) {
  require every k in 0..8 { has_bit(a, k) == has_bit(b, k) }
  claim a == b
}

pub proof fn same_bytes(a: u64, b: u64) {
  require every i in 0..8 { byte_of(a, i) == byte_of(b, i) }
  claim a == b by bits
}

pub proof fn bytes_of_word(word: u64) {
  claim every i in 0..8 { word.le_bytes()[i] == byte_of(word, i) }
}

pub spec fn with_byte(word: u64, at: Int, byte: u8) -> u64 {
  opaque

  require 0 <= at < 8
  claim every i in 0..8 {
    byte_of(result, i) == if i == at { byte } else { byte_of(word, i) }
  } by bits

  (word & ~(u64(0xff) <<% (8 * at))) | (u64(byte) <<% (8 * at))
}

pub proof fn bytes_of_part(word: u64, first: Int, size: Int) {
  require 1 <= size <= 8, 0 <= first <= 8 - size
  claim every i in 0..8 {
    byte_of(bits_at(word, 8 * first, 8 * size), i)
      == if i < size { byte_of(word, first + i) } else { 0 }
  } by bits
}

pub proof fn has_some_bit(word: u64) {
  require word != 0
  claim has_bit(word, word.trailing_zeros()) by bits
}

pub proof fn ones_are_counted(word: u64) {
  claim word.count_ones() == Int(has_bit(word, 0)) + range_list(1, 64).count(k => has_bit(word, k))

  one_more_one(word)
}

proof fn one_more_one(word: u64) {
  claim word.count_ones() == Int(has_bit(word, 0)) + (word >> 1).count_ones() by bits
}

pub proof fn bit_of_rotation(word: u64, distance: Distance, k: Distance) {
  claim has_bit(word.rotate_left(distance), k)
    == (has_bit(word, k - distance) or has_bit(word, k - distance + 64)) by bits
  claim has_bit(word.rotate_right(distance), k)
    == (has_bit(word, k + distance) or has_bit(word, k + distance - 64)) by bits
}
