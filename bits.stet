// Positions and masks within a 64-bit word.

must not panic

// How far a word is shifted, or the position of one of its bits.
pub type Distance = Int where 0 <= it < 64

// How many bits a channel has.
pub type Width = Int where 1 <= it <= 64

// Returns the mask of the bits from `low` up to, but not including, `high`.
pub fn span(low: Int, high: Int) -> u64 {
  require 0 <= low < high <= 64
  claim every k in 0..64 { has_bit(result, k) == (low <= k < high) }

  (u64.max_value() >> (64 - high)) & (u64.max_value() <<% low)
}

// The number that `width` bits of a word hold, from bit `low` up.
pub spec fn bits_at(word: u64, low: Distance, width: Width) -> u64 {
  opaque

  (word >> low) & (u64.max_value() >> (64 - width))
}

pub spec fn byte_of(word: u64, i: Int) -> u8 {
  opaque

  if 0 <= i < 8 { u8.wrap(word >> (8 * i)) } else { 0 }
}

test span {
  0, 1   => 1
  5, 11  => 0x07e0
  63, 64 => 0x8000_0000_0000_0000
  0, 64  => u64.max_value()
}
