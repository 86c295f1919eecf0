// Positions and masks within a 64-bit word.

// How far a word is shifted, or the position of one of its bits.
pub type Distance = Int where 0 <= it < 64

// How many bits a channel has.
pub type Width = Int where 1 <= it <= 64

// Returns the mask of the bits from `low` up to, but not including, `high`.
pub fn span(low: Int, high: Int) -> u64 {
  require 0 <= low < high <= 64

  (u64.max_value() >> (64 - high)) & (u64.max_value() <<% low)
}

test span {
  0, 1   => 1
  5, 11  => 0x07e0
  63, 64 => 0x8000_0000_0000_0000
  0, 64  => u64.max_value()
}
