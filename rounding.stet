// Exact rounding of channels where they lie, with no multiplication and no spare bits.
//
// Narrowing v from n bits to m should give the whole number nearest v × (2^m − 1) / (2^n − 1).
// There are no ties, since the divisor is odd. With d = n − m, that number is
//
//     (v − ceil((v − (v >> d)) / 2^m) + 2^(d − 1)) >> d
//
// The ceiling takes off the difference between scaling by 2^m / 2^n and the true ratio. Nothing on
// the way is negative or needs more than n bits, so a carry never leaves the channel, and all the
// channels in a word that have the same n and m are rounded at once. The last shift is left to the
// shift group that moves the channel.

import ./bits { Distance, Width }

pub type Rounding {
  pub readonly kept: Distance,     // m
  pub readonly dropped: Distance,  // d
  kept_mask: u64,                  // The lowest m bits of each channel.
  dropped_mask: u64,               // The lowest d bits of each channel.
  half: u64,                       // 2^(d − 1) in each channel.
}

// Whether a channel has to be rounded to go from one width to the other. If it loses just one bit
// or keeps just one, its top bits are the nearest value already.
pub fn is_needed(from: Width, to: Width) -> Bool { 1 < to < from - 1 }

// `starts` has the lowest bit of each channel that's to be rounded.
pub fn Rounding.new(from: Width, to: Width, starts: u64) -> Rounding {
  require to < from

  dropped = from - to
  Rounding {
    kept: to,
    dropped,
    kept_mask: starts * bits.span(0, to),
    dropped_mask: starts * bits.span(0, dropped),
    half: starts << (dropped - 1),
  }
}

// Leaves each channel's rounded value in its top bits, and the rest of the word as it was. None of
// the sums wraps, but a guard on them would slow the vector loop.
pub inline fn Rounding.apply(self, word: u64) -> u64 {
  // Adding the complement of v >> d subtracts it, and also adds the 2^m − 1 that makes a ceiling.
  excess = ((word +% (~(word >> @dropped) & @kept_mask)) >> @kept) & @dropped_mask
  word -% excess +% @half
}
