// Exact rounding of channels where they lie, with no multiplication and no spare bits.
//
// Narrowing v from n bits to m should give the whole number nearest v × (2^m − 1) / (2^n − 1).
// There are no ties, since the divisor is odd. With d = n − m, that number is
//
//     (v − ceil((v − (v >> d)) / 2^m) + 2^(d − 1)) >> d
//
// The ceiling takes off the difference between scaling by 2^m / 2^n and the true ratio. Nothing on
// the way is negative or needs more than n bits, so a carry never leaves the channel, and all the
// channels in a word that have the same n and m are rounded at once. The last shift is left to the
// shift group that moves the channel.

must not panic

part proofs/one_rounding

import ./bits { Distance, Width, bits_at }
import ./proofs/lanes { Lanes }
import ./proofs/nearest { Working }
import ./proofs/words
import ./rules { full, is_nearest }

pub type Rounding {
  pub readonly kept: Distance,     // m
  pub readonly dropped: Distance,  // d
  kept_mask: u64,                  // The lowest m bits of each channel.
  dropped_mask: u64,               // The lowest d bits of each channel.
  half: u64,                       // 2^(d − 1) in each channel.
  pub readonly channels: ProofOnly<Lanes>,
}
  claim @kept > 0
    and @dropped > 0
    and @channels.width == @kept + @dropped
    and @channels.lie_apart()
    and @channels.each_hold(@kept_mask, full(@kept))
    and @channels.each_hold(@dropped_mask, full(@dropped))
    and @channels.each_hold(@half, 1 << (@dropped - 1))

// Whether a channel has to be rounded to go from one width to the other. If it loses just one bit
// or keeps just one, its top bits are the nearest value already.
pub fn is_needed(from: Width, to: Width) -> Bool { 1 < to < from - 1 }

// `starts` has the lowest bit of each channel that's to be rounded.
pub fn Rounding.new(from: Width, to: Width, starts: u64) -> Rounding {
  spec channels = Lanes { starts, width: from }

  require to < from
  proved require channels.lie_apart()
  claim result.kept == to and result.channels == channels

  dropped = from - to
  proof masks_fit(channels, to, dropped)
  Rounding {
    kept: to,
    dropped,
    kept_mask: starts * bits.span(0, to),
    dropped_mask: starts * bits.span(0, dropped),
    half: starts << (dropped - 1),
    channels: proof_only(channels),
  }
}

pub fn Rounding.goes_between(self, from: Width, to: Width) -> Bool {
  @kept == to and @kept + @dropped == from
}

// Leaves each channel's rounded value in its top bits, and the rest of the word as it was. None of
// the sums wraps, but a guard on them would slow the vector loop.
pub inline fn Rounding.apply(self, word: u64) -> u64 {
  // Adding the complement of v >> d subtracts it, and also adds the 2^m − 1 that makes a ceiling.
  excess = ((word +% (~(word >> @dropped) & @kept_mask)) >> @kept) & @dropped_mask
  word -% excess +% @half
}

// Whether the top `to` bits of a channel in `after` are the nearest value to all of it in `before`.
pub spec fn is_rounded(before: u64, after: u64, low: Distance, from: Width, to: Width) -> Bool {
  to < from
    and low + from <= 64
    and is_nearest(
      bits_at(before, low, from),
      full(from),
      bits_at(after, low + from - to, to),
      full(to),
    )
}
