// Facts about a value whose bits are repeated to fill a wider channel.

import ../bits { Width, bits_at }
import ../rules { full, is_nearest, is_replicated, repeated }
import ./words

proof fn bit_of_join(value: u64, had: Width, rest: u64, below: Int, k: Int) {
  require 0 <= below <= 64 - had, value < 1 << had, rest < 1 << below, 0 <= k < 64
  claim has_bit((value <<% below) +% rest, k)
    == if k < below { has_bit(rest, k) } else { has_bit(value, k - below) } by bits
}

proof fn bit_of_repeated(value: u64, had: Width, has: Width, k: Int) {
  require value < 1 << had, 0 <= k < has
  decreases has
  claim has_bit(u64(repeated(value, had, has)), k) == has_bit(value, had - 1 - (has - 1 - k) % had)

  if has < had { return }
  below = has - had
  rest = u64(repeated(value, had, below))
  bit_of_join(value, had, rest, below, k)
  if k < below { bit_of_repeated(value, had, below, k) }
}

// The two ways in which rules.stet says "repeat its bits" agree.
pub proof fn is_repeated(value: u64, had: Width, scaled: u64, has: Width) {
  require value < 1 << had, scaled < 1 << has
  claim is_replicated(value, had, scaled, has) == (scaled == repeated(value, had, has))

  wanted = u64(repeated(value, had, has))
  prove every k in 0..has {
    has_bit(wanted, k) == has_bit(value, had - 1 - (has - 1 - k) % had)
  } by {
    bit_of_repeated(value, had, has, k)
  }

  if is_replicated(value, had, scaled, has) {
    words.same_parts(scaled, 0, wanted, 0, has)
    words.whole_part(wanted, has)
  }
}

pub proof fn keep_order(a: u64, b: u64, had: Width, has: Int) {
  require a <= b < 1 << had, 0 <= has <= 64
  decreases has
  claim repeated(a, had, has) <= repeated(b, had, has)

  if has >= had {
    keep_order(a, b, had, has - had)
  } else if has > 0 {
    prove bits_at(a, had - has, has) <= bits_at(b, had - has, has) by bits
  }
}

pub proof fn keep_ends(had: Width, has: Int) {
  require 0 <= has <= 64
  decreases has
  claim repeated(0, had, has) == 0 and repeated(u64(full(had)), had, has) == (1 << has) - 1

  if has >= had { keep_ends(had, has - had) }
}

// Whether `wide` starts with the bits of `value`, and then with its top bit again.
pub spec fn starts_with(wide: Int, has: Width, value: u64, had: Width) -> Bool {
  require had < has

  half = 1 << (has - had - 1)
  start = value * (2 * half) + if value >= 1 << (had - 1) { half } else { 0 }
  start <= wide < start + half
}

proof fn bits_start_it(wide: u64, has: Width, value: u64, had: Width) {
  require had < has, value < 1 << had, wide < 1 << has
  require every k in 0..had { has_bit(wide, has - had + k) == has_bit(value, k) }
  require has_bit(wide, has - had - 1) == has_bit(value, had - 1)
  claim starts_with(wide, has, value, had)

  below = has - had
  words.same_parts(wide, below, value, 0, had)
  words.whole_part(value, had)
  words.whole_part(wide, has)
  words.part_splits(wide, 0, below, had)
  words.part_fits(wide, 0, below)
  prove has_bit(value, had - 1) == (value >= 1 << (had - 1)) by bits
  prove has_bit(wide, below - 1) == (bits_at(wide, 0, below) >= 1 << (below - 1)) by bits
}

// Widening twice needn't give what widening once does, but it starts the same way.
pub proof fn widened_twice(value: u64, had: Width, middle: Width, has: Width) {
  spec once = u64(repeated(value, had, middle))

  require had <= middle <= has, had < has, value < 1 << had

  claim starts_with(repeated(once, middle, has), has, value, had)

  twice = u64(repeated(once, middle, has))
  prove every k in 0..had { has_bit(twice, has - had + k) == has_bit(value, k) } by {
    bit_of_repeated(once, middle, has, has - had + k)
  }

  bit_of_repeated(once, middle, has, has - had - 1)
  bit_of_repeated(value, had, middle, if middle == had { had - 1 } else { middle - had - 1 })
  bits_start_it(twice, has, value, had)
}

proof fn same_half_is_near(top: Int, rest: Int, half_kept: Int, half_step: Int) {
  require 0 <= top < 2 * half_kept,
    0 <= rest < 2 * half_step,
    (top >= half_kept) == (rest >= half_step)
  claim is_nearest(
    top * (2 * half_step) + rest,
    4 * half_kept * half_step - 1,
    top,
    2 * half_kept - 1,
  )
}

pub proof fn start_is_nearest(wide: Int, has: Width, value: u64, had: Width) {
  require had < has, value < 1 << had, starts_with(wide, has, value, had)
  claim is_nearest(wide, full(has), value, full(had))

  (half_kept, half_step) = (1 << (had - 1), 1 << (has - had - 1))
  same_half_is_near(value, wide - value * (2 * half_step), half_kept, half_step)
}
