// Why a rounding gives each of its channels the nearest value, and touches no other bit.

part of rounding

pub proof fn rounds_channel(rounding: Rounding, word: u64, low: Distance) {
  require has_bit(rounding.channels.starts, low)
  claim is_rounded(word, rounding.apply(word), low, rounding.channels.width, rounding.kept)

  (m, d) = (rounding.kept, rounding.dropped)
  after = rounding.apply(word)
  no_carry_escapes(rounding, word)
  excess_in_channel(rounding, word, low)
  words.top_of_part(after, low, d, m)
  excess = bits_at(rounding.excess(word), low, m + d)
  nearest.answer_is_nearest(working(word, low, m, d), m, d, excess, bits_at(after, low + d, m))
}

pub proof fn leaves_other_bits(rounding: Rounding, word: u64) {
  claim rounding.channels.agree_outside(rounding.apply(word), word)

  no_carry_escapes(rounding, word)
}

pub proof fn top_bits_suffice(word: u64, low: Distance, from: Width, to: Width) {
  require to < from, low + from <= 64, not is_needed(from, to)
  claim is_rounded(word, word, low, from, to)

  nearest.top_is_nearest(working(word, low, to, from - to))
}

proof fn masks_fit(channels: Lanes, m: Width, d: Width) {
  spec starts = channels.starts

  require channels.lie_apart(), channels.width == m + d

  claim starts * bits.span(0, m) <= u64.max_value()
    and channels.each_hold(u64(starts * bits.span(0, m)), full(m))
  claim starts * bits.span(0, d) <= u64.max_value()
    and channels.each_hold(u64(starts * bits.span(0, d)), full(d))
  claim starts << (d - 1) <= u64.max_value()
    and channels.each_hold(u64(starts << (d - 1)), 1 << (d - 1))

  prove bits.span(0, m) == full(m), bits.span(0, d) == full(d)
  lanes.multiply(channels, bits.span(0, m))
  lanes.multiply(channels, bits.span(0, d))
  lanes.multiply(channels, u64(1 << (d - 1)))
}

// One channel of a word, as numbers.
spec fn working(word: u64, low: Distance, m: Width, d: Width) -> Working {
  require low + m + d <= 64
  claim result.value() == bits_at(word, low, m + d) and result.limit() == 1 << (m + d)
  claim 2 * result.half == 1 << d

  words.part_splits(word, low, d, m)
  words.part_fits(word, low, d)
  words.part_fits(word, low + d, m)
  shift_of_sum(m, d)
  prove 2 * (1 << (d - 1)) == 1 << d
  Working {
    kept: 1 << m,
    half: 1 << (d - 1),
    top: bits_at(word, low + d, m),
    rest: bits_at(word, low, d),
  }
}

// These are the steps of `apply`.
spec fn Rounding.complement(self, word: u64) -> u64 { ~(word >> @dropped) & @kept_mask }
spec fn Rounding.sum(self, word: u64) -> u64 { word +% @complement(word) }
spec fn Rounding.excess(self, word: u64) -> u64 { (@sum(word) >> @kept) & @dropped_mask }

// A mask of a channel's lowest bits picks that many from a shifted word.
proof fn mask_picks(picked: u64, mask: u64, word: u64, low: Distance, count: Width, shift: Width) {
  spec width = count + shift

  require low + width <= 64, bits_at(mask, low, width) == full(count)
  require every k in low..low + width {
    if k < low + count or not has_bit(mask, k) {
      has_bit(picked, k) == (has_bit(mask, k) and has_bit(word, k + shift))
    }
  }

  claim bits_at(picked, low, width) == bits_at(word, low + shift, count)

  words.same_bits(bits_at(picked, low, width), bits_at(word, low + shift, count))
}

proof fn sum_in_channel(rounding: Rounding, word: u64, low: Distance) {
  spec width = rounding.channels.width
  spec sum = bits_at(word, low, width) + bits_at(rounding.complement(word), low, width)

  require has_bit(rounding.channels.starts, low)

  claim sum == working(word, low, rounding.kept, rounding.dropped).sum() and sum < 1 << width

  (m, d) = (rounding.kept, rounding.dropped)

  mask_picks(rounding.complement(word), rounding.kept_mask, ~word, low, m, d)
  words.part_flips(word, low + d, m)
  nearest.sum_fits(working(word, low, m, d))
}

proof fn excess_in_channel(rounding: Rounding, word: u64, low: Distance) {
  spec width = rounding.channels.width
  spec excess = bits_at(rounding.excess(word), low, width)

  require has_bit(rounding.channels.starts, low)

  claim working(word, low, rounding.kept, rounding.dropped).has_excess(excess)
  claim excess < 1 << rounding.dropped

  complement = rounding.complement(word)
  prove every s in 0..64 {
    if has_bit(rounding.channels.starts, s) {
      bits_at(word, s, width) + bits_at(complement, s, width) < 1 << width
    }
  } by {
    sum_in_channel(rounding, word, s)
  }

  lanes.add(rounding.channels, word, complement)
  sum_in_channel(rounding, word, low)
  (m, d) = (rounding.kept, rounding.dropped)

  mask_picks(rounding.excess(word), rounding.dropped_mask, rounding.sum(word), low, d, m)
  words.top_of_part(rounding.sum(word), low, m, d)
}

proof fn no_carry_escapes(rounding: Rounding, word: u64) {
  spec width = rounding.channels.width
  spec excess = rounding.excess(word)
  spec half = 1 << (rounding.dropped - 1)
  claim rounding.channels.agree_outside(rounding.apply(word), word)
  claim every s in 0..64 {
    if has_bit(rounding.channels.starts, s) {
      bits_at(rounding.apply(word), s, width)
        == bits_at(word, s, width) - bits_at(excess, s, width) + half
    }
  }

  prove every s in 0..64 {
    if has_bit(rounding.channels.starts, s) {
      bits_at(excess, s, width) <= bits_at(word, s, width)
        and bits_at(word, s, width) - bits_at(excess, s, width) + half < 1 << width
    }
  } by {
    excess_in_channel(rounding, word, s)
    nearest.answer_fits(
      working(word, s, rounding.kept, rounding.dropped),
      bits_at(excess, s, width),
    )
  }

  prove every k in 0..64 {
    if rounding.channels.miss(k) { not has_bit(excess, k) }
  }

  lanes.subtract(rounding.channels, word, excess)
  lanes.add(rounding.channels, word -% excess, rounding.half)
}
