// Why rounding.stet's formula gives the nearest value, at every pair of widths.
//
// As there, a value goes from m + d bits to m. Its top m bits are `top`, and the rest are `rest`.

import ../rules { is_nearest }

spec fn ones(n: Int) -> Int {
  if n <= 0 { 0 } else { ones(n / 2) + n % 2 }
}

proof fn ones_join(high: Int, low: Int, width: Int) {
  require high >= 0, 0 <= width < 64, 0 <= low < 1 << width
  decreases width
  claim ones(high * (1 << width) + low) == ones(high) + ones(low)

  if width > 0 { ones_join(high, low / 2, width - 1) }
}

// The formula would be off by one for just such a value. There's none, since the right side has one
// more set bit than the left.
proof fn no_value_is_misjudged(top: Int, rest: Int, m: Int, d: Int) {
  require 0 < m < 64, 0 < d < 64, 0 <= top < 1 << m, 0 <= rest < 1 << d
  claim top * (1 << d) + rest != ((1 << (d - 1)) + rest) * (1 << m) + top

  half = 1 << (d - 1)
  if rest < half {
    ones_join(top, rest, d)
    ones_join(half + rest, top, m)
    ones_join(1, rest, d - 1)
  }
}

// The formula's steps, where `kept` is 2^m, and `half` is 2^(d − 1).
pub spec data Working { kept: Int, half: Int, top: Int, rest: Int }
  where kept >= 2 and half >= 1 and 0 <= top < kept and 0 <= rest < 2 * half

pub spec fn Working.value(self) -> Int { @top * (2 * @half) + @rest }
pub spec fn Working.limit(self) -> Int { @kept * (2 * @half) }
pub spec fn Working.sum(self) -> Int { @value() + @kept - 1 - @top }

pub spec fn Working.has_excess(self, excess: Int) -> Bool {
  excess * @kept <= @sum() < excess * @kept + @kept
}

pub proof fn sum_fits(w: Working) { claim w.sum() < w.limit() }

pub proof fn answer_fits(w: Working, excess: Int) {
  require w.has_excess(excess), excess >= 0
  claim excess <= w.value()
  claim w.value() - excess + w.half < w.limit()
}

proof fn answer_is_close(w: Working, excess: Int, answer: Int) {
  spec step = 2 * w.half

  require w.has_excess(excess), answer * step <= w.value() - excess + w.half < answer * step + step
  require 0 <= excess < step
  require w.value() != (w.half + w.rest) * w.kept + w.top

  claim is_nearest(w.value(), w.limit() - 1, answer, w.kept - 1)

  // This is how far the top bits fall short of the exact answer, times the old full value.
  short = w.rest * w.kept - w.value() + w.top
  prove w.value() * (w.kept - 1) == w.top * (w.limit() - 1) + short
  left = w.rest - excess
  prove left * w.kept <= short < left * w.kept + w.kept
  mul_monotonic(1 - step, left, w.kept)
  mul_monotonic(1, w.half, w.kept)
}

pub proof fn answer_is_nearest(w: Working, m: Int, d: Int, excess: Int, answer: Int) {
  spec step = 2 * w.half

  require 0 < m < 64, 0 < d < 64, w.kept == 1 << m, w.half == 1 << (d - 1)
  require w.has_excess(excess), answer * step <= w.value() - excess + w.half < answer * step + step
  require 0 <= excess < step

  claim is_nearest(w.value(), w.limit() - 1, answer, w.kept - 1)

  no_value_is_misjudged(w.top, w.rest, m, d)
  answer_is_close(w, excess, answer)
}

pub proof fn top_is_nearest(w: Working) {
  require w.kept == 2 or w.half == 1
  claim is_nearest(w.value(), w.limit() - 1, w.top, w.kept - 1)
}

pub proof fn only_one_is_nearest(value: Int, old_full: Int, a: Int, b: Int, new_full: Int) {
  require is_nearest(value, old_full, a, new_full), is_nearest(value, old_full, b, new_full)
  claim a == b
}

// A replicated value's low bits are a copy of its high ones, which keeps it close to its top bits.
pub proof fn replica_is_near(value: Int, top: Int, rest: Int, bottom: Int, kept: Int, step: Int) {
  require step >= 2, 0 <= top < kept, 0 <= bottom < kept
  require value == top * step + rest, value == rest * kept + bottom
  claim is_nearest(value, kept * step - 1, top, kept - 1)
}
