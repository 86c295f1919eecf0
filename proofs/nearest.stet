// Why rounding.stet's formula gives the nearest value, at every pair of widths.
//
// As there, a value goes from m + d bits to m. Its top m bits are `top`, and the rest are `rest`.

import ../rules { is_nearest }

spec fn ones(n: Int) -> Int {
  if n <= 0 { 0 } else { ones(n / 2) + n % 2 }
}

proof fn ones_join(high: Int, low: Int, width: Int) {
  require high >= 0, 0 <= width < 64, 0 <= low < 1 << width
  decreases width
  claim ones(high * (1 << width) + low) == ones(high) + ones(low)

  if width > 0 {
    above = high * (1 << (width - 1))
    prove 1 << width == 2 * (1 << (width - 1))
    prove high * (1 << width) == 2 * above, above >= 0
    ones_join(high, low / 2, width - 1)
    prove ones(2 * above + low) == ones(above + low / 2) + low % 2
  }
}

// The formula would be off by one for just such a value. There's none, since the right side has one
// more set bit than the left.
proof fn no_value_is_misjudged(top: Int, rest: Int, m: Int, d: Int) {
  require 0 < m < 64, 0 < d < 64, 0 <= top < 1 << m, 0 <= rest < 1 << d
  claim top * (1 << d) + rest != ((1 << (d - 1)) + rest) * (1 << m) + top

  half = 1 << (d - 1)
  prove 1 << d == 2 * half
  if rest < half {
    ones_join(top, rest, d)
    ones_join(half + rest, top, m)
    ones_join(1, rest, d - 1)
    prove ones(1) == 1
  } else {
    mul_monotonic(top + 1, 1 << m, 1 << d)
    mul_monotonic(1 << d, half + rest, 1 << m)
  }
}

// The formula's steps, where `kept` is 2^m, and `half` is 2^(d − 1).
pub spec data Working { kept: Int, half: Int, top: Int, rest: Int }
  where kept >= 2 and half >= 1 and 0 <= top < kept and 0 <= rest < 2 * half

pub spec fn Working.value(self) -> Int { @top * (2 * @half) + @rest }
pub spec fn Working.limit(self) -> Int { @kept * (2 * @half) }
pub spec fn Working.sum(self) -> Int { @value() + @kept - 1 - @top }

pub spec fn Working.has_excess(self, excess: Int) -> Bool {
  excess * @kept <= @sum() < excess * @kept + @kept
}

pub proof fn sum_fits(w: Working) {
  claim w.sum() < w.limit()

  mul_monotonic(w.top + 1, w.kept, 2 * w.half - 1)
}

pub proof fn answer_fits(w: Working, excess: Int) {
  require w.has_excess(excess), excess >= 0
  claim excess <= w.value()
  claim w.value() - excess + w.half < w.limit()

  mul_nonnegative(w.top, 2 * w.half)
  if excess > w.value() {
    mul_monotonic(w.value() + 1, excess, w.kept)
    mul_monotonic(1, w.kept, w.value())
  }

  if w.top + 1 < w.kept {
    mul_monotonic(w.top + 2, w.kept, 2 * w.half)
  } else if excess < w.half {
    prove w.value() == w.limit() - 2 * w.half + w.rest
    mul_monotonic(excess + 1, w.half, w.kept)
    mul_monotonic(2, w.kept, w.half)
  }
}

proof fn answer_is_close(w: Working, excess: Int, answer: Int) {
  spec step = 2 * w.half

  require w.has_excess(excess), answer * step <= w.value() - excess + w.half < answer * step + step
  require 0 <= excess < step
  require w.value() != (w.half + w.rest) * w.kept + w.top

  claim is_nearest(w.value(), w.limit() - 1, answer, w.kept - 1)

  // This is how far the top bits fall short of the exact answer, times the old full value.
  short = w.rest * w.kept - w.value() + w.top
  prove w.value() * (w.kept - 1) == w.top * (w.limit() - 1) + short
  left = w.rest - excess
  prove left * w.kept <= short < left * w.kept + w.kept
  mul_monotonic(1 - step, left, w.kept)
  mul_monotonic(left + 1, step, w.kept)
  mul_monotonic(1, w.half, w.kept)
  if left >= w.half {
    quotient_is_unique(w.value() - excess + w.half, step, answer, w.top + 1)
    mul_monotonic(w.half, left, w.kept)
  } else if left < -w.half {
    quotient_is_unique(w.value() - excess + w.half, step, answer, w.top - 1)
    mul_monotonic(left + 1, -w.half, w.kept)
  } else {
    quotient_is_unique(w.value() - excess + w.half, step, answer, w.top)
    mul_monotonic(-w.half, left, w.kept)
    mul_monotonic(left + 1, w.half, w.kept)
  }
}

proof fn quotient_is_unique(n: Int, step: Int, a: Int, b: Int) {
  require a * step <= n < a * step + step, b * step <= n < b * step + step
  claim a == b

  if a < b { mul_monotonic(a + 1, b, step) }
  if b < a { mul_monotonic(b + 1, a, step) }
}

pub proof fn answer_is_nearest(w: Working, m: Int, d: Int, excess: Int, answer: Int) {
  spec step = 2 * w.half

  require 0 < m < 64, 0 < d < 64, w.kept == 1 << m, w.half == 1 << (d - 1)
  require w.has_excess(excess), answer * step <= w.value() - excess + w.half < answer * step + step
  require 0 <= excess < step

  claim is_nearest(w.value(), w.limit() - 1, answer, w.kept - 1)

  prove 1 << d == step
  no_value_is_misjudged(w.top, w.rest, m, d)
  answer_is_close(w, excess, answer)
}

pub proof fn top_is_nearest(w: Working) {
  require w.kept == 2 or w.half == 1
  claim is_nearest(w.value(), w.limit() - 1, w.top, w.kept - 1)
}

pub proof fn only_one_is_nearest(value: Int, old_full: Int, a: Int, b: Int, new_full: Int) {
  require is_nearest(value, old_full, a, new_full), is_nearest(value, old_full, b, new_full)
  claim a == b

  if a < b { mul_monotonic(a + 1, b, old_full) }
  if b < a { mul_monotonic(b + 1, a, old_full) }
}

// A replicated value's low bits are a copy of its high ones, which keeps it close to its top bits.
pub proof fn replica_is_near(value: Int, top: Int, rest: Int, bottom: Int, kept: Int, step: Int) {
  require step >= 2, 0 <= top < kept, 0 <= bottom < kept
  require value == top * step + rest, value == rest * kept + bottom
  claim is_nearest(value, kept * step - 1, top, kept - 1)

  prove value * kept == (top * step + rest) * kept
  prove top * (kept * step - 1) - value * (kept - 1) == bottom - top

  mul_monotonic(2, step, kept)
}
