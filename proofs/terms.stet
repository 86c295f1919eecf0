// Why a color's terms add up to its weight times its widened value.

part of weighing

// Whether the term reads only bits below this one.
pub spec fn Term.lies_below(self, high: Int) -> Bool { @low < high and @mask < 1 << (high - @low) }

// A one at the bottom of each whole copy, where `had` bits are repeated to fill `has`.
spec fn copier_of(had: Width, has: Int) -> Int {
  decreases has

  if has < had { 0 } else { (1 << (has - had)) + copier_of(had, has - had) }
}

// How many bits are left below those copies.
spec fn left_over(had: Width, has: Int) -> Int {
  decreases has
  claim if has >= 0 { 0 <= result < had }

  if has < had { has } else { left_over(had, has - had) }
}

proof fn copies_are_a_multiple(value: u64, had: Width, has: Int) {
  require 0 <= has <= 64
  decreases has
  claim repeated(value, had, has)
    == value * copier_of(had, has) + repeated(value, had, left_over(had, has))

  if has >= had { copies_are_a_multiple(value, had, has - had) }
}

proof fn terms_widen(terms: [Term], color: u64, weight: Weight, width: Width, pixel: u64) {
  spec had = rules.width_of(color)
  spec left = left_over(had, width)

  require color == 0 or color.trailing_zeros() < color.bit_width()
  require if color == 0 {
    terms.size == 0
  } else {
    terms.size == 1 + Int(left > 0)
      and terms[0].factor == copier_of(had, width) * weight
      and terms[0].value(pixel) == value_in(pixel, color)
      and (left == 0
        or terms[1].factor == weight
          and terms[1].value(pixel) == bits_at(pixel, color.bit_width() - left, left))
  }

  claim total(terms, pixel) == weight * widened(pixel, color, width)

  if color == 0 { return }
  (value, copier) = (value_in(pixel, color), copier_of(had, width))
  copies_are_a_multiple(value, had, width)
  if left > 0 {
    words.part_of_part(pixel, color.trailing_zeros(), had, had - left, left)
  }

  rest = repeated(value, had, left)
  prove total(terms, pixel) == value * (copier * weight) + rest * weight
}

proof fn colors_are_runs(from: Layout) {
  claim every color in [from.red, from.green, from.blue] {
    color.bit_width() <= 8 * from.size
      and (color == 0 or color.trailing_zeros() < color.bit_width())
  }

  layout.mask_is_run(from, :red)
  layout.mask_is_run(from, :green)
  layout.mask_is_run(from, :blue)
}

// No sum on the way is more than the whole.
pub proof fn next_term(terms: [Term], i: Int, pixel: u64) {
  require 0 <= i < terms.size
  claim total(terms[..i + 1], pixel)
    == total(terms[..i], pixel) + terms[i].value(pixel) * terms[i].factor
  claim 0 <= total(terms[..i], pixel) <= total(terms[..i + 1], pixel) <= total(terms, pixel)
}
