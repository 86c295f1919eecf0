// Turns color into gray, which no shift group can do.
//
// Red, green and blue are widened to a working width, and weighed there as JPEG does. That gray is
// then rounded and moved like any other channel. Opacity is left to the program's own groups.
//
// A widened color is some whole copies of its bits, and below them perhaps the top of one more. The
// whole copies are a multiple of the color, so one multiplication both makes them and weighs them.

must not panic

part proofs/terms, proofs/weighing

import ./bits { Distance, Width, bits_at }
import ./layout { Layout }
import ./program {
  Group, Slot, in_every_slot, in_slot, is_in_every_slot, place_in_slot, starts_slot,
}
import ./proofs/lanes { Lanes }
import ./proofs/shifts
import ./proofs/words
import ./rounding { Rounding }
import ./route { Field }
import ./rules { full, repeated, value_in, widened }

// The weights add up to 2^16.
const red_weight = 19_595
const green_weight = 38_470
const blue_weight = 7471
pub const weight_bits = 16
pub const half = 1 << (weight_bits - 1)

type Weight = Int where 0 <= it < 1 << weight_bits

// Some of a pixel's bits, and what they're multiplied by in the weighted sum.
pub data Term { low: Distance, mask: u64, factor: i128 where it >= 0 }

pub inline fn Term.value(self, pixel: u64) -> u64 { (pixel >> @low) & @mask }

// These two give the value times the factor, if that fits in 32 bits, as vectors can work it out.
pub inline fn Term.weigh_64_bits(self, pixel: u64) -> u64 {
  u64(u32.wrap(@value(pixel))) * u64(u32.wrap(@factor))
}

pub inline fn Term.weigh_32_bits(self, pixel: u32) -> u32 {
  ((pixel >> (@low & 31)) & u32.wrap(@mask)) *% u32.wrap(@factor)
}

// What the terms of a pixel add up to.
pub spec fn total(terms: [Term], pixel: u64) -> Int {
  terms.sum(term => term.value(pixel) * term.factor)
}

fn Term.new(field: Field, factor: i128) -> Term {
  require factor >= 0
  claim result.factor == factor and result.lies_below(field.high)
  claim every pixel: u64 {
    result.value(pixel) == bits_at(pixel, field.low, field.width())
  }

  Term { low: field.low, mask: bits.span(0, field.width()), factor }
}

fn terms_of(color: u64, weight: Weight, working_width: Width) -> List<Term> {
  proved require color == 0 or color.trailing_zeros() < color.bit_width()
  claim every term in result { term.lies_below(color.bit_width()) }
  claim every pixel: u64 {
    total(result, pixel) == weight * widened(pixel, color, working_width)
  } by {
    terms_widen(result, color, weight, working_width, pixel)
  }

  field = Field.of(color) else return []
  var copier = u64(0), left: Int = working_width
  while left >= field.width() {
    decreases left
    invariant 0 <= left <= working_width and copier + (1 << left) <= 1 << working_width
    invariant copier + copier_of(field.width(), left) == copier_of(field.width(), working_width)
    invariant left_over(field.width(), left) == left_over(field.width(), working_width)

    left -= field.width()
    copier += u64(1) << left
  }

  var terms: List<Term> = [Term.new(field, i128(copier) * weight)]
  if left > 0 {
    terms.push(Term.new(Field { ..field, low: field.high - left }, weight))
  }

  terms
}

fn terms_of_colors(from: Layout, working_width: Width) -> List<Term> {
  claim every term in result { term.lies_below(8 * from.size) }
  claim every pixel: u64 {
    total(result, pixel) == rules.weighted_sum(pixel, from, working_width)
  }

  proof colors_are_runs(from)
  terms_of(from.red, red_weight, working_width)
    + terms_of(from.green, green_weight, working_width)
    + terms_of(from.blue, blue_weight, working_width)
}

pub type Weighing {
  pub readonly terms: List<Term>,
  pub readonly working_width: Width,
  pub readonly slot: Slot where it >= 4,
  // These take the gray from the bottom of its slot to the target. The group is rotated.
  pub readonly rounding: Rounding?,
  pub readonly group: Group,
}
  claim @working_width <= 8 * @slot and every term in @terms { term.lies_below(8 * @slot) }
  claim every pixel: u64 { total(@terms, pixel) <= 65_536 * full(@working_width) }

// What a weighing means. The vector code and `apply` are both proved against this.
pub spec fn Weighing.output(self, word: u64) -> u64 {
  opaque

  @group.rotate_left(@rounded(@grays(word)))
}

pub spec fn Weighing.rounded(self, grays: u64) -> u64 {
  if @rounding is some(step) { step.apply(grays) } else { grays }
}

pub spec fn Weighing.grays(self, word: u64) -> u64 {
  if @slot == 8 { @gray(word) } else { @gray(word) | (@gray(word >> 32) <<% 32) }
}

pub spec fn Weighing.gray(self, pixel: u64) -> u64 {
  opaque

  claim result < 1 << @working_width and result == (total(@terms, pixel) + half) / 65_536

  u64((total(@terms, pixel) + half) / 65_536)
}

pub fn is_needed(from: Layout, to: Layout) -> Bool {
  claim result == rules.is_color_to_gray(from, to)

  to.is_gray() and (from.red | from.green | from.blue) != 0
}

pub fn Weighing.new(from: Layout, to: Layout, slot: Slot) -> Weighing {
  proved require to.is_gray(), slot >= 4, from.size <= slot, to.size <= slot
  claim result.slot == slot and result.is_for(from, to)

  proof layout.mask_is_run(to, :gray)
  gray = Field.of(to.gray) else never
  width = max(max(width_of(from.red), width_of(from.green)), max(width_of(from.blue), gray.width()))
  proof slots_are_lanes(width, slot)
  Weighing {
    terms: terms_of_colors(from, width),
    working_width: width,
    slot,
    rounding: if rounding.is_needed(width, gray.width()) {
      Rounding.new(width, gray.width(), in_every_slot(1, slot))
    } else {
      none
    },
    group: Group {
      distance: (gray.high - width).floor_mod(64),
      mask: in_every_slot(bits.span(gray.low, gray.high), slot),
    },
  }
}

// A missing color counts as one bit, which is never wider than the gray.
fn width_of(mask: u64) -> Width { Field.of(mask)?.width() else 1 }

// Returns the target's gray for each slot of the word, and no other bits.
pub fn Weighing.apply(self, word: u64) -> u64 {
  claim result == @output(word)

  grays = @weigh_slots(word)
  @group.rotate_left(if @rounding is some(step) { step.apply(grays) } else { grays })
}

// Leaves each slot's gray at its bottom, at the working width.
pub fn Weighing.weigh_slots(self, word: u64) -> u64 {
  claim result == @grays(word)

  if @slot == 8 { @weigh(word) } else { @weigh(word) | (@weigh(word >> 32) <<% 32) }
}

// Whether each pixel's sum fits in 32 bits.
pub fn Weighing.has_small_sums(self) -> Bool { @working_width <= 32 - weight_bits }

fn Weighing.weigh(self, pixel: u64) -> u64 {
  claim result == @gray(pixel)

  var sum = i128(half)
  for i, term in @terms {
    invariant sum == half + total(@terms[..i], pixel)

    proof next_term(@terms, i, pixel)
    sum += i128(term.value(pixel)) * term.factor
  }

  u64(sum >> weight_bits)
}
