// Turns color into gray, which no shift group can do.
//
// Red, green and blue are widened to a working width, and weighed there as JPEG does. That gray is
// then rounded and moved like any other channel. Opacity is left to the program's own groups.
//
// A widened color is some whole copies of its bits, and below them perhaps the top of one more. The
// whole copies are a multiple of the color, so one multiplication both makes them and weighs them.

must not panic

import ./bits { Distance, Width }
import ./layout { Layout }
import ./program { Group, Slot, in_every_slot }
import ./rounding { Rounding }
import ./route { Field }

// The weights add up to 2^16.
const red_weight = 19_595
const green_weight = 38_470
const blue_weight = 7471
pub const weight_bits = 16
pub const half = 1 << (weight_bits - 1)

// Some of a pixel's bits, and what they're multiplied by in the weighted sum.
pub data Term { low: Distance, mask: u64, factor: i128 }

pub inline fn Term.value(self, pixel: u64) -> u64 { (pixel >> @low) & @mask }

fn Term.new(field: Field, factor: i128) -> Term {
  Term { low: field.low, mask: bits.span(0, field.width()), factor }
}

fn terms_of(color: u64, weight: Int, working_width: Width) -> List<Term> {
  field = Field.of(color) else return []
  var copier = u64(0), left: Int = working_width
  while left >= field.width() {
    decreases left

    left -= field.width()
    copier |= u64(1) << left
  }

  var terms: List<Term> = [Term.new(field, i128(copier) * weight)]
  if left > 0 {
    terms.push(Term.new(Field { ..field, low: field.high - left }, weight))
  }

  terms
}

pub type Weighing {
  pub readonly terms: List<Term>,
  pub readonly working_width: Width,
  pub readonly slot: Slot where it >= 4,
  // These take the gray from the bottom of its slot to the target. The group is rotated.
  pub readonly rounding: Rounding?,
  pub readonly group: Group,
}

pub fn is_needed(from: Layout, to: Layout) -> Bool {
  to.is_gray() and (from.red | from.green | from.blue) != 0
}

pub fn Weighing.new(from: Layout, gray: Field, slot: Slot) -> Weighing {
  require slot >= 4, gray.high <= 8 * slot

  width = max(max(width_of(from.red), width_of(from.green)), max(width_of(from.blue), gray.width()))
  Weighing {
    terms: terms_of(from.red, red_weight, width)
      + terms_of(from.green, green_weight, width)
      + terms_of(from.blue, blue_weight, width),
    working_width: width,
    slot,
    rounding: if rounding.is_needed(width, gray.width()) {
      Rounding.new(width, gray.width(), in_every_slot(1, slot))
    } else {
      none
    },
    group: Group {
      distance: (gray.high - width).floor_mod(64),
      mask: in_every_slot(bits.span(gray.low, gray.high), slot),
    },
  }
}

// A missing color counts as one bit, which is never wider than the gray.
fn width_of(mask: u64) -> Width { Field.of(mask)?.width() else 1 }

// Returns the target's gray for each slot of the word, and no other bits.
pub fn Weighing.apply(self, word: u64) -> u64 {
  grays = @weigh_slots(word)
  @group.rotate_left(if @rounding is some(step) { step.apply(grays) } else { grays })
}

// Leaves each slot's gray at its bottom, at the working width.
pub fn Weighing.weigh_slots(self, word: u64) -> u64 {
  if @slot == 8 { @weigh(word) } else { @weigh(word) | (@weigh(word >> 32) <<% 32) }
}

fn Weighing.weigh(self, pixel: u64) -> u64 {
  var sum = i128(half)
  for term in @terms { sum += i128(term.value(pixel)) * term.factor }
  u64(sum >> weight_bits)
}
