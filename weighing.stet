// Turns color into gray, which no shift group can do.
//
// Red, green and blue are widened to a working width, and weighed there as JPEG does. That gray is
// then rounded and moved like any other channel. Opacity is left to the program's own groups.

must not panic

import ./bits { Distance, Width }
import ./layout { Layout }
import ./program { Group, Slot, in_every_slot }
import ./rounding { Rounding }
import ./route { Field }

// The weights add up to 2^16.
const red_weight = 19_595
const green_weight = 38_470
const blue_weight = 7471
const weight_bits = 16
const half = 1 << (weight_bits - 1)

// One of the source's colors, and how it's widened. Multiplying it by `copier` makes all the copies
// that fit whole, and below them goes one more, less its lowest `cut` bits.
data Color { low: Distance = 0, full: u64 = 0, copier: u64 = 0, cut: Width = 1 }

fn Color.new(mask: u64, working_width: Width) -> Color {
  field = Field.of(mask) else return Color {}
  width = field.width()
  var copier = u64(0), left: Int = working_width
  while left >= width {
    decreases left

    left -= width
    copier |= u64(1) << left
  }

  Color { low: field.low, full: bits.span(0, width), copier, cut: width - left }
}

// The last shift takes two steps, since it can be by all 64 bits.
fn Color.widened(self, pixel: u64) -> u64 {
  value = (pixel >> @low) & @full
  (value *% @copier) +% (value >> 1 >> (@cut - 1))
}

pub type Weighing {
  red: Color,
  green: Color,
  blue: Color,
  working_width: Width,
  slot: Slot where it >= 4,
  // These take the gray from the bottom of its slot to the target.
  rounding: Rounding?,
  group: Group,
}

pub fn is_needed(from: Layout, to: Layout) -> Bool {
  to.is_gray() and (from.red | from.green | from.blue) != 0
}

pub fn Weighing.new(from: Layout, gray: Field, slot: Slot) -> Weighing {
  require slot >= 4, gray.high <= 8 * slot

  width = max(max(width_of(from.red), width_of(from.green)), max(width_of(from.blue), gray.width()))
  Weighing {
    red: Color.new(from.red, width),
    green: Color.new(from.green, width),
    blue: Color.new(from.blue, width),
    working_width: width,
    slot,
    rounding: if rounding.is_needed(width, gray.width()) {
      Rounding.new(width, gray.width(), in_every_slot(1, slot))
    } else {
      none
    },
    group: Group {
      distance: (gray.high - width).floor_mod(64),
      mask: in_every_slot(bits.span(gray.low, gray.high), slot),
    },
  }
}

// A missing color counts as one bit, which is never wider than the gray.
fn width_of(mask: u64) -> Width { Field.of(mask)?.width() else 1 }

// Returns the target's gray for each slot of the word, and no other bits.
pub fn Weighing.apply(self, word: u64) -> u64 { @place(@weigh_slots(word)) }

fn Weighing.weigh_slots(self, word: u64) -> u64 {
  if @slot == 8 { @weigh(word) } else { @weigh(word) | (@weigh(word >> 32) <<% 32) }
}

// Returns the gray of one pixel, at the working width.
fn Weighing.weigh(self, pixel: u64) -> u64 {
  sum = red_weight * i128(@red.widened(pixel))
    + green_weight * i128(@green.widened(pixel))
    + blue_weight * i128(@blue.widened(pixel))
  u64((sum + half) >> weight_bits)
}

inline fn Weighing.place(self, grays: u64) -> u64 {
  @group.rotate_left(if @rounding is some(step) { step.apply(grays) } else { grays })
}
