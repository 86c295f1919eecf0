// The steps that turn a word of source pixels into a word of target pixels.
//
// A word has a slot for each of several pixels, and each mask is repeated in all of them. No step
// lets a bit through from another slot, or from outside the source's channels.

must not panic

part proofs/slots

import ./bits { Distance, bits_at }
import ./layout { PixelSize }
import ./proofs/words
import ./rounding { Rounding }
import ./weighing { Weighing }

// All the bits that move the same distance. The mask says where they land.
pub data Group { distance: Distance, mask: u64 }

pub inline fn Group.left(self, word: u64) -> u64 { (word <<% @distance) & @mask }
pub inline fn Group.right(self, word: u64) -> u64 { (word >> @distance) & @mask }
pub inline fn Group.rotate_left(self, word: u64) -> u64 { word.rotate_left(@distance) & @mask }
pub inline fn Group.rotate_right(self, word: u64) -> u64 { word.rotate_right(@distance) & @mask }

// A group that moves a rounded copy of the word, and leaves the word itself for the other groups.
// It's rotated, so that it can go either way.
pub data Fork { rounding: Rounding, group: Group }

pub inline fn Fork.move(self, word: u64) -> u64 { @group.rotate_left(@rounding.apply(word)) }

// The bytes in a slot.
pub type Slot = PixelSize where it is 1 | 2 | 4 | 8

// Where bit k of a word is in its slot.
pub spec fn in_slot(k: Distance, slot: Slot) -> Distance {
  opaque

  k % (8 * slot)
}

pub spec fn starts_slot(k: Int, slot: Slot) -> Bool {
  opaque

  claim if result { 0 <= k <= 64 - 8 * slot }

  0 <= k < 64 and k % (8 * slot) == 0
}

// Multiplying one pixel's mask by the lowest bit of every slot copies it to all of them.
pub fn in_every_slot(mask: u64, slot: Slot) -> u64 {
  proved require fits_slot(mask, slot)
  claim is_in_every_slot(result, mask, slot)

  proof multiplying_copies(mask, slot)
  match slot {
    1 => mask * 0x0101_0101_0101_0101
    2 => mask * 0x0001_0001_0001_0001
    4 => mask * 0x0000_0001_0000_0001
    else => mask
  }
}

pub data Program {
  source_size: PixelSize,
  target_size: PixelSize,
  slot: Slot,
  // The steps run in the order of the fields below.
  roundings: List<Rounding>,
  // Bits that are always set, for an opacity that the source lacks.
  fill: u64,
  // Bits that are in the right place already.
  stay: u64,
  lefts: List<Group>,
  rights: List<Group>,
  // These narrow one gray for colors of different widths, so it can't be rounded where it lies.
  forks: List<Fork>,
  // These shift the output itself to the right, to fill a wide channel with copies of its top.
  repeats: List<Group>,
  // From color to gray, this makes the gray from the source, and the rest see only to opacity.
  weighing: Weighing?,
}
  where source_size <= slot
    and target_size <= slot
    and (slot < 2 * max(source_size, target_size) or weighing is not none)

pub fn Program.group_count(self) -> Int {
  Int(@stay != 0) + @lefts.size + @rights.size + @forks.size + @repeats.size
}

// Whether it has none of the steps that only plans with gray need.
pub fn Program.is_plain(self) -> Bool { @forks.is_empty() and @weighing is none }

pub fn Program.run(self, source: u64) -> u64 {
  claim result == @output(source)

  var word = source
  for i, rounding in @roundings {
    invariant word == after_roundings(@roundings, i, source)

    word = rounding.apply(word)
  }

  gray = if @weighing is some(step) { step.apply(source) } else { 0 }
  @fill | @move(word) | gray
}

// Runs only the shift groups.
pub fn Program.move(self, word: u64) -> u64 {
  claim result == @after_groups(word)

  var out = word & @stay
  for i, group in @lefts {
    invariant out == after_lefts(@lefts, i, word, word & @stay)

    out |= group.left(word)
  }

  spec with_lefts = out
  for i, group in @rights {
    invariant out == after_rights(@rights, i, word, with_lefts)

    out |= group.right(word)
  }

  for i, fork in @forks {
    invariant out == after_forks(@forks, i, word, @after_moves(word))

    out |= fork.move(word)
  }

  for i, group in @repeats {
    invariant out == after_repeats(@repeats, i, @before_repeats(word))

    out |= group.right(out)
  }

  out
}

// What a program means. The planner and each way of running a program are proved against this.
pub spec fn Program.output(self, source: u64) -> u64 {
  opaque

  @without_gray(source) | @gray(source)
}

pub spec fn Program.gray(self, source: u64) -> u64 {
  if @weighing is some(step) { step.output(source) } else { 0 }
}

pub spec fn Program.without_gray(self, source: u64) -> u64 {
  @fill | @after_groups(after_roundings(@roundings, @roundings.size, source))
}

pub spec fn Program.after_groups(self, word: u64) -> u64 {
  after_repeats(@repeats, @repeats.size, @before_repeats(word))
}

pub spec fn Program.before_repeats(self, word: u64) -> u64 {
  after_forks(@forks, @forks.size, word, @after_moves(word))
}

pub spec fn Program.after_moves(self, word: u64) -> u64 {
  after_rights(@rights, @rights.size, word, after_lefts(@lefts, @lefts.size, word, word & @stay))
}

// Each of these runs the first `count` steps of one kind.
pub spec fn after_roundings(roundings: [Rounding], count: Int, word: u64) -> u64 {
  require 0 <= count <= roundings.size

  if count == 0 { return word }
  roundings[count - 1].apply(after_roundings(roundings, count - 1, word))
}

pub spec fn after_lefts(groups: [Group], count: Int, word: u64, out: u64) -> u64 {
  require 0 <= count <= groups.size

  if count == 0 { return out }
  after_lefts(groups, count - 1, word, out) | groups[count - 1].left(word)
}

pub spec fn after_rights(groups: [Group], count: Int, word: u64, out: u64) -> u64 {
  require 0 <= count <= groups.size

  if count == 0 { return out }
  after_rights(groups, count - 1, word, out) | groups[count - 1].right(word)
}

pub spec fn after_forks(forks: [Fork], count: Int, word: u64, out: u64) -> u64 {
  require 0 <= count <= forks.size

  if count == 0 { return out }
  after_forks(forks, count - 1, word, out) | forks[count - 1].move(word)
}

pub spec fn after_repeats(groups: [Group], count: Int, out: u64) -> u64 {
  require 0 <= count <= groups.size

  if count == 0 { return out }
  before = after_repeats(groups, count - 1, out)
  before | groups[count - 1].right(before)
}

// What one pixel becomes when it has a word to itself.
pub spec fn Program.alone(self, pixel: u64) -> u64 { bits_at(@output(pixel), 0, 8 * @target_size) }

// Whether each slot of a word gets what its pixel would get alone.
pub spec fn Program.keeps_slots_apart(self) -> Bool {
  opaque

  every word: u64 {
    every base in 0..64 {
      if starts_slot(base, @slot) {
        bits_at(@output(word), base, 8 * @target_size)
          == @alone(bits_at(word, base, 8 * @source_size))
      }
    }
  }
}

// What the vector code relies on, beyond what a program means.
pub spec fn Program.is_regular(self) -> Bool {
  @keeps_slots_apart()
    and @stays_in_word()
    and (not @forks.is_empty() or @has_single_origins())
    and every group in @repeats { group.skips(@fill) }
}

// Whether each move has a distance, and takes no bit from outside the word.
pub spec fn Program.stays_in_word(self) -> Bool {
  (every group in @lefts {
    group.distance > 0 and every k in 0..64 {
      if has_bit(group.mask, k) { k - group.distance >= 0 }
    }
  })
    and (every group in @rights {
      group.distance > 0 and every k in 0..64 {
        if has_bit(group.mask, k) { k + group.distance < 64 }
      }
    })
}

// Whether the groups never mix two bits. A bit that they don't fill has the origin -1.
pub spec fn Program.has_single_origins(self) -> Bool {
  opaque

  every k in 0..64 {
    any origin in -1..64 { @copies(origin, k) }
  }
}

pub spec fn Program.copies(self, origin: Int, k: Int) -> Bool {
  opaque

  every word: u64 { has_bit(@after_groups(word), k) == has_bit(word, origin) }
}

// Whether a repeat reads none of these bits.
pub spec fn Group.skips(self, mask: u64) -> Bool {
  every k in 0..64 {
    if has_bit(@mask, k) { not has_bit(mask, k + @distance) }
  }
}
