// The steps that turn a word of source pixels into a word of target pixels.
//
// A word has a slot for each of several pixels, and each mask is repeated in all of them. No step
// lets a bit through from another slot, or from outside the source's channels.

import ./bits { Distance }
import ./layout { PixelSize }
import ./rounding { Rounding }

// All the bits that move the same distance. The mask says where they land.
pub data Group { distance: Distance, mask: u64 }

pub inline fn Group.left(self, word: u64) -> u64 { (word <<% @distance) & @mask }
pub inline fn Group.right(self, word: u64) -> u64 { (word >> @distance) & @mask }
pub inline fn Group.rotate_left(self, word: u64) -> u64 { word.rotate_left(@distance) & @mask }
pub inline fn Group.rotate_right(self, word: u64) -> u64 { word.rotate_right(@distance) & @mask }

pub data Program {
  source_size: PixelSize,
  target_size: PixelSize,
  // The bytes in a slot: 1, 2, 4 or 8.
  slot: PixelSize,
  // The steps run in the order of the fields below.
  roundings: List<Rounding>,
  // Bits that are always set, for an opacity that the source lacks.
  fill: u64,
  // Bits that are in the right place already.
  stay: u64,
  lefts: List<Group>,
  rights: List<Group>,
  // These shift the output itself to the right, to fill a wide channel with copies of its top.
  repeats: List<Group>,
}

pub fn Program.group_count(self) -> Int {
  Int(@stay != 0) + @lefts.size + @rights.size + @repeats.size
}

pub fn Program.run(self, source: u64) -> u64 {
  var word = source
  for rounding in @roundings { word = rounding.apply(word) }
  @fill | @move(word)
}

// Runs only the shift groups.
pub fn Program.move(self, word: u64) -> u64 {
  var out = word & @stay
  for group in @lefts { out |= group.left(word) }
  for group in @rights { out |= group.right(word) }
  for group in @repeats { out |= group.right(out) }
  out
}
