// The steps that turn a word of source pixels into a word of target pixels.

import ./bits { Distance }
import ./rounding { Rounding }

// All the bits that move the same distance. The mask says where they land.
pub data Group { distance: Distance, mask: u64 }

// The steps run in the order of these fields.
pub data Program {
  roundings: List<Rounding>,
  // Bits that are always set, for an opacity that the source lacks.
  fill: u64,
  // Bits that are in the right place already.
  stay: u64,
  lefts: List<Group>,
  rights: List<Group>,
  // These shift the output itself to the right, to fill a wide channel with copies of its top.
  repeats: List<Group>,
}

pub fn Program.group_count(self) -> Int {
  Int(@stay != 0) + @lefts.size + @rights.size + @repeats.size
}

pub fn Program.run(self, source: u64) -> u64 {
  var word = source
  for rounding in @roundings { word = rounding.apply(word) }

  var out = @fill | (word & @stay)
  for group in @lefts { out |= (word <<% group.distance) & group.mask }
  for group in @rights { out |= (word >> group.distance) & group.mask }
  for group in @repeats { out |= (out >> group.distance) & group.mask }
  out
}
