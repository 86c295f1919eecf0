// The steps that turn a word of source pixels into a word of target pixels.
//
// A word has a slot for each of several pixels, and each mask is repeated in all of them. No step
// lets a bit through from another slot, or from outside the source's channels.

import ./bits { Distance }
import ./layout { PixelSize }
import ./rounding { Rounding }

// All the bits that move the same distance. The mask says where they land.
pub data Group { distance: Distance, mask: u64 }

inline fn Group.left(self, word: u64) -> u64 { (word <<% @distance) & @mask }
inline fn Group.right(self, word: u64) -> u64 { (word >> @distance) & @mask }

pub data Program {
  source_size: PixelSize,
  target_size: PixelSize,
  // The bytes in a slot: 1, 2, 4 or 8.
  slot: PixelSize,
  // The steps run in the order of the fields below.
  roundings: List<Rounding>,
  // Bits that are always set, for an opacity that the source lacks.
  fill: u64,
  // Bits that are in the right place already.
  stay: u64,
  lefts: List<Group>,
  rights: List<Group>,
  // These shift the output itself to the right, to fill a wide channel with copies of its top.
  repeats: List<Group>,
}

pub fn Program.group_count(self) -> Int {
  Int(@stay != 0) + @lefts.size + @rights.size + @repeats.size
}

pub fn Program.run(self, source: u64) -> u64 {
  var word = source
  for rounding in @roundings { word = rounding.apply(word) }

  var out = @fill | (word & @stay)
  for group in @lefts { out |= group.left(word) }
  for group in @rights { out |= group.right(word) }
  for group in @repeats { out |= group.right(out) }
  out
}

// A block is four vectors of four words. Each step is read once for a whole block, which keeps its
// input and output in eight of AVX2's sixteen registers.
const lanes = 4
const vectors = 4
pub const block_size = 8 * lanes * vectors

// Does what `run` does to each word of some whole blocks.
pub simd fn Program.run_blocks(self, edit bytes: [u8]) {
  require bytes.size % block_size == 0

  var at: Size = 0
  while at + block_size <= bytes.size {
    var words = [[u64(0); lanes]; vectors], out = [[u64(0); lanes]; vectors]
    each_word((v, k) => { words[v][k] = bytes.load_le64(at + 8 * (v * lanes + k)) })
    for rounding in @roundings {
      each_word((v, k) => { words[v][k] = rounding.apply(words[v][k]) })
    }

    each_word((v, k) => { out[v][k] = @fill | (words[v][k] & @stay) })
    for group in @lefts {
      each_word((v, k) => { out[v][k] |= group.left(words[v][k]) })
    }

    for group in @rights {
      each_word((v, k) => { out[v][k] |= group.right(words[v][k]) })
    }

    for group in @repeats {
      each_word((v, k) => { out[v][k] |= group.right(out[v][k]) })
    }

    each_word((v, k) => bytes.store_le64(at + 8 * (v * lanes + k), out[v][k]))
    at += block_size
  }
}

inline fn each_word(visit: fn(Int, Int)) {
  for vector in 0..vectors {
    for lane in 0..lanes { visit(vector, lane) }
  }
}
