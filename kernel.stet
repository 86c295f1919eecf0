// Fits a program to one of a few forms, for which the vector code is unrolled.
//
// Looping over a program's steps takes about as many instructions as the steps do. A form fixes the
// pixels' sizes and the number of each kind of step, so that its code has no such loops and keeps
// every mask in a register. The masks and distances still come from the program.

import ./layout { PixelSize }
import ./program { Group, Program }
import ./rounding { Rounding }

// The forms cover most conversions between 32-bit pixels and others, in any order of channels. A
// program takes the first that has room for it, so the cheaper ones come first.
//
// A form that `shuffles` runs all of its groups as one shuffle, so they have to move whole bytes.
pub table Form | from: PixelSize | to: PixelSize | roundings: Size | shuffles: Bool | moves: Size
    | repeats: Size {
  bytes_3_4 | 3 | 4 | 0 | true  | 0 | 0
  bytes_4_3 | 4 | 3 | 0 | true  | 0 | 0
  bytes_4_4 | 4 | 4 | 0 | true  | 0 | 0
  bytes_4_8 | 4 | 8 | 0 | true  | 0 | 0
  bytes_8_4 | 8 | 4 | 1 | true  | 0 | 0
  widen_3_2 | 2 | 4 | 0 | false | 3 | 2
  widen_4_1 | 2 | 4 | 0 | false | 4 | 1
  widen_4_4 | 2 | 4 | 0 | false | 4 | 4
  narrow_4  | 4 | 2 | 1 | false | 4 | 0
  narrow_3  | 4 | 2 | 2 | false | 3 | 0
  mixed_4_0 | 4 | 4 | 1 | false | 4 | 0
  mixed_4_2 | 4 | 4 | 1 | false | 4 | 2
}

const most_roundings = 2
const most_groups = 4
const idle_group = Group { distance: 0, mask: 0 }

// A processor shuffles bytes within each 16 of them.
pub const shuffle_size = 16
pub type Position = u8 where it < shuffle_size

// Where each byte comes from, and the mask of those that get anything.
pub data Shuffle { sources: [Position; shuffle_size] = [0; shuffle_size], mask: u64 = 0 }

// A program's steps, padded with ones that do nothing.
pub data Unrolled {
  form: Form,
  roundings: [Rounding; most_roundings] = [Rounding.new(2, 1, 0); most_roundings],
  fill: u64,
  shuffle: Shuffle = Shuffle {},
  // Each of these rotates left, so that one form serves for groups that go either way.
  moves: [Group; most_groups] = [idle_group; most_groups],
  repeats: [Group; most_groups] = [idle_group; most_groups],
}

pub data Kernel { program: Program, unrolled: Unrolled? }

pub fn Kernel.new(take program: Program) -> Kernel {
  unrolled = unroll(program)
  Kernel { program, unrolled }
}

fn unroll(program: Program) -> Unrolled? {
  form = try Form.all.first_where(form => form.has_room_for(program))
  var unrolled = Unrolled { form, fill: program.fill }
  unrolled.roundings[..program.roundings.size].copy_from(program.roundings)
  if form.shuffles {
    unrolled.shuffle = Shuffle.of(program)
  } else {
    moves = rotations(program)
    unrolled.moves[..moves.size].copy_from(moves)
    unrolled.repeats[..program.repeats.size].copy_from(program.repeats)
  }

  unrolled
}

fn Form.has_room_for(self, program: Program) -> Bool {
  if @from != program.source_size or @to != program.target_size { return false }
  if @roundings < program.roundings.size { return false }

  moves = rotations(program)
  if @shuffles {
    moves.all(moves_whole_bytes) and program.repeats.all(moves_whole_bytes)
  } else {
    @moves >= moves.size and @repeats >= program.repeats.size
  }
}

fn moves_whole_bytes(group: Group) -> Bool {
  group.distance % 8 == 0 and group.mask.le_bytes().all(byte => byte is 0 | 0xff)
}

// Sends a word of numbered bytes through the groups, to see where each one lands.
fn Shuffle.of(program: Program) -> Shuffle {
  landed = program.move(0x0706_0504_0302_0100).le_bytes()
  var shuffle = Shuffle { mask: program.move(u64.max_value()) }
  for i in 0..shuffle_size { shuffle.sources[i] = u8(i / 8 * 8) + landed[i % 8] }
  shuffle
}

// A group's mask has none of the bits that a rotation brings around, so it does as well as a shift.
fn rotations(program: Program) -> List<Group> {
  var moves = copy program.lefts
  for group in program.rights { moves.push(Group { ..group, distance: 64 - group.distance }) }
  if program.stay != 0 { moves.push(Group { distance: 0, mask: program.stay }) }
  moves
}
