// Fits a program to one of a few forms, for which the vector code is unrolled.
//
// Looping over a program's steps takes about as many instructions as the steps do. A form fixes the
// pixels' sizes and the number of each kind of step, so that its code has no such loops and keeps
// every mask in a register. The masks and distances still come from the program.

import ./layout { PixelSize }
import ./program { Group, Program }
import ./rounding { Rounding }

// How a form moves its groups. A shuffle runs them all at once, if they move whole bytes. Otherwise
// they're shifted one way, apart from the first, which is rotated so that it can go either way.
// Rotating them all would be slow with AVX2, which has no instruction for it.
pub type Way = shuffle | left | right

// The forms cover most conversions between 32-bit pixels and others, in the usual orders of
// channels. A program takes the first that has room for it, so the cheaper ones come first.
pub table Form | from: PixelSize | to: PixelSize | roundings: Size | way: Way | moves: Size
    | repeats: Size {
  bytes_3_4 | 3 | 4 | 0 | :shuffle | 0 | 0
  bytes_4_3 | 4 | 3 | 0 | :shuffle | 0 | 0
  bytes_4_4 | 4 | 4 | 0 | :shuffle | 0 | 0
  bytes_4_8 | 4 | 8 | 0 | :shuffle | 0 | 0
  bytes_8_4 | 8 | 4 | 1 | :shuffle | 0 | 0
  widen_3_2 | 2 | 4 | 0 | :left    | 3 | 2
  widen_4_1 | 2 | 4 | 0 | :left    | 4 | 1
  widen_4_4 | 2 | 4 | 0 | :left    | 4 | 4
  narrow_4  | 4 | 2 | 1 | :right   | 4 | 0
  narrow_3  | 4 | 2 | 2 | :right   | 3 | 0
  mixed_4_0 | 4 | 4 | 1 | :right   | 4 | 0
  mixed_4_1 | 4 | 4 | 1 | :left    | 4 | 1
  mixed_4_2 | 4 | 4 | 1 | :right   | 4 | 2
}

const most_roundings = 2
const most_groups = 4
const idle_group = Group { distance: 0, mask: 0 }

// A processor shuffles bytes within each 16 of them.
pub const shuffle_size = 16
pub type Position = u8 where it < shuffle_size

// Where each byte comes from, and the mask of those that get anything.
pub data Shuffle { sources: [Position; shuffle_size] = [0; shuffle_size], mask: u64 = 0 }

// A program's steps, padded with ones that do nothing.
pub data Unrolled {
  form: Form,
  roundings: [Rounding; most_roundings] = [Rounding.new(2, 1, 0); most_roundings],
  fill: u64,
  shuffle: Shuffle = Shuffle {},
  moves: [Group; most_groups] = [idle_group; most_groups],
  repeats: [Group; most_groups] = [idle_group; most_groups],
}

pub data Kernel { program: Program, unrolled: Unrolled? }

pub fn Kernel.new(take program: Program) -> Kernel {
  claim identical(result.program, program)

  unrolled = unroll(program)
  Kernel { program, unrolled }
}

fn unroll(program: Program) -> Unrolled? {
  for form in Form.all {
    if form.fit(program) is some(unrolled) { return unrolled }
  }

  none
}

// Returns none if the form has no room for the program.
fn Form.fit(self, program: Program) -> Unrolled? {
  if @from != program.source_size or @to != program.target_size { return none }
  if @roundings < program.roundings.size { return none }

  var unrolled = Unrolled { form: self, fill: program.fill }
  unrolled.roundings[..program.roundings.size].copy_from(program.roundings)
  if @way == :shuffle {
    unrolled.shuffle = try Shuffle.of(program)
  } else {
    moves = try moves_for(program, @way)
    if @moves < moves.size or @repeats < program.repeats.size { return none }
    unrolled.moves[..moves.size].copy_from(moves)
    unrolled.repeats[..program.repeats.size].copy_from(program.repeats)
  }

  unrolled
}

fn moves_whole_bytes(group: Group) -> Bool {
  group.distance % 8 == 0 and group.mask.le_bytes().all(byte => byte is 0 | 0xff)
}

// Sends a word of numbered bytes through the groups, to see where each one lands.
fn Shuffle.of(program: Program) -> Shuffle? {
  if not program.lefts.all(moves_whole_bytes)
      or not program.rights.all(moves_whole_bytes)
      or not program.repeats.all(moves_whole_bytes)
      or not moves_whole_bytes(Group { distance: 0, mask: program.stay }) {
    return none
  }

  landed = program.move(0x0706_0504_0302_0100).le_bytes()
  var shuffle = Shuffle { mask: program.move(u64.max_value()) }
  for i in 0..shuffle_size { shuffle.sources[i] = u8(i / 8 * 8) + landed[i % 8] }
  shuffle
}

// Returns the groups in the order that the form runs them, or none if too many go the other way. A
// group's mask has none of the bits that a rotation brings around, so it does as well as a shift.
fn moves_for(program: Program, way: Way) -> List<Group>? {
  along = if way == :left { program.lefts } else { program.rights }
  against = if way == :left { program.rights } else { program.lefts }
  if against.size > 1 { return none }

  var moves = against.map(group => Group { ..group, distance: 64 - group.distance })
  moves.extend(along)
  if program.stay != 0 { moves.push(Group { distance: 0, mask: program.stay }) }
  moves
}
