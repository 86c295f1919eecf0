// Fits a program to one of a few forms, for which the vector code is unrolled.
//
// Looping over a program's steps takes about as many instructions as the steps do. A form fixes the
// pixels' sizes and the number of each kind of step, so that its code has no such loops and keeps
// every mask in a register. The masks and distances still come from the program.

import ./layout { PixelSize }
import ./program { Group, Program }
import ./rounding { Rounding }

// The forms cover most conversions between 32-bit pixels and others, in any order of channels. A
// program takes the first that has room for it, so the cheaper ones come first.
pub table Form | from: PixelSize | to: PixelSize | roundings: Size | moves: Size | repeats: Size {
  widen_3_2    | 2               | 4             | 0               | 3           | 2
  widen_4_1    | 2               | 4             | 0               | 4           | 1
  widen_4_4    | 2               | 4             | 0               | 4           | 4
  narrow_4     | 4               | 2             | 1               | 4           | 0
  narrow_3     | 4               | 2             | 2               | 3           | 0
  mixed_4_0    | 4               | 4             | 1               | 4           | 0
  mixed_4_2    | 4               | 4             | 1               | 4           | 2
}

const most_roundings = 2
const most_groups = 4
const idle_group = Group { distance: 0, mask: 0 }

// A program's steps, padded with ones that do nothing.
pub data Unrolled {
  form: Form,
  roundings: [Rounding; most_roundings],
  fill: u64,
  // Each of these rotates left, so that one form serves for groups that go either way.
  moves: [Group; most_groups],
  repeats: [Group; most_groups],
}

pub data Kernel { program: Program, unrolled: Unrolled? }

pub fn Kernel.new(take program: Program) -> Kernel {
  unrolled = unroll(program)
  Kernel { program, unrolled }
}

fn unroll(program: Program) -> Unrolled? {
  moves = rotations(program)
  form = try Form.all.first_where(
    form => form.from == program.source_size
      and form.to == program.target_size
      and form.roundings >= program.roundings.size
      and form.moves >= moves.size
      and form.repeats >= program.repeats.size
  )

  var unrolled = Unrolled {
    form,
    roundings: [Rounding.new(2, 1, 0); most_roundings],
    fill: program.fill,
    moves: [idle_group; most_groups],
    repeats: [idle_group; most_groups],
  }

  unrolled.roundings[..program.roundings.size].copy_from(program.roundings)
  unrolled.moves[..moves.size].copy_from(moves)
  unrolled.repeats[..program.repeats.size].copy_from(program.repeats)
  unrolled
}

// A group's mask has none of the bits that a rotation brings around, so it does as well as a shift.
fn rotations(program: Program) -> List<Group> {
  var moves = copy program.lefts
  for group in program.rights { moves.push(Group { ..group, distance: 64 - group.distance }) }
  if program.stay != 0 { moves.push(Group { distance: 0, mask: program.stay }) }
  moves
}
