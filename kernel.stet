// Fits a program to one of a few forms, for which the vector code is unrolled.
//
// Looping over a program's steps takes about as many instructions as the steps do. A form fixes the
// pixels' sizes and the number of each kind of step, so that its code has no such loops and keeps
// every mask in a register. The masks and distances still come from the program.

must not panic

part proofs/forms, proofs/shuffles

import ./bits { Distance, byte_of }
import ./layout { PixelSize }
import ./program { Group, Program, after_repeats, after_roundings }
import ./proofs/shifts
import ./proofs/words
import ./rounding { Rounding }

// How a form moves its groups. A shuffle runs them all at once, if they move whole bytes. Otherwise
// they're shifted one way, apart from the first, which is rotated so that it can go either way.
// Rotating them all would be slow with AVX2, which has no instruction for it.
pub type Way = shuffle | left | right

pub inline fn Way.move(self, word: u64, group: Group, rotates: Bool) -> u64 {
  if self == :left {
    if rotates { group.rotate_left(word) } else { group.left(word) }
  } else {
    if rotates { group.rotate_right(word) } else { group.right(word) }
  }
}

// The forms cover most conversions between 32-bit pixels and others, in the common orders of
// channels. A program takes the first that has room for it, so the cheaper ones come first.
pub table Form | from: PixelSize | to: PixelSize | roundings: Size | way: Way | moves: Size
    | repeats: Size {
  bytes_3_4 | 3 | 4 | 0 | :shuffle | 0 | 0
  bytes_4_3 | 4 | 3 | 0 | :shuffle | 0 | 0
  bytes_4_4 | 4 | 4 | 0 | :shuffle | 0 | 0
  bytes_4_8 | 4 | 8 | 0 | :shuffle | 0 | 0
  bytes_8_4 | 8 | 4 | 1 | :shuffle | 0 | 0
  widen_3_2 | 2 | 4 | 0 | :left    | 3 | 2
  widen_4_1 | 2 | 4 | 0 | :left    | 4 | 1
  widen_4_4 | 2 | 4 | 0 | :left    | 4 | 4
  narrow_4  | 4 | 2 | 1 | :right   | 4 | 0
  narrow_3  | 4 | 2 | 2 | :right   | 3 | 0
  mixed_4_0 | 4 | 4 | 1 | :right   | 4 | 0
  mixed_4_1 | 4 | 4 | 1 | :left    | 4 | 1
  mixed_4_2 | 4 | 4 | 1 | :right   | 4 | 2
}

const most_roundings = 2
const most_groups = 4
const idle_group = Group { distance: 0, mask: 0 }

// A processor shuffles bytes within each 16 of them.
pub const shuffle_size = 16
const numbered_bytes: u64 = 0x0706_0504_0302_0100
pub type Position = u8 where it < shuffle_size

// Where each byte comes from, and the mask of those that get anything.
pub data Shuffle { sources: [Position; shuffle_size] = [0; shuffle_size], mask: u64 = 0 }

// A program's steps, padded with ones that do nothing.
pub data Unrolled {
  form: Form,
  roundings: [Rounding; most_roundings],
  fill: u64,
  shuffle: Shuffle = Shuffle {},
  moves: [Group; most_groups] = [idle_group; most_groups],
  repeats: [Group; most_groups] = [idle_group; most_groups],
}

// What the vector code makes of each word.
pub spec fn Unrolled.output(self, source: u64) -> u64 {
  opaque

  word = after_roundings(@roundings, @form.roundings, source)
  start = if @form.way == :shuffle { @fill | (@shuffle.apply(word) & @shuffle.mask) } else { @fill }
  after_repeats(@repeats, @form.repeats, @form.way.after_moves(@moves, @form.moves, word, start))
}

pub spec fn Way.after_moves(self, groups: [Group], count: Int, word: u64, out: u64) -> u64 {
  require 0 <= count <= groups.size

  if count == 0 { return out }
  @after_moves(groups, count - 1, word, out) | @move(word, groups[count - 1], count == 1)
}

// Whether both words of the 16 bytes are shuffled alike, and each within itself.
pub spec fn Shuffle.is_wordwise(self) -> Bool {
  every i in 0..8 { @sources[i] < 8 and @sources[8 + i] == 8 + @sources[i] }
}

pub spec fn Unrolled.runs(self, program: Program) -> Bool {
  @form.from == program.source_size
    and @form.to == program.target_size
    and program.is_plain()
    and (@form.way != :shuffle or @shuffle.is_wordwise())
    and every word: u64 { @output(word) == program.output(word) }
}

pub type Kernel { pub readonly program: Program, pub readonly unrolled: Unrolled? }
  claim @program.is_regular()
  claim if @unrolled is some(steps) { steps.runs(@program) }

pub fn Kernel.new(take program: Program) -> Kernel {
  proved require program.is_regular()
  claim identical(result.program, program)

  unrolled = unroll(program)
  Kernel { program, unrolled }
}

fn unroll(program: Program) -> Unrolled? {
  proved require program.is_regular()
  claim if result is some(steps) { steps.runs(program) }

  if not program.is_plain() { return none }
  for form in Form.all {
    if form.fit(program) is some(unrolled) { return unrolled }
  }

  none
}

// Returns none if the form has no room for the program.
fn Form.fit(self, program: Program) -> Unrolled? {
  proved require program.is_regular(), program.is_plain()
  claim if result is some(steps) { steps.runs(program) }

  if @from != program.source_size or @to != program.target_size { return none }
  if @roundings < program.roundings.size { return none }

  var unrolled = Unrolled {
    form: self,
    fill: program.fill,
    roundings: padded_roundings(program.roundings),
  }

  if @way == :shuffle {
    unrolled.shuffle = try Shuffle.of(program)
    proof shuffling_form_runs(unrolled, program)
  } else {
    moves = try moves_for(program, @way)
    if @moves < moves.size or @repeats < program.repeats.size { return none }
    unrolled.moves = padded_groups(moves)
    unrolled.repeats = padded_groups(program.repeats)
    proof shifting_form_runs(unrolled, program, moves)
  }

  unrolled
}

fn padded_roundings(steps: [Rounding]) -> [Rounding; most_roundings] {
  require steps.size <= most_roundings
  claim pads_roundings(result, steps)

  var padded = [Rounding.new(2, 1, 0); most_roundings]
  padded[..steps.size].copy_from(steps)
  padded
}

fn padded_groups(groups: [Group]) -> [Group; most_groups] {
  require groups.size <= most_groups
  claim pads_groups(result, groups)

  var padded = [idle_group; most_groups]
  padded[..groups.size].copy_from(groups)
  padded
}

fn moves_whole_bytes(group: Group) -> Bool {
  claim if result { is_bytewise(group) }

  group.distance % 8 == 0 and group.mask.le_bytes().all(byte => byte is 0 | 0xff)
}

// Sends a word of numbered bytes through the groups, to see where each one lands.
fn Shuffle.of(program: Program) -> Shuffle? {
  proved require program.has_single_origins(), program.is_plain()
  claim if result is some(found) { found.does_groups_of(program) }

  if not program.lefts.all(moves_whole_bytes)
      or not program.rights.all(moves_whole_bytes)
      or not program.repeats.all(moves_whole_bytes)
      or not moves_whole_bytes(Group { distance: 0, mask: program.stay }) {
    return none
  }

  proof numbers_land(program)
  landed = program.move(numbered_bytes).le_bytes()
  proof words.bytes_of_word(program.after_groups(numbered_bytes))
  var sources: [Position; shuffle_size] = [0; shuffle_size]
  for i in 0..8 {
    sources[i] = landed[i]
    sources[8 + i] = 8 + landed[i]
  }

  shuffle = Shuffle { sources, mask: program.move(u64.max_value()) }
  proof shuffle_does_groups(shuffle, program)
  shuffle
}

// Returns the groups in the order that the form runs them, or none if no form has room for them. A
// group's mask has none of the bits that a rotation brings around, so it does as well as a shift.
fn moves_for(program: Program, way: Way) -> List<Group>? {
  proved require program.stays_in_word()
  claim if result is some(found) { way.does_moves_of(program, found) }

  along = if way == :left { program.lefts } else { program.rights }
  against = if way == :left { program.rights } else { program.lefts }
  if against.size > 1 or along.size > most_groups { return none }

  var moves = against.map(group => Group { ..group, distance: 64 - group.distance })
  moves.extend(along)
  if program.stay != 0 { moves.push(Group { distance: 0, mask: program.stay }) }
  proof order_does_moves(program, way, moves)
  moves
}
