// Why a program that's fitted to a form still gives the same words.

part of kernel

spec fn pads_roundings(padded: [Rounding], steps: [Rounding]) -> Bool {
  every i, step in padded {
    if i < steps.size { identical(step, steps[i]) } else { step.channels.starts == 0 }
  }
}

spec fn pads_groups(padded: [Group], groups: [Group]) -> Bool {
  every i, group in padded {
    if i < groups.size { group == groups[i] } else { group.mask == 0 }
  }
}

proof fn idle_roundings(padded: [Rounding], count: Int, steps: [Rounding], word: u64) {
  require 0 <= count <= padded.size, pads_roundings(padded, steps)
  claim after_roundings(padded, count, word) == after_roundings(steps, min(count, steps.size), word)

  if count == 0 { return }
  idle_roundings(padded, count - 1, steps, word)
  if count > steps.size {
    before = after_roundings(padded, count - 1, word)
    rounding.leaves_other_bits(padded[count - 1], before)
    words.same_bits(padded[count - 1].apply(before), before)
  }
}

proof fn idle_repeats(padded: [Group], count: Int, groups: [Group], out: u64) {
  require 0 <= count <= padded.size, pads_groups(padded, groups)
  claim after_repeats(padded, count, out) == after_repeats(groups, min(count, groups.size), out)

  if count > 0 { idle_repeats(padded, count - 1, groups, out) }
}

// Whether a move sets bit k.
spec fn Way.sets(self, group: Group, rotates: Bool, word: u64, k: Int) -> Bool {
  origin = if self == :left { k - group.distance } else { k + group.distance }
  has_bit(group.mask, k)
    and (has_bit(word, origin)
      or rotates and (has_bit(word, origin + 64) or has_bit(word, origin - 64)))
}

proof fn bit_of_move(way: Way, group: Group, rotates: Bool, word: u64, k: Distance) {
  claim has_bit(way.move(word, group, rotates), k) == way.sets(group, rotates, word, k)

  words.bit_of_rotation(word, group.distance, k)
  words.bit_of_masked(word.rotate_left(group.distance), group.mask, k)
  words.bit_of_masked(word.rotate_right(group.distance), group.mask, k)
  words.bit_of_left_shift(word, group.distance, group.mask, k)
  words.bit_of_right_shift(word, group.distance, group.mask, k)
}

proof fn bit_after_moves(way: Way, groups: [Group], count: Int, word: u64, out: u64, k: Distance) {
  require 0 <= count <= groups.size
  claim has_bit(way.after_moves(groups, count, word, out), k)
    == (has_bit(out, k) or any i in 0..count { way.sets(groups[i], i == 0, word, k) })

  if count == 0 { return }
  bit_after_moves(way, groups, count - 1, word, out, k)
  bit_of_move(way, groups[count - 1], count == 1, word, k)
  words.bits_of_union(
    way.after_moves(groups, count - 1, word, out),
    way.move(word, groups[count - 1], count == 1),
  )
}

spec fn Way.does_moves_of(self, program: Program, moves: [Group]) -> Bool {
  every word: u64 {
    every k in 0..64 {
      has_bit(program.after_moves(word), k)
        == any i, group in moves { @sets(group, i == 0, word, k) }
    }
  }
}

spec fn Way.along(self, program: Program) -> [Group] {
  if self == :left { program.lefts } else { program.rights }
}

spec fn Way.against(self, program: Program) -> [Group] {
  if self == :left { program.rights } else { program.lefts }
}

// Whether these are the moves as `moves_for` lists them.
spec fn Way.orders(self, program: Program, moves: [Group]) -> Bool {
  (along, against) = (@along(program), @against(program))
  against.size <= 1
    and moves.size == against.size + along.size + Int(program.stay != 0)
    and (against.size == 0
      or moves[0].mask == against[0].mask and moves[0].distance == 64 - against[0].distance)
    and (every i, group in along { moves[against.size + i] == group })
    and (program.stay == 0 or moves[moves.size - 1] == Group { distance: 0, mask: program.stay })
}

proof fn order_does_moves(program: Program, way: Way, moves: [Group]) {
  require program.stays_in_word(), way.orders(program, moves)
  claim every word: u64 {
    every k in 0..64 {
      has_bit(program.after_moves(word), k)
        == any i, group in moves { way.sets(group, i == 0, word, k) }
    }
  } by {
    if has_bit(program.after_moves(word), k) { no_move_is_lost(program, way, moves, word, k) }
  }
}

proof fn no_move_is_lost(program: Program, way: Way, moves: [Group], word: u64, k: Distance) {
  require way.orders(program, moves), has_bit(program.after_moves(word), k)
  claim any i, group in moves { way.sets(group, i == 0, word, k) }

  shifts.bit_after_moves(program, word, k)
}

spec fn Unrolled.starts_as(self, program: Program) -> Bool {
  program.is_plain()
    and @fill == program.fill
    and program.roundings.size <= @form.roundings
    and pads_roundings(@roundings, program.roundings)
}

proof fn shuffling_form_runs(steps: Unrolled, program: Program) {
  require steps.starts_as(program),
    steps.form.way == :shuffle,
    steps.shuffle.does_groups_of(program)
  claim every source: u64 { steps.output(source) == program.output(source) } by {
    idle_roundings(steps.roundings, steps.form.roundings, program.roundings, source)
  }
}

proof fn shifting_form_runs(steps: Unrolled, program: Program, moves: [Group]) {
  spec form = steps.form

  require steps.starts_as(program), form.way != :shuffle, form.way.does_moves_of(program, moves)
  require every group in program.repeats { group.skips(program.fill) }
  require moves.size <= form.moves, pads_groups(steps.moves, moves)
  require program.repeats.size <= form.repeats, pads_groups(steps.repeats, program.repeats)

  claim every source: u64 { steps.output(source) == program.output(source) } by {
    idle_roundings(steps.roundings, form.roundings, program.roundings, source)
    word = after_roundings(program.roundings, program.roundings.size, source)
    padded_moves_run(form.way, steps.moves, form.moves, moves, program, word)
    moved = program.after_moves(word)
    idle_repeats(steps.repeats, form.repeats, program.repeats, program.fill | moved)
    shifts.fill_can_go_first(program.repeats, program.repeats.size, program.fill, moved)
  }
}

proof fn padded_moves_run(
  way: Way,
  padded: [Group],
  count: Int,
  moves: [Group],
  program: Program,
  word: u64,
) {
  spec moved = way.after_moves(padded, count, word, program.fill)
  spec wanted = program.fill | program.after_moves(word)

  require moves.size <= count <= padded.size,
    pads_groups(padded, moves),
    way.does_moves_of(program, moves)

  claim moved == wanted

  prove every i, group in moves { padded[i] == group }
  prove every k in 0..64 { has_bit(moved, k) == has_bit(wanted, k) } by {
    bit_after_moves(way, padded, count, word, program.fill, k)
  }
}
