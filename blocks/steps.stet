// Runs a program's steps on every word of a block, either unrolled or in a loop.

must not panic

part proofs/steps

import ../bits { byte_of }
import ../kernel { Form, Shuffle, Unrolled, shuffle_size }
import ../program {
  Fork, Group, Program, after_forks, after_lefts, after_repeats, after_rights, after_roundings,
}
import ../proofs/shifts
import ../proofs/words as word_facts
import ./block { Block, Vector, each_word, every_word, has_words, lanes, most_vectors, vector_size }
import ./sums { run_weighing }

// Does what `Program.run` does, to every word of a block's first vector.
pub inline fn run_unrolled(steps: Unrolled, form: Form, block: Block) -> Block {
  claim if form == steps.form and (form.way != :shuffle or steps.shuffle.is_wordwise()) {
    every k in 0..lanes { result[0][k] == steps.output(block[0][k]) }
  }

  var words = block[0]
  for i in 0..form.roundings {
    invariant every k in 0..lanes { words[k] == after_roundings(steps.roundings, i, block[0][k]) }

    for k in 0..lanes { words[k] = steps.roundings[i].apply(words[k]) }
  }

  var out: Vector = [steps.fill; lanes]
  if form.way == :shuffle {
    shuffle_bytes(steps.shuffle, edit words)
    for k in 0..lanes { out[k] |= words[k] & steps.shuffle.mask }
  }

  spec start = out
  for i in 0..form.moves {
    invariant every k in 0..lanes {
      out[k] == form.way.after_moves(steps.moves, i, words[k], start[k])
    }

    for k in 0..lanes { out[k] |= form.way.move(words[k], steps.moves[i], i == 0) }
  }

  spec moved = out
  for i in 0..form.repeats {
    invariant every k in 0..lanes { out[k] == after_repeats(steps.repeats, i, moved[k]) }

    for k in 0..lanes { out[k] |= steps.repeats[i].right(out[k]) }
  }

  [out, block[1], block[2], block[3]]
}

inline fn shuffle_bytes(shuffle: Shuffle, edit words: Vector) {
  claim if shuffle.is_wordwise() {
    every k in 0..lanes { words[k] == shuffle.apply((old words)[k]) }
  }

  var before = [u8(0); vector_size], after = [u8(0); vector_size]
  for k in 0..lanes { before.store_le64(8 * k, words[k]) }

  for i in 0..vector_size {
    // The mask changes no position, but the compiler needs it to pick AVX2's one-step shuffle.
    position = shuffle.sources[i % shuffle_size] & (shuffle_size - 1)
    after[i] = before[i / shuffle_size * shuffle_size + Int(position)]
  }

  for k in 0..lanes { words[k] = after.load_le64(8 * k) }
  proof {
    if shuffle.is_wordwise() { words_are_shuffled(shuffle, old words, before, after) }
  }
}

// The loop over a program's steps comes in several kinds, since just looking for gray's steps would
// slow the programs that have none.
pub type Loop = plain | forked | weighed

// Whether this kind has all of the program's steps.
pub spec fn Loop.can_run(self, program: Program) -> Bool {
  (self == :weighed) == (program.weighing is not none)
    and (self != :plain or program.forks.is_empty())
}

pub fn Loop.of(program: Program) -> Loop {
  if program.weighing is not none {
    :weighed
  } else if program.forks.is_empty() {
    :plain
  } else {
    :forked
  }
}

// Does what `Program.run` does, to every word of a block.
pub inline fn run_program(program: Program, kind: Loop, block: Block) -> Block {
  claim if program.is_regular() and kind.can_run(program) {
    every_word((v, k) => result[v][k] == program.output(block[v][k]))
  }

  var out = run_looped(program, kind, block)
  if kind == :weighed and program.weighing is some(step) {
    grays = run_weighing(step, block)
    each_word(edit out, (v, k, word) => word | grays[v][k])
  }

  out
}

// Runs all but the weighing. Each step is read once for the whole block.
inline fn run_looped(program: Program, kind: Loop, block: Block) -> Block {
  claim if program.is_regular() and kind.can_run(program) {
    every_word((v, k) => result[v][k] == program.without_gray(block[v][k]))
  }

  var words = block
  for i, rounding in program.roundings {
    invariant every_word(
      (v, k) => words[v][k] == after_roundings(program.roundings, i, block[v][k])
    )

    each_word(edit words, (_, _, word) => rounding.apply(word))
  }

  var out: Block = [[0; lanes]; most_vectors]
  each_word(edit out, (v, k, _) => program.fill | (words[v][k] & program.stay))
  spec stayed = out
  for i, group in program.lefts {
    invariant every_word(
      (v, k) => out[v][k] == after_lefts(program.lefts, i, words[v][k], stayed[v][k])
    )

    each_word(edit out, (v, k, word) => word | group.left(words[v][k]))
  }

  spec with_lefts = out
  for i, group in program.rights {
    invariant every_word(
      (v, k) => out[v][k] == after_rights(program.rights, i, words[v][k], with_lefts[v][k])
    )

    each_word(edit out, (v, k, word) => word | group.right(words[v][k]))
  }

  spec with_rights = out
  if kind != :plain {
    for i, fork in program.forks {
      invariant every_word(
        (v, k) => out[v][k] == after_forks(program.forks, i, words[v][k], with_rights[v][k])
      )

      run_fork(fork, words, edit out)
    }
  }

  spec moved = out
  for i, group in program.repeats {
    invariant every_word((v, k) => out[v][k] == after_repeats(program.repeats, i, moved[v][k]))

    each_word(edit out, (_, _, word) => word | group.right(word))
  }

  proof fill_goes_first(program, block)
  out
}

// AVX2 takes four instructions to rotate. A shift does as well if the mask has only the bits that
// go left, or only those that come around.
inline fn run_fork(fork: Fork, words: Block, edit out: Block) {
  claim every_word((v, k) => out[v][k] == (old out)[v][k] | fork.move(words[v][k]))

  (rounding, group) = (fork.rounding, fork.group)
  proof rotation_is_shift(group)
  if group.mask.trailing_zeros() >= group.distance {
    each_word(edit out, (v, k, word) => word | group.left(rounding.apply(words[v][k])))
  } else if group.mask >> group.distance == 0 {
    back = Group { ..group, distance: 64 - group.distance }
    each_word(edit out, (v, k, word) => word | back.right(rounding.apply(words[v][k])))
  } else {
    each_word(edit out, (v, k, word) => word | fork.move(words[v][k]))
  }
}
