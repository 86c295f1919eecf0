// Why the vector code's steps give each word what the program does.

part of steps

proof fn bytes_of_load(bytes: [u8; vector_size], k: Int) {
  require 0 <= k < lanes
  claim every i in 0..8 { byte_of(bytes.load_le64(8 * k), i) == bytes[8 * k + i] }
}

proof fn words_are_shuffled(
  shuffle: Shuffle,
  words: Vector,
  before: [u8; vector_size],
  after: [u8; vector_size],
) {
  require shuffle.is_wordwise(), has_words(before, words, lanes)
  require every i in 0..vector_size {
    after[i] == before[i / shuffle_size * shuffle_size + shuffle.sources[i % shuffle_size]]
  }

  claim every k in 0..lanes { after.load_le64(8 * k) == shuffle.apply(words[k]) } by {
    bytes_of_load(after, k)
    prove every i in 0..8 { after[8 * k + i] == before[8 * k + shuffle.sources[i]] }
    word_facts.same_bytes(after.load_le64(8 * k), shuffle.apply(words[k]))
  }
}

// The vector code starts with the fill, which a program adds last.
spec fn output_from_fill(program: Program, source: u64) -> u64 {
  (lefts, rights, repeats) = (program.lefts, program.rights, program.repeats)
  word = after_roundings(program.roundings, program.roundings.size, source)
  with_lefts = after_lefts(lefts, lefts.size, word, program.fill | (word & program.stay))
  with_rights = after_rights(rights, rights.size, word, with_lefts)
  after_repeats(
    repeats,
    repeats.size,
    after_forks(program.forks, program.forks.size, word, with_rights),
  )
}

proof fn fill_goes_first(program: Program, block: Block) {
  claim every v in 0..most_vectors {
    every k in 0..lanes {
      if program.is_regular() {
        output_from_fill(program, block[v][k]) == program.without_gray(block[v][k])
      }
    }
  } by {
    (lefts, rights, repeats, fill) = (program.lefts, program.rights, program.repeats, program.fill)
    word = after_roundings(program.roundings, program.roundings.size, block[v][k])
    stayed = word & program.stay
    lefts_keep_fill(lefts, lefts.size, word, fill, stayed)
    rights_keep_fill(rights, rights.size, word, fill, after_lefts(lefts, lefts.size, word, stayed))
    forks_keep_fill(program.forks, program.forks.size, word, fill, program.after_moves(word))
    shifts.fill_can_go_first(repeats, repeats.size, fill, program.before_repeats(word))
  }
}

proof fn lefts_keep_fill(groups: [Group], count: Int, word: u64, fill: u64, out: u64) {
  require 0 <= count <= groups.size
  claim after_lefts(groups, count, word, fill | out) == fill | after_lefts(groups, count, word, out)

  if count == 0 { return }
  lefts_keep_fill(groups, count - 1, word, fill, out)
  union_regroups(fill, after_lefts(groups, count - 1, word, out), groups[count - 1].left(word))
}

proof fn rights_keep_fill(groups: [Group], count: Int, word: u64, fill: u64, out: u64) {
  require 0 <= count <= groups.size
  claim after_rights(groups, count, word, fill | out)
    == fill | after_rights(groups, count, word, out)

  if count == 0 { return }
  rights_keep_fill(groups, count - 1, word, fill, out)
  union_regroups(fill, after_rights(groups, count - 1, word, out), groups[count - 1].right(word))
}

proof fn forks_keep_fill(forks: [Fork], count: Int, word: u64, fill: u64, out: u64) {
  require 0 <= count <= forks.size
  claim after_forks(forks, count, word, fill | out) == fill | after_forks(forks, count, word, out)

  if count == 0 { return }
  forks_keep_fill(forks, count - 1, word, fill, out)
  union_regroups(fill, after_forks(forks, count - 1, word, out), forks[count - 1].move(word))
}

proof fn rotation_is_shift(group: Group) {
  claim every word: u64 {
    if group.mask.trailing_zeros() >= group.distance { group.rotate_left(word) == group.left(word) }
  } by {
    word_facts.same_bits(group.rotate_left(word), group.left(word))
  }

  claim every word: u64 {
    if group.distance > 0 and group.mask >> group.distance == 0 {
      group.rotate_left(word) == (word >> (64 - group.distance)) & group.mask
    }
  } by {
    word_facts.same_bits(group.rotate_left(word), (word >> (64 - group.distance)) & group.mask)
  }
}

proof fn union_regroups(a: u64, b: u64, c: u64) { claim (a | b) | c == a | (b | c) by bits }
