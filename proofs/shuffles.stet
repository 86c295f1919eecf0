// Why one word of numbered bytes shows what groups of whole bytes do to every word.

part of kernel

pub spec fn Shuffle.apply(self, word: u64) -> u64 {
  opaque

  claim every i in 0..8 { byte_of(result, i) == byte_of(word, @sources[i]) }

  first_bytes(self, word, 8)
}

spec fn first_bytes(shuffle: Shuffle, word: u64, count: Int) -> u64 {
  require 0 <= count <= 8
  claim every i in 0..count { byte_of(result, i) == byte_of(word, shuffle.sources[i]) }

  if count == 0 { return 0 }
  words.with_byte(
    first_bytes(shuffle, word, count - 1),
    count - 1,
    byte_of(word, shuffle.sources[count - 1]),
  )
}

spec fn Shuffle.does_groups_of(self, program: Program) -> Bool {
  @is_wordwise() and every word: u64 { @apply(word) & @mask == program.after_groups(word) }
}

spec fn is_bytewise(group: Group) -> Bool {
  group.distance % 8 == 0 and every i in 0..8 { byte_of(group.mask, i) is 0 | 0xff }
}

spec fn has_only_bytes(program: Program) -> Bool {
  program.is_plain()
    and (every group in program.lefts { is_bytewise(group) })
    and (every group in program.rights { is_bytewise(group) })
    and (every group in program.repeats { is_bytewise(group) })
    and is_bytewise(Group { distance: 0, mask: program.stay })
}

// Bit k of each byte, moved to the bottom of that byte.
spec fn plane(word: u64, k: Int) -> u64 {
  opaque

  require 0 <= k < 8

  (word >> k) & 0x0101_0101_0101_0101
}

proof fn bit_of_plane(word: u64, k: Int, at: Int) {
  require 0 <= k < 8, -64 <= at < 128
  claim has_bit(plane(word, k), at) == (at >= 0 and at % 8 == 0 and has_bit(word, at + k)) by bits
}

proof fn mask_has_whole_byte(group: Group, i: Int, k: Int) {
  require is_bytewise(group), 0 <= i < 8, 0 <= k < 8
  claim has_bit(group.mask, 8 * i + k) == has_bit(group.mask, 8 * i)

  words.bit_of_byte(group.mask, i, k)
}

proof fn moves_keep_planes(program: Program, word: u64, i: Int, k: Int) {
  require has_only_bytes(program), 0 <= i < 8, 0 <= k < 8
  claim has_bit(program.after_moves(word), 8 * i + k)
    == has_bit(program.after_moves(plane(word, k)), 8 * i)

  (flat, at) = (plane(word, k), 8 * i)
  prove every group in program.lefts {
    has_bit(group.mask, at + k) == has_bit(group.mask, at)
      and has_bit(word, at + k - group.distance) == has_bit(flat, at - group.distance)
  } by {
    mask_has_whole_byte(group, i, k)
  }

  prove every group in program.rights {
    has_bit(group.mask, at + k) == has_bit(group.mask, at)
      and has_bit(word, at + k + group.distance) == has_bit(flat, at + group.distance)
  } by {
    mask_has_whole_byte(group, i, k)
  }

  mask_has_whole_byte(Group { distance: 0, mask: program.stay }, i, k)
  bit_of_plane(word, k, at)
  shifts.bit_after_moves(program, word, at + k)
}

proof fn repeats_keep_planes(program: Program, count: Int, word: u64, i: Int, k: Int) {
  spec moved = program.after_moves(word)
  spec flat = program.after_moves(plane(word, k))

  require has_only_bytes(program), 0 <= count <= program.repeats.size, 0 <= i, 0 <= k < 8
  decreases count

  claim has_bit(after_repeats(program.repeats, count, moved), 8 * i + k)
    == has_bit(after_repeats(program.repeats, count, flat), 8 * i)

  if i >= 8 { return }
  if count == 0 {
    moves_keep_planes(program, word, i, k)
    return
  }

  group = program.repeats[count - 1]
  repeats_keep_planes(program, count - 1, word, i, k)
  repeats_keep_planes(program, count - 1, word, i + group.distance / 8, k)
  mask_has_whole_byte(group, i, k)
  shifts.bit_after_repeat(program.repeats, count, moved, 8 * i + k)
  shifts.bit_after_repeat(program.repeats, count, flat, 8 * i)
}

// The byte that byte i is a copy of, or -1 if the groups don't fill it.
spec fn source_of_byte(program: Program, i: Int) -> Int {
  origin = range_list(0, 64).find_where(bit => program.copies(bit, 8 * i)) else return -1
  if origin % 8 == 0 { origin / 8 } else { -1 }
}

proof fn byte_is_copied(program: Program, word: u64, i: Int) {
  spec got = byte_of(program.after_groups(word), i)
  spec source = source_of_byte(program, i)

  require has_only_bytes(program), program.has_single_origins(), 0 <= i < 8

  claim got == byte_of(word, source)

  origin = range_list(0, 64).find_where(bit => program.copies(bit, 8 * i)) else -1
  prove program.copies(origin, 8 * i) by {
    prove every bit in 0..64 {
      if program.copies(bit, 8 * i) { origin >= 0 }
    }
  }

  prove every k in 0..8 { has_bit(got, k) == has_bit(byte_of(word, source), k) } by {
    unfold program.copies(origin, 8 * i)
    repeats_keep_planes(program, program.repeats.size, word, i, k)
    bit_of_plane(word, k, origin)
  }

  words.same_byte_bits(got, byte_of(word, source))
}

proof fn bytes_of_probes(i: Int) {
  require -1 <= i < 8
  claim byte_of(numbered_bytes, i) == max(i, 0) by bits
  claim byte_of(u64.max_value(), i) == if i < 0 { 0 } else { 0xff } by bits
}

proof fn numbers_land(program: Program) {
  require has_only_bytes(program), program.has_single_origins()
  claim every i in 0..8 { byte_of(program.after_groups(numbered_bytes), i) < 8 } by {
    byte_is_copied(program, numbered_bytes, i)
    bytes_of_probes(source_of_byte(program, i))
  }
}

proof fn byte_of_masked(word: u64, mask: u64, i: Int) {
  require 0 <= i < 8
  claim if byte_of(mask, i) == 0 { byte_of(word & mask, i) == 0 } by bits
  claim if byte_of(mask, i) == 0xff { byte_of(word & mask, i) == byte_of(word, i) } by bits
}

proof fn shuffle_does_groups(shuffle: Shuffle, program: Program) {
  require has_only_bytes(program), program.has_single_origins()
  require shuffle.mask == program.after_groups(u64.max_value())
  require every i in 0..8 {
    shuffle.sources[i] == byte_of(program.after_groups(numbered_bytes), i)
  }

  claim every word: u64 {
    shuffle.apply(word) & shuffle.mask == program.after_groups(word)
  } by {
    shuffled = shuffle.apply(word) & shuffle.mask
    prove every i in 0..8 {
      byte_of(shuffled, i) == byte_of(program.after_groups(word), i)
    } by {
      byte_is_copied(program, word, i)
      byte_is_copied(program, numbered_bytes, i)
      byte_is_copied(program, u64.max_value(), i)
      bytes_of_probes(source_of_byte(program, i))
      byte_of_masked(shuffle.apply(word), shuffle.mask, i)
    }

    words.same_bytes(shuffled, program.after_groups(word))
  }
}
