// What any list of shift groups does to each bit.

import ../bits { Distance }
import ../program { Fork, Group, Program, after_forks, after_lefts, after_repeats, after_rights }
import ./words

pub proof fn bit_after_lefts(groups: [Group], count: Int, word: u64, out: u64, k: Distance) {
  require 0 <= count <= groups.size
  claim has_bit(after_lefts(groups, count, word, out), k)
    == (has_bit(out, k) or any i in 0..count {
      has_bit(groups[i].mask, k) and has_bit(word, k - groups[i].distance)
    })

  if count > 0 {
    group = groups[count - 1]
    bit_after_lefts(groups, count - 1, word, out, k)
    words.bits_of_union(after_lefts(groups, count - 1, word, out), group.left(word))
  }
}

pub proof fn bit_after_rights(groups: [Group], count: Int, word: u64, out: u64, k: Distance) {
  require 0 <= count <= groups.size
  claim has_bit(after_rights(groups, count, word, out), k)
    == (has_bit(out, k) or any i in 0..count {
      has_bit(groups[i].mask, k) and has_bit(word, k + groups[i].distance)
    })

  if count > 0 {
    group = groups[count - 1]
    bit_after_rights(groups, count - 1, word, out, k)
    words.bits_of_union(after_rights(groups, count - 1, word, out), group.right(word))
  }
}

pub proof fn bit_after_forks(forks: [Fork], count: Int, word: u64, out: u64, k: Distance) {
  require 0 <= count <= forks.size
  claim has_bit(after_forks(forks, count, word, out), k)
    == (has_bit(out, k) or any i in 0..count {
      has_bit(forks[i].group.mask, k) and has_bit(forks[i].move(word), k)
    })

  if count > 0 { bit_after_forks(forks, count - 1, word, out, k) }
}

pub proof fn bit_after_repeat(groups: [Group], count: Int, out: u64, k: Distance) {
  spec before = after_repeats(groups, count - 1, out)
  spec group = groups[count - 1]

  require 0 < count <= groups.size

  claim has_bit(after_repeats(groups, count, out), k)
    == (has_bit(before, k) or has_bit(group.mask, k) and has_bit(before, k + group.distance))
}

pub proof fn bit_after_moves(program: Program, word: u64, k: Distance) {
  claim has_bit(program.after_moves(word), k)
    == (has_bit(program.stay, k) and has_bit(word, k)
      or (any group in program.lefts {
        has_bit(group.mask, k) and has_bit(word, k - group.distance)
      })
      or (any group in program.rights {
        has_bit(group.mask, k) and has_bit(word, k + group.distance)
      }))

  stayed = word & program.stay
  bit_after_lefts(program.lefts, program.lefts.size, word, stayed, k)
  with_lefts = after_lefts(program.lefts, program.lefts.size, word, stayed)
  bit_after_rights(program.rights, program.rights.size, word, with_lefts, k)
}

// The fill can be added before the repeats, if none of them reads it.
pub proof fn fill_can_go_first(groups: [Group], count: Int, fill: u64, out: u64) {
  require 0 <= count <= groups.size, every group in groups { group.skips(fill) }
  claim after_repeats(groups, count, fill | out) == fill | after_repeats(groups, count, out)

  if count == 0 { return }
  fill_can_go_first(groups, count - 1, fill, out)
  (first, last) = (after_repeats(groups, count, fill | out), after_repeats(groups, count, out))
  prove every k in 0..64 { has_bit(first, k) == has_bit(fill | last, k) }
}

// A rotation does as well as a shift by `distance`, for a bit that comes from inside the word.
pub proof fn bit_of_left_rotation(group: Group, word: u64, distance: Int, k: Distance) {
  require group.distance == distance.floor_mod(64), 0 <= k - distance < 64
  claim has_bit(group.rotate_left(word), k)
    == (has_bit(group.mask, k) and has_bit(word, k - distance))

  words.bit_of_rotation(word, group.distance, k)
  words.bit_of_masked(word.rotate_left(group.distance), group.mask, k)
}
