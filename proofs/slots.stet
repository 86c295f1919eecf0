// Why multiplying copies a mask to every slot of a word.

part of program

pub spec fn fits_slot(mask: u64, slot: Slot) -> Bool {
  every k in 8 * slot..64 { not has_bit(mask, k) }
}

pub spec fn is_in_every_slot(word: u64, mask: u64, slot: Slot) -> Bool {
  every k in 0..64 { has_bit(word, k) == has_bit(mask, in_slot(k, slot)) }
}

spec fn slot_starts(slot: Slot) -> u64 {
  match slot {
    1 => 0x0101_0101_0101_0101
    2 => 0x0001_0001_0001_0001
    4 => 0x0000_0001_0000_0001
    else => 1
  }
}

proof fn multiplying_copies(mask: u64, slot: Slot) {
  require fits_slot(mask, slot)
  claim mask < 1 << (8 * slot)
  claim is_in_every_slot(mask *% slot_starts(slot), mask, slot)

  words.same_bits(mask, bits_at(mask, 0, 8 * slot))
  prove every k in 0..64 {
    has_bit(mask *% slot_starts(slot), k) == has_bit(mask, in_slot(k, slot))
  } by {
    bit_of_copies(mask, slot, k)
  }
}

proof fn bit_of_copies(mask: u64, slot: Slot, k: Distance) {
  require mask < 1 << (8 * slot)
  claim has_bit(mask *% slot_starts(slot), k) == has_bit(mask, in_slot(k, slot))

  cases slot
}

pub proof fn place_in_slot(base: Int, k: Int, slot: Slot) {
  require starts_slot(base, slot), 0 <= k < 8 * slot
  claim in_slot(base + k, slot) == k
}
