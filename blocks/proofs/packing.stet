// Why a block's slots hold the pixels that it was loaded from, or stored to.

part of packing

// The bytes that a vector's pixels take in memory.
spec fn packed_size(size: PixelSize, slot: Slot) -> Int { vector_size / slot * size }

// Where byte i of those lies in the vector.
spec fn place_of(size: PixelSize, slot: Slot, i: Int) -> Int {
  opaque

  i / size * slot + i % size
}

spec fn vector_byte(words: Vector, i: Int) -> u8 {
  if 0 <= i < vector_size { byte_of(words[i / 8], i % 8) } else { 0 }
}

// Whether `count` bytes from `at` are those of the vector's pixels.
spec fn is_packed(
  words: Vector,
  bytes: [u8],
  at: Int,
  size: PixelSize,
  slot: Slot,
  count: Int,
) -> Bool {
  0 <= at <= bytes.size - count
    and every i in at..at + count { bytes[i] == vector_byte(words, place_of(size, slot, i - at)) }
}

spec fn are_packed(words: Block, bytes: [u8], size: PixelSize, slot: Slot, vectors: Int) -> Bool {
  stride = packed_size(size, slot)
  every v in 0..most_vectors {
    if v < vectors { is_packed(words[v], bytes, v * stride, size, slot, stride) }
  }
}

spec fn keeps_rest(before: [u8], after: [u8], start: Int) -> Bool {
  after.size == before.size and every i in max(start, 0)..after.size { after[i] == before[i] }
}

// Which of the packed bytes goes to byte i of a vector, if any does.
spec fn origin_of(size: PixelSize, slot: Slot, i: Int) -> Int? {
  opaque

  if i % slot < size { i / slot * size + i % slot } else { none }
}

spec fn is_spread(
  bytes: [u8; vector_size],
  source: [u8],
  at: Int,
  size: PixelSize,
  slot: Slot,
  count: Int,
) -> Bool {
  every i in 0..vector_size {
    if i < count and origin_of(size, slot, i) is some(origin) {
      source.get(at + origin) == bytes[i]
    }
  }
}

proof fn byte_is_in_slot(size: PixelSize, slot: Slot, i: Int) {
  require size <= slot, 0 <= i < packed_size(size, slot)
  claim place_of(size, slot, i) == i / size * slot + i % size
  claim 0 <= place_of(size, slot, i) < vector_size
  claim origin_of(size, slot, place_of(size, slot, i)) == i
}

proof fn spreading_undoes_packing(
  words: Vector,
  bytes: [u8; vector_size],
  source: [u8],
  at: Int,
  size: PixelSize,
  slot: Slot,
) {
  spec stride = packed_size(size, slot)

  require size <= slot, 0 <= at <= source.size - stride
  require is_spread(bytes, source, at, size, slot, vector_size)
  require every k in 0..lanes { words[k] == bytes.load_le64(8 * k) }

  claim every i in at..at + stride {
    source[i] == vector_byte(words, place_of(size, slot, i - at))
  } by {
    byte_is_in_slot(size, slot, i - at)
  }
}

proof fn pixel_is_in_slot(
  words: Vector,
  bytes: [u8],
  at: Int,
  size: PixelSize,
  slot: Slot,
  pixel: Int,
) {
  spec first = pixel * slot

  require size <= slot, 0 <= pixel < vector_size / slot
  require is_packed(words, bytes, at, size, slot, packed_size(size, slot))

  claim 0 <= first < vector_size and first % 8 + slot <= 8 and starts_slot(8 * (first % 8), slot)

  claim 0 <= at + pixel * size <= bytes.size - size

  claim pixel_at(bytes, at + pixel * size, size)
      == bits_at(words[first / 8], 8 * (first % 8), 8 * size) by {
    prove every i in 0..size {
      bytes[at + pixel * size + i] == byte_of(words[first / 8], first % 8 + i)
    }

    word_facts.bytes_of_part(words[first / 8], first % 8, size)
    word_facts.same_bytes(
      pixel_at(bytes, at + pixel * size, size),
      bits_at(words[first / 8], 8 * (first % 8), 8 * size),
    )
  }
}

pub proof fn block_is_converted(
  sizes: Sizes,
  program: Program,
  source: [u8],
  before: Block,
  after: Block,
  target: [u8],
) {
  require sizes.are_of(program), program.keeps_slots_apart(), sizes.runs(program, before, after)
  require are_packed(before, source, sizes.from, sizes.slot, sizes.vectors)
  require are_packed(after, target, sizes.to, sizes.slot, sizes.vectors)
  require target.size >= sizes.per_block() * sizes.to

  claim every i in 0..sizes.per_block() * sizes.to {
    target[i] == converted_byte(program, source, 0, i)
  } by {
    (from, to, slot, per_vector) = (sizes.from, sizes.to, sizes.slot, sizes.per_vector())
    (v, pixel) = (i / to / per_vector, i / to % per_vector)
    prove 0 <= v < sizes.vectors
    (source_at, target_at) = (v * packed_size(from, slot), v * packed_size(to, slot))

    pixel_is_in_slot(before[v], source, source_at, from, slot, pixel)
    pixel_is_in_slot(after[v], target, target_at, to, slot, pixel)
  }
}
