// Converts pixels by way of a small buffer, in which their rows have no padding.
//
// There, narrow rows share blocks, and the target can't be written over a source that's still to be
// read. A sprite goes through in one piece, and tiling.stet cuts a larger picture up.

must not panic

part proofs/scratch

import ./blocks
import ./blocks/block { largest_block }
import ./blocks/sizes { standard_width }
import ./kernel { Kernel }
import ./picture { Picture, bytes_of_row, joining_changes_nothing }
import ./program { Program }
import ./proofs/runs
import ./strategy { goes_straight }

pub const capacity = 16 * largest_block

// Clearing the largest buffer takes as long as converting a sprite, so it gets one to suit it.
// Each size is a multiple of this one.
const smallest_size = 512

// Some pixels before and after they're converted.
pub data Scratch<size> { before: [u8; size] = [0; size], after: [u8; size] = [0; size] }

// The bytes that a picture's pixels take, at a slot each.
inline fn slot_bytes(program: Program, picture: Picture) -> Int {
  picture.width * picture.height * program.slot
}

// Whether buffers of this size have room for the picture, and for at least one block.
pub spec fn has_room(program: Program, picture: Picture, size: Int) -> Bool {
  picture.is_in_memory(program) and max(slot_bytes(program, picture), largest_block) <= size
}

// Whether the whole picture can go through in one piece.
pub fn holds(program: Program, picture: Picture) -> Bool {
  proved require picture.is_in_memory(program)
  claim result == has_room(program, picture, capacity)

  slot_bytes(program, picture) <= capacity
}

pub fn convert(kernel: Kernel, source: [u8], edit target: [u8], picture: Picture) {
  proved require picture.fits(kernel.program, source.size, target.size)
  proved require has_room(kernel.program, picture, capacity)
  claim picture.is_converted(kernel.program, source, old target, target)

  pass(kernel, source, edit target, picture)
}

pub inline fn convert_in_place(kernel: Kernel, edit bytes: [u8], picture: Picture) {
  proved require picture.fits(kernel.program, bytes.size, bytes.size)
  proved require has_room(kernel.program, picture, capacity)
  claim picture.is_converted(kernel.program, old bytes, old bytes, bytes)

  pass(kernel, none, edit bytes, picture)
}

// Takes the picture through the smallest buffer that holds it. With no source, it's converted in
// place. Loading by a closure would take every importer far longer to prove.
inline fn pass(kernel: Kernel, source: [u8]?, edit target: [u8], picture: Picture) {
  proved require picture.fits(kernel.program, (source else target).size, target.size)
  proved require has_room(kernel.program, picture, capacity)
  claim picture.is_converted(kernel.program, source else old target, old target, target)

  needed = slot_bytes(kernel.program, picture)
  if needed <= smallest_size {
    pass_by<smallest_size>(kernel, source, edit target, picture)
  } else if needed <= 2 * smallest_size {
    pass_by<2 * smallest_size>(kernel, source, edit target, picture)
  } else if needed <= 4 * smallest_size {
    pass_by<4 * smallest_size>(kernel, source, edit target, picture)
  } else {
    pass_by<capacity>(kernel, source, edit target, picture)
  }
}

inline fn pass_by<size>(kernel: Kernel, source: [u8]?, edit target: [u8], picture: Picture) {
  proved require picture.fits(kernel.program, (source else target).size, target.size)
  proved require has_room(kernel.program, picture, size)
  claim picture.is_converted(kernel.program, source else old target, old target, target)

  var scratch = Scratch<size> {}
  load(kernel.program, source else target, edit scratch.before, picture)
  proof loading_changes_nothing(kernel.program, picture, source else target, scratch.before)
  store(kernel, scratch.before, edit scratch.after, edit target, as_loaded(kernel.program, picture))
}

// Whether the buffer starts with the source of this many rows of the target.
pub spec fn is_loaded(
  program: Program,
  picture: Picture,
  source: [u8],
  loaded: [u8],
  count: Int,
) -> Bool {
  (row_size, stride) = (picture.width * program.source_size, picture.source_stride)
  every y in 0..count {
    runs.is_copy(loaded, y * row_size, source, picture.source_row(y) * stride, row_size)
  }
}

// Copies the source's rows, in the order that the target needs them.
pub fn load(program: Program, source: [u8], edit loaded: [u8], picture: Picture) {
  proved require has_room(program, picture, loaded.size), picture.source_fits(program, source.size)
  claim is_loaded(program, picture, source, loaded, picture.height)

  row_size = picture.width * program.source_size
  for y in 0..picture.height {
    // A row is never copied over an earlier one.
    invariant is_loaded(program, picture, source, loaded, y)

    at = picture.source_row(y) * picture.source_stride
    copy_row(source[at..at + row_size], edit loaded.chunk(y, row_size))
  }
}

// The same picture, with the buffer that it was loaded into as its source.
pub inline fn as_loaded(program: Program, picture: Picture) -> Picture {
  Picture { ..picture, source_stride: picture.width * program.source_size, flip: false }
}

// Converts a picture that was loaded, and writes it to the target.
pub fn store(kernel: Kernel, loaded: [u8], edit spare: [u8], edit target: [u8], picture: Picture) {
  proved require picture == as_loaded(kernel.program, picture), spare.size == loaded.size
  proved require has_room(kernel.program, picture, loaded.size)
  proved require picture.target_fits(kernel.program, target.size)
  claim picture.is_converted(kernel.program, loaded, old target, target)

  proof joining_changes_nothing(picture, kernel.program, loaded)
  joined = picture.joined(kernel.program)
  if goes_straight(kernel, joined) { return blocks.convert(kernel, loaded, edit target, joined) }

  // If the rows don't fill even one block, the rest of it is converted and ignored.
  count = max(picture.width * picture.height, standard_width(kernel))
  long_row = Picture.one_row(count, kernel.program)
  blocks.convert(kernel, loaded, edit spare, long_row)
  proof bytes_of_row(long_row, kernel.program, loaded, 0)
  copy_out(kernel.program, proof_only(loaded), spare, edit target, joined)
}

fn copy_out(
  program: Program,
  loaded: ProofOnly<[u8]>,
  converted: [u8],
  edit target: [u8],
  picture: Picture,
) {
  proved require picture == as_loaded(program, picture), has_room(program, picture, converted.size)
  proved require picture.target_fits(program, target.size)
  proved require runs.starts_converted(program, loaded, converted, picture.width * picture.height)
  claim picture.is_converted(program, loaded, old target, target)

  row_size = picture.width * program.target_size
  for y in 0..picture.height {
    invariant picture.is_written(program, loaded, old target, target, 0, y * picture.target_stride)

    proof row_is_ready(program, picture, loaded, converted, y)
    at = y * picture.target_stride
    copy_row(converted.chunk(y, row_size), edit target[at..at + row_size])
  }
}

// `copy_from` is inlined up to this many bytes. Past that it's a call, which takes longer than
// copying a few pieces of this size.
const piece_size = 32
const most_pieces = 4

inline fn copy_row(source: [u8], edit target: [u8]) {
  require source.size == target.size
  claim target == source

  size = source.size
  if size <= piece_size or size > most_pieces * piece_size { return target.copy_from(source) }
  for i in 0..most_pieces - 1 {
    at = i * piece_size
    if at + piece_size < size { copy_piece(source, edit target, at) }
  }

  // The last piece overlaps the one before it.
  copy_piece(source, edit target, size - piece_size)
}

inline fn copy_piece(source: [u8], edit target: [u8], at: Int) {
  target[at..at + piece_size].copy_from(source[at..at + piece_size])
}
