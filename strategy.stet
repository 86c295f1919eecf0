// Decides which way a picture goes, and sends it that way.
//
// - Straight: each block is converted from where it lies to where it belongs (blocks.stet).
// - Through the scratch buffer, in one piece (scratch.stet). That's for rows that are too narrow to
//   go straight, or that in place would overwrite pixels from either direction.
// - In tiles, if such a picture is too large for that buffer (tiling.stet).
//
// Rows leave the scratch buffer as they'd leave any source, so `goes_straight` decides that too. If
// they don't go straight, they're converted as one long row, and then copied out.
//
// A flip is either made on the way, by reading the source's rows from the last, or else the rows
// are converted in order and then swapped (flipping.stet). On several cores, bands.stet sends each
// band here as a picture of its own. In place it leaves the flip out, and swaps all the rows last.

must not panic

import ./blocks
import ./blocks/sizes { done_twice, standard_width }
import ./flipping { swap_rows, swapping_flips }
import ./kernel { Kernel }
import ./picture { Picture, joining_changes_nothing, pixels_end }
import ./program { Program }
import ./scratch
import ./tiling

type Via = straight | scratch | tiles

// `picture` is what's sent that way. It has a flip only if that's made on the way.
data Strategy { via: Via, picture: Picture, swaps_rows: Bool = false }

inline fn Strategy.apart(kernel: Kernel, picture: Picture) -> Strategy {
  proved require picture.is_in_memory(kernel.program)

  program = kernel.program
  if picture.flip {
    if goes_straight(kernel, picture) { return Strategy { via: :straight, picture } }

    // Narrow rows with no padding are quicker as one long row, even with the swap.
    if picture.has_padding(program) and scratch.holds(program, picture) {
      return Strategy { via: :scratch, picture }
    }
  }

  in_order = picture.unflipped().joined(program)
  via: Via = if goes_straight(kernel, in_order) {
    :straight
  } else if scratch.holds(program, in_order) {
    :scratch
  } else {
    :tiles
  }

  Strategy { via, picture: in_order, swaps_rows: picture.flip }
}

inline fn Strategy.in_place(program: Program, picture: Picture) -> Strategy {
  proved require picture.is_in_memory(program)

  if picture.flip and scratch.holds(program, picture) { return Strategy { via: :scratch, picture } }

  // A row that would be a tile by itself needs no copy. Shorter ones are quicker with one, since
  // their odd pixels then share blocks.
  in_order = picture.unflipped().joined(program)
  is_long = in_order.width * program.slot > scratch.capacity / 2
  via: Via = if is_long and tiling.moves_one_way(program, in_order) {
    :straight
  } else if not is_long and scratch.holds(program, in_order) {
    :scratch
  } else {
    :tiles
  }

  Strategy { via, picture: in_order, swaps_rows: picture.flip }
}

// With AVX2, a row can be copied about this many times in the time that it takes to convert it.
const copies_per_conversion = 8

// With AVX-512 a copy is a larger share of the time, so a row of this many pixels is never copied.
const never_copied_width = 96

// Whether the picture's rows should go straight to another buffer. A row's last block does some
// pixels over again. If those are a word each and take a loop over the steps, more than a few of
// them cost more than copying the rows, so that they can share blocks.
pub inline fn goes_straight(kernel: Kernel, picture: Picture) -> Bool {
  claim if result { picture.width >= standard_width(kernel) }

  per_block = standard_width(kernel)
  if picture.width < per_block { return false }
  if kernel.unrolled is not none or kernel.program.slot < 8 or picture.height == 1 { return true }

  picture.width >= never_copied_width
    or done_twice(picture.width, per_block) <= picture.width / copies_per_conversion
}

pub inline fn convert(kernel: Kernel, source: [u8], edit target: [u8], picture: Picture) {
  proved require picture.fits(kernel.program, source.size, target.size)
  claim picture.is_converted(kernel.program, source, old target, target)

  if picture.is_empty() { return }
  proof joining_changes_nothing(picture.unflipped(), kernel.program, source)
  strategy = Strategy.apart(kernel, picture)
  match strategy.via {
    :straight => blocks.convert(kernel, source, edit target, strategy.picture)
    :scratch => scratch.convert(kernel, source, edit target, strategy.picture)
    :tiles => tiling.convert(kernel, source, edit target, strategy.picture)
  }

  spec converted = target
  if strategy.swaps_rows {
    swap_rows(kernel.program, edit target, picture)
    proof swapping_flips(picture, kernel.program, source, old target, converted, target)
  }
}

// Unless this is inlined, a sprite takes longer.
pub inline fn convert_in_place(kernel: Kernel, edit bytes: [u8], picture: Picture) {
  proved require picture.fits(kernel.program, bytes.size, bytes.size)
  claim picture.is_converted(kernel.program, old bytes, old bytes, bytes)

  if picture.is_empty() { return }
  proof joining_changes_nothing(picture.unflipped(), kernel.program, bytes)
  strategy = Strategy.in_place(kernel.program, picture)
  match strategy.via {
    :straight => tiling.replace_rows(kernel, edit bytes, strategy.picture)
    // If a flip shares one inlined copy of this with no flip, some sprites take a tenth more work.
    :scratch if strategy.picture.flip =>
      scratch.convert_in_place(kernel, edit bytes, strategy.picture)
    :scratch => scratch.convert_in_place(kernel, edit bytes, strategy.picture)
    :tiles => tiling.convert_in_place(kernel, edit bytes, strategy.picture)
  }

  spec converted = bytes
  if strategy.swaps_rows {
    swap_rows(kernel.program, edit bytes, picture)
    proof swapping_flips(picture, kernel.program, old bytes, old bytes, converted, bytes)
  }
}
