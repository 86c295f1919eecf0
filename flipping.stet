// Converts pictures that may be flipped.
//
// Rows that go straight to another buffer are flipped on the way, by reading them from the last. So
// is a sprite that goes by way of the scratch buffer. Any others are converted in order and then
// swapped. That's quicker for narrow rows with no padding, which are converted as one long row.

must not panic

part proofs/row_swaps

import ./blocks
import ./blocks/sizes
import ./kernel { Kernel }
import ./picture { Picture, bytes_of_row, pixels_end }
import ./program { Program }
import ./scratch
import ./tiling

pub inline fn convert(kernel: Kernel, source: [u8], edit target: [u8], picture: Picture) {
  proved require picture.fits(kernel.program, source.size, target.size)
  claim picture.is_converted(kernel.program, source, old target, target)

  if picture.flip and not picture.is_empty() {
    if sizes.suits(kernel, picture) { return blocks.convert(kernel, source, edit target, picture) }

    if picture.has_padding(kernel.program) and scratch.holds(kernel.program, picture) {
      return scratch.convert(kernel, source, edit target, picture)
    }
  }

  tiling.convert(kernel, source, edit target, picture.unflipped())
  spec converted = target
  if picture.flip {
    swap_rows(kernel.program, edit target, picture)
    proof swapping_flips(picture, kernel.program, source, old target, converted, target)
  }
}

pub inline fn convert_in_place(kernel: Kernel, edit bytes: [u8], picture: Picture) {
  proved require picture.fits(kernel.program, bytes.size, bytes.size)
  claim picture.is_converted(kernel.program, old bytes, old bytes, bytes)

  if picture.flip and not picture.is_empty() and scratch.holds(kernel.program, picture) {
    return scratch.convert_in_place(kernel, edit bytes, picture)
  }

  tiling.convert_in_place(kernel, edit bytes, picture.unflipped())
  spec converted = bytes
  if picture.flip {
    swap_rows(kernel.program, edit bytes, picture)
    proof swapping_flips(picture, kernel.program, old bytes, old bytes, converted, bytes)
  }
}

// Puts the target's rows in the opposite order. Their padding stays where it is.
pub simd fn swap_rows(program: Program, edit bytes: [u8], picture: Picture) {
  proved require picture.target_fits(program, bytes.size)
  claim are_swapped(picture, program, old bytes, bytes, picture.height / 2)

  // A picture with no pixels can have any number of rows, and they needn't lie in the buffer.
  proof pixels_end(picture, program)
  if picture.is_empty() { return }
  (stride, row_size) = (picture.target_stride, picture.width * program.target_size)
  for y in 0..picture.height / 2 {
    invariant are_swapped(picture, program, old bytes, bytes, y)

    proof pair_fits(picture, program, y)
    (top, bottom) = (y * stride, (picture.height - 1 - y) * stride)
    swap_bytes(edit bytes[..bottom][top..top + row_size], edit bytes[bottom..][..row_size])
  }
}

inline fn swap_bytes(edit a: [u8], edit b: [u8]) {
  require a.size == b.size
  claim a == old b and b == old a

  for i in 0..a.size { swap(edit a[i], edit b[i]) }
}
