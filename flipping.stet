// Flips a picture that has already been converted, by swapping its rows.

must not panic

part proofs/row_swaps

import ./picture { Picture, bytes_of_row, pixels_end }
import ./program { Program }

// Puts the target's rows in the opposite order. Their padding stays where it is.
pub simd fn swap_rows(program: Program, edit bytes: [u8], picture: Picture) {
  proved require picture.target_fits(program, bytes.size)
  claim are_swapped(picture, program, old bytes, bytes, picture.height / 2)

  // A picture with no pixels can have any number of rows, and they needn't lie in the buffer.
  proof pixels_end(picture, program)
  if picture.is_empty() { return }
  (stride, row_size) = (picture.target_stride, picture.width * program.target_size)
  for y in 0..picture.height / 2 {
    invariant are_swapped(picture, program, old bytes, bytes, y)

    proof pair_fits(picture, program, y)
    (top, bottom) = (y * stride, (picture.height - 1 - y) * stride)
    swap_bytes(edit bytes[..bottom][top..top + row_size], edit bytes[bottom..][..row_size])
  }
}

inline fn swap_bytes(edit a: [u8], edit b: [u8]) {
  require a.size == b.size
  claim a == old b and b == old a

  for i in 0..a.size { swap(edit a[i], edit b[i]) }
}
