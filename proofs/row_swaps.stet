// Why swapping a converted picture's rows, from the outside in, flips it.

part of flipping

// Where byte i of the target has its place in the opposite row.
spec fn opposite(picture: Picture, i: Int) -> Int {
  opaque

  stride = max(picture.target_stride, 1)
  (picture.height - 1 - i / stride) * stride + i % stride
}

// Whether the pixels of this many rows at the top have changed places with those at the bottom, and
// no other byte has changed.
pub spec fn are_swapped(
  picture: Picture,
  program: Program,
  before: [u8],
  after: [u8],
  count: Int,
) -> Bool {
  stride = picture.target_stride
  after.size == before.size and every i, byte in after {
    if picture.has_byte(program, i)
        and not (count * stride <= i < (picture.height - count) * stride) {
      before.get(opposite(picture, i)) == byte
    } else {
      before[i] == byte
    }
  }
}

// Row y lies before its opposite.
proof fn pair_fits(picture: Picture, program: Program, y: Int) {
  spec stride = picture.target_stride

  require 0 <= y < picture.height / 2

  claim 0 <= y * stride and y * stride + stride <= (picture.height - 1 - y) * stride
  claim (picture.height - 1 - y) * stride <= (picture.height - 1) * stride
}

pub proof fn swapping_flips(
  picture: Picture,
  program: Program,
  source: [u8],
  before: [u8],
  converted: [u8],
  after: [u8],
) {
  require picture.flip, picture.fits(program, source.size, before.size)
  require picture.unflipped().is_converted(program, source, before, converted)
  require are_swapped(picture, program, converted, after, picture.height / 2)

  claim picture.is_converted(program, source, before, after)

  prove every i, byte in after {
    byte
      == if picture.has_byte(program, i) {
        picture.converted_byte(program, source, i)
      } else {
        before[i]
      }
  } by {
    // The byte came from the opposite row, which without a flip has the source that this row needs.
    if picture.has_byte(program, i) {
      y = i / picture.target_stride
      bytes_of_row(picture, program, source, y)
      bytes_of_row(picture.unflipped(), program, source, picture.height - 1 - y)
      prove converted.get(opposite(picture, i)) == byte
    }
  }
}
