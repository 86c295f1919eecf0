// Why swapping a converted picture's rows, from the outside in, flips it.

part of flipping

// Where byte i of the target has its place in the opposite row.
spec fn opposite(picture: Picture, i: Int) -> Int {
  opaque

  stride = max(picture.target_stride, 1)
  (picture.height - 1 - i / stride) * stride + i % stride
}

// Whether the pixels of this many rows at the top have changed places with those at the bottom, and
// no other byte has changed.
pub spec fn are_swapped(
  picture: Picture,
  program: Program,
  before: [u8],
  after: [u8],
  count: Int,
) -> Bool {
  stride = picture.target_stride
  after.size == before.size and every i, byte in after {
    if picture.has_byte(program, i)
        and not (count * stride <= i < (picture.height - count) * stride) {
      before.get(opposite(picture, i)) == byte
    } else {
      before[i] == byte
    }
  }
}

proof fn opposites_of_row(picture: Picture, program: Program, y: Int) {
  spec stride = picture.target_stride
  spec start = y * stride

  require stride > 0, 0 <= y < picture.height

  claim every i in start..start + stride {
    opposite(picture, i) == (picture.height - 1 - y) * stride + i - start
      and picture.has_byte(program, i) == (i - start < picture.width * program.target_size)
  }
}

// Row y lies before its opposite.
proof fn pair_fits(picture: Picture, program: Program, y: Int) {
  spec stride = picture.target_stride

  require 0 <= y < picture.height / 2

  claim 0 <= y * stride and y * stride + stride <= (picture.height - 1 - y) * stride
  claim (picture.height - 1 - y) * stride <= (picture.height - 1) * stride
}

proof fn swaps_grow(
  picture: Picture,
  program: Program,
  original: [u8],
  before: [u8],
  after: [u8],
  y: Int,
) {
  spec top = y * picture.target_stride
  spec bottom = (picture.height - 1 - y) * picture.target_stride
  spec row_size = picture.width * program.target_size

  require picture.target_fits(program, before.size), not picture.is_empty()
  require 0 <= y < picture.height / 2, are_swapped(picture, program, original, before, y)
  require after.size == before.size and every i, byte in after {
    before.get(
      if 0 <= i - top < row_size {
        bottom + i - top
      } else if 0 <= i - bottom < row_size {
        top + i - bottom
      } else {
        i
      }
    ) == byte
  }

  claim are_swapped(picture, program, original, after, y + 1)

  pair_fits(picture, program, y)
  opposites_of_row(picture, program, y)
  opposites_of_row(picture, program, picture.height - 1 - y)
}

pub proof fn swapping_flips(
  picture: Picture,
  program: Program,
  source: [u8],
  before: [u8],
  converted: [u8],
  after: [u8],
) {
  require picture.flip, picture.fits(program, source.size, before.size)
  require picture.unflipped().is_converted(program, source, before, converted)
  require are_swapped(picture, program, converted, after, picture.height / 2)

  claim picture.is_converted(program, source, before, after)

  prove every i, byte in after {
    byte
      == if picture.has_byte(program, i) {
        picture.converted_byte(program, source, i)
      } else {
        before[i]
      }
  } by {
    prove picture.unflipped().has_byte(program, i) == picture.has_byte(program, i)
    if picture.has_byte(program, i) {
      pixels_end(picture, program)
      y = i / picture.target_stride
      other = picture.height - 1 - y
      opposites_of_row(picture, program, y)
      bytes_of_row(picture, program, source, y)
      bytes_of_row(picture.unflipped(), program, source, other)
      prove converted.get(opposite(picture, i)) == byte
    }
  }
}
