// What a run of pixels with no padding becomes, a byte at a time.

import ../bits { byte_of }
import ../program { Program }
import ../rules { pixel_at }
import ./words

// Byte i of what the run that starts at `source[at]` becomes.
pub spec fn converted_byte(program: Program, source: [u8], at: Int, i: Int) -> u8 {
  opaque

  (from, to) = (program.source_size, program.target_size)
  byte_of(program.alone(pixel_at(source, at + i / to * from, from)), i % to)
}

// Whether the target starts with what this many of the source's pixels become.
pub spec fn starts_converted(program: Program, source: [u8], target: [u8], count: Int) -> Bool {
  count * program.target_size <= target.size and every i in 0..count * program.target_size {
    target[i] == converted_byte(program, source, 0, i)
  }
}

// Whether two buffers have the same `size` bytes at these offsets.
pub spec fn is_copy(a: [u8], a_at: Int, b: [u8], b_at: Int, size: Int) -> Bool {
  0 <= a_at <= a.size - size
    and 0 <= b_at <= b.size - size
    and every k in 0..size { a[a_at + k] == b[b_at + k] }
}

// A run can be cut after any pixel.
pub proof fn skips_pixels(program: Program, source: [u8], at: Int, skipped: Int, i: Int) {
  spec from = program.source_size
  spec to = program.target_size

  require 0 <= skipped, 0 <= i

  claim converted_byte(program, source, at + skipped * from, i)
    == converted_byte(program, source, at, skipped * to + i)
}

// What a run becomes depends only on its own bytes.
pub proof fn same_run(
  program: Program,
  a: [u8],
  a_at: Int,
  b: [u8],
  b_at: Int,
  count: Int,
  i: Int,
) {
  spec from = program.source_size
  spec to = program.target_size

  require 0 <= i < count * to, is_copy(a, a_at, b, b_at, count * from)

  claim converted_byte(program, a, a_at, i) == converted_byte(program, b, b_at, i)
}

// Pixels that were converted from a copy of part of a run are what that part becomes.
pub proof fn part_of_run(
  program: Program,
  source: [u8],
  at: Int,
  skipped: Int,
  part: [u8],
  count: Int,
) {
  spec from = program.source_size
  spec to = program.target_size
  spec start = at + skipped * from

  require 0 <= at, 0 <= skipped, count * from <= part.size, start + count * from <= source.size
  require every k in 0..count * from { part[k] == source[start + k] }

  claim every i in skipped * to..skipped * to + count * to {
    converted_byte(program, source, at, i) == converted_byte(program, part, 0, i - skipped * to)
  }
}

// A pixel whose bytes are converted is what the program makes of it alone.
pub proof fn pixel_is_converted(
  program: Program,
  source: [u8],
  source_at: Int,
  target: [u8],
  target_at: Int,
  x: Int,
) {
  spec from = program.source_size
  spec to = program.target_size
  spec pixel = pixel_at(source, source_at + x * from, from)

  require 0 <= x, 0 <= target_at, target_at + x * to + to <= target.size
  require every i in x * to..x * to + to {
    target[target_at + i] == converted_byte(program, source, source_at, i)
  }

  claim pixel_at(target, target_at + x * to, to) == program.alone(pixel)

  prove every i in 0..to {
    target[target_at + x * to + i] == byte_of(program.alone(pixel), i)
  }
}
