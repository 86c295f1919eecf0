// Why a picture's rows can be converted end to end in a buffer, and then copied out.

part of scratch

// Where row y lies, in the picture and in a buffer.
proof fn row_fits(program: Program, picture: Picture, y: Int) {
  spec from = picture.width * program.source_size
  spec to = picture.width * program.target_size
  spec last = picture.height - 1

  require picture.is_in_memory(program), 0 <= y < picture.height

  claim 0 <= picture.source_row(y) * picture.source_stride <= last * picture.source_stride
  claim 0 <= y * picture.target_stride <= last * picture.target_stride
  claim 0 <= y * from <= slot_bytes(program, picture) - from
  claim 0 <= y * to <= slot_bytes(program, picture) - to

  pixels_fit(picture, program, 0, picture.width, picture.source_row(y))
  mul_monotonic(y + 1, picture.height, from)
  mul_monotonic(y + 1, picture.height, to)
  mul_monotonic(program.source_size, program.slot, picture.width * picture.height)
  mul_monotonic(program.target_size, program.slot, picture.width * picture.height)
}

proof fn loading_changes_nothing(program: Program, picture: Picture, source: [u8], loaded: [u8]) {
  spec other = as_loaded(program, picture)

  require picture.is_in_memory(program), is_loaded(program, picture, source, loaded, picture.height)

  claim every i: Int { picture.agrees_at(program, source, i, other, loaded, i) } by {
    if picture.has_byte(program, i) {
      (y, k) = (i / picture.target_stride, i % picture.target_stride)
      at = picture.source_row(y) * picture.source_stride
      bytes_of_row(picture, program, source, y)
      bytes_of_row(other, program, loaded, y)
      runs.same_run(program, loaded, y * other.source_stride, source, at, picture.width, k)
    }
  }
}

proof fn row_is_ready(program: Program, picture: Picture, loaded: [u8], converted: [u8], y: Int) {
  spec start = y * picture.target_stride
  spec row_size = picture.width * program.target_size

  require picture.is_in_memory(program), picture == as_loaded(program, picture)
  require runs.starts_converted(program, loaded, converted, picture.width * picture.height)
  require 0 <= y < picture.height

  claim every i in start..start + picture.target_stride {
    picture.has_byte(program, i) == (i - start < row_size)
  } by {
    bytes_of_row(picture, program, loaded, y)
  }

  claim every i in start..start + row_size {
    converted.get(y * row_size + i - start) == picture.converted_byte(program, loaded, i)
  } by {
    bytes_of_row(picture, program, loaded, y)
    mul_monotonic(y + 1, picture.height, row_size)
    runs.skips_pixels(program, loaded, 0, y * picture.width, i - start)
  }
}
