// Why a picture's rows can be converted end to end in a buffer, and then copied out.

part of scratch

pub proof fn loading_changes_nothing(
  program: Program,
  picture: Picture,
  source: [u8],
  loaded: [u8],
) {
  spec other = as_loaded(program, picture)

  require picture.is_in_memory(program), is_loaded(program, picture, source, loaded, picture.height)

  claim every i: Int { picture.agrees_at(program, source, i, other, loaded, i) } by {
    if picture.has_byte(program, i) {
      (y, k) = (i / picture.target_stride, i % picture.target_stride)
      at = picture.source_row(y) * picture.source_stride
      runs.same_run(program, loaded, y * other.source_stride, source, at, picture.width, k)
    }
  }
}

proof fn row_is_ready(program: Program, picture: Picture, loaded: [u8], converted: [u8], y: Int) {
  spec start = y * picture.target_stride
  spec row_size = picture.width * program.target_size

  require picture.is_in_memory(program), picture == as_loaded(program, picture)
  require runs.starts_converted(program, loaded, converted, picture.width * picture.height)
  require 0 <= y < picture.height

  claim every i in start..start + picture.target_stride {
    picture.has_byte(program, i) == (i - start < row_size)
  } by {
    bytes_of_row(picture, program, loaded, y)
  }

  claim every i in start..start + row_size {
    converted.get(y * row_size + i - start) == picture.converted_byte(program, loaded, i)
  } by {
    runs.skips_pixels(program, loaded, 0, y * picture.width, i - start)
  }
}
