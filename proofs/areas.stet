// Which bytes of a picture's target are its pixels, and where each of those comes from.

part of picture

// Whether it has pixels, and its rows lie apart.
pub spec fn Picture.has_rows(self, program: Program) -> Bool {
  not @is_empty()
    and @source_stride >= @width * program.source_size
    and @target_stride >= @width * program.target_size
}

pub proof fn bytes_of_row(picture: Picture, program: Program, source: [u8], y: Int) {
  spec start = y * picture.target_stride
  spec at = picture.source_row(y) * picture.source_stride

  require picture.has_rows(program), 0 <= y < picture.height

  claim every i in start..start + picture.target_stride {
    picture.has_byte(program, i) == (i - start < picture.width * program.target_size)
      and picture.converted_byte(program, source, i)
        == runs.converted_byte(program, source, at, i - start)
  }
}

pub proof fn pixels_end(picture: Picture, program: Program) {
  spec end = (picture.height - 1) * picture.target_stride + picture.width * program.target_size

  claim every i: Int {
    if picture.has_byte(program, i) { not picture.is_empty() and 0 <= i < end }
  }
}

// A row can be converted by itself, as a run.
pub proof fn row_is_run(picture: Picture, program: Program, source: [u8], y: Int) {
  spec start = y * picture.target_stride
  spec at = picture.source_row(y) * picture.source_stride
  spec row_size = picture.width * program.source_size

  require picture.has_rows(program), 0 <= y < picture.height, 0 <= at, at + row_size <= source.size

  claim every i in start..start + picture.target_stride {
    picture.has_byte(program, i) == (i - start < picture.width * program.target_size)
  }

  claim every i in start..start + picture.width * program.target_size {
    picture.converted_byte(program, source, i)
      == runs.converted_byte(program, source[at..at + row_size], 0, i - start)
  }
}

pub proof fn joining_changes_nothing(picture: Picture, program: Program, source: [u8]) {
  require picture.is_in_memory(program), not picture.flip

  claim every i: Int {
    picture.agrees_at(program, source, i, picture.joined(program), source, i)
  } by {
    (from, to, joined) = (program.source_size, program.target_size, picture.joined(program))
    pixels_end(picture, program)
    pixels_end(joined, program)
    if not picture.has_padding(program) and 0 <= i < picture.height * picture.target_stride {
      y = i / picture.target_stride
      bytes_of_row(picture, program, source, y)
      bytes_of_row(joined, program, source, 0)
      runs.skips_pixels(program, source, 0, y * picture.width, i % picture.target_stride)
    }
  }
}

// Whether byte i of one picture's target gets what byte j of another's does.
pub spec fn Picture.agrees_at(
  self,
  program: Program,
  source: [u8],
  i: Int,
  other: Picture,
  other_source: [u8],
  j: Int,
) -> Bool {
  @has_byte(program, i) == other.has_byte(program, j)
    and (not @has_byte(program, i)
      or @converted_byte(program, source, i) == other.converted_byte(program, other_source, j))
}
