// Which bytes of a picture's target are its pixels, and where each of those comes from.

part of picture

// Whether it has pixels, and its rows lie apart.
pub spec fn Picture.has_rows(self, program: Program) -> Bool {
  not @is_empty()
    and @source_stride >= @width * program.source_size
    and @target_stride >= @width * program.target_size
}

pub proof fn bytes_of_row(picture: Picture, program: Program, source: [u8], y: Int) {
  spec start = y * picture.target_stride

  require picture.has_rows(program), 0 <= y < picture.height

  claim every i in start..start + picture.target_stride {
    picture.has_byte(program, i) == (i - start < picture.width * program.target_size)
      and picture.converted_byte(program, source, i)
        == runs.converted_byte(program, source, y * picture.source_stride, i - start)
  } by {
    prove i / picture.target_stride == y and i % picture.target_stride == i - start
    unfold picture.has_byte(program, i)
    unfold picture.converted_byte(program, source, i)
  }
}

pub proof fn pixels_end(picture: Picture, program: Program) {
  spec end = (picture.height - 1) * picture.target_stride + picture.width * program.target_size

  claim every i: Int {
    if picture.has_byte(program, i) { not picture.is_empty() and 0 <= i < end }
  } by {
    unfold picture.has_byte(program, i)
    mul_monotonic(i / picture.target_stride, picture.height - 1, picture.target_stride)
  }
}

// A row can be converted by itself, as a run.
pub proof fn row_is_run(picture: Picture, program: Program, source: [u8], y: Int) {
  spec start = y * picture.target_stride
  spec at = y * picture.source_stride
  spec row_size = picture.width * program.source_size

  require picture.has_rows(program), 0 <= y < picture.height, 0 <= at, at + row_size <= source.size

  claim every i in start..start + picture.target_stride {
    picture.has_byte(program, i) == (i - start < picture.width * program.target_size)
  } by {
    bytes_of_row(picture, program, source, y)
  }

  claim every i in start..start + picture.width * program.target_size {
    picture.converted_byte(program, source, i)
      == runs.converted_byte(program, source[at..at + row_size], 0, i - start)
  } by {
    bytes_of_row(picture, program, source, y)
    runs.same_run(program, source[at..at + row_size], 0, source, at, picture.width, i - start)
  }
}
