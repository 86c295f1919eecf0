// Places in a picture, and why the pixels between two of them can be converted by themselves.

part of picture

// The place just before pixel x of row y, which may be the end of that row. Spots are for pictures
// that aren't flipped.
pub spec data Spot { picture: Picture, program: Program, x: Int, y: Int }

pub spec fn Spot.source_at(self) -> Int { @y * @picture.source_stride + @x * @program.source_size }
pub spec fn Spot.target_at(self) -> Int { @y * @picture.target_stride + @x * @program.target_size }

// Whether the row has this many pixels from here on.
pub spec fn Spot.has_pixels(self, count: Int) -> Bool {
  @picture.has_rows(@program)
    and not @picture.flip
    and 0 <= @y < @picture.height
    and 0 <= @x <= @x + count <= @picture.width
}

// Part of a row can be converted from a copy of its pixels.
pub proof fn part_of_row(spot: Spot, source: [u8], count: Int, copied: [u8], at: Int) {
  spec program = spot.program
  spec start = spot.target_at()

  require spot.has_pixels(count)
  require runs.is_copy(copied, at, source, spot.source_at(), count * program.source_size)

  claim every i in start..start + count * program.target_size {
    spot.picture.has_byte(program, i)
      and spot.picture.converted_byte(program, source, i)
        == runs.converted_byte(program, copied, at, i - start)
  } by {
    bytes_of_row(spot.picture, program, source, spot.y)
    runs.skips_pixels(program, source, spot.y * spot.picture.source_stride, spot.x, i - start)
    runs.same_run(program, copied, at, source, spot.source_at(), count, i - start)
  }
}

// Whether the part starts here, and is either part of one row or several whole rows.
pub spec fn Spot.starts(self, part: Picture) -> Bool {
  @has_pixels(part.width)
    and part.has_rows(@program)
    and not part.flip
    and part.source_stride == @picture.source_stride
    and part.target_stride == @picture.target_stride
    and @y + part.height <= @picture.height
    and (part.height == 1 or part.width == @picture.width)
}

// Such a part can be converted as a picture of its own, in buffers that start where it does.
pub proof fn part_of_picture(spot: Spot, source: [u8], part: Picture) {
  spec program = spot.program
  spec start = spot.target_at()
  spec end = Spot { ..spot, x: spot.x + part.width, y: spot.y + part.height - 1 }.target_at()

  require spot.starts(part), 0 <= spot.source_at() <= source.size
  require part.source_fits(program, source.size - spot.source_at())

  claim every i in start..end {
    spot.picture.agrees_at(program, source, i, part, source[spot.source_at()..], i - start)
  } by {
    (rest, row) = (source[spot.source_at()..], (i - start) / part.target_stride)
    bytes_of_row(spot.picture, program, source, spot.y + row)
    part_of_row(
      Spot { ..spot, y: spot.y + row },
      source,
      part.width,
      rest,
      row * part.source_stride,
    )
  }
}

pub spec fn Spot.precedes(self, other: Spot) -> Bool {
  @y < other.y or @y == other.y and @x <= other.x
}

// Pixels lie in the same order in the source and the target.
pub proof fn keeps_order(a: Spot, b: Spot) {
  require a.has_pixels(0), b.has_pixels(0), a.picture == b.picture, identical(a.program, b.program)
  claim if a.precedes(b) {
    a.source_at() <= b.source_at() and a.target_at() <= b.target_at()
  }
}

// What the pixels between two spots become depends only on the source between them.
pub proof fn same_source(first: Spot, last: Spot, a: [u8], b: [u8]) {
  spec picture = first.picture
  spec program = first.program

  require first.has_pixels(0),
    last.has_pixels(0),
    last.picture == picture,
    identical(last.program, program)
  require a.size == b.size, 0 <= first.source_at(), last.source_at() <= a.size
  require every k in first.source_at()..last.source_at() { a[k] == b[k] }

  claim every i in first.target_at()..last.target_at() {
    if picture.has_byte(program, i) {
      picture.converted_byte(program, a, i) == picture.converted_byte(program, b, i)
    }
  } by {
    pixel = Spot {
      ..first,
      x: i % picture.target_stride / program.target_size,
      y: i / picture.target_stride,
    }

    next = Spot { ..pixel, x: pixel.x + 1 }
    keeps_order(first, pixel)
    keeps_order(next, first)
    keeps_order(next, last)
  }
}
