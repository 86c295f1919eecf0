// Shares a picture's rows out among the cores, in bands.
//
// One core converts pixels faster than it can fetch them, so a large picture gains from every core.
// The tests pass a smaller `least_size`, to get many bands from a small picture.

must not panic

part proofs/waves

import ./flipping
import ./kernel { Kernel }
import ./picture { Picture, bytes_of_row, pixels_end, pixels_fit }
import ./proofs/runs
import ./strategy

// A band with fewer bytes of slots than this costs more to hand out than it saves.
const least_band_size = 8192
const most_bands = 16

// A picture, and the fewest of its rows that are worth a band.
pub type Bands {
  pub readonly kernel: read Kernel,
  pub readonly picture: Picture,
  least_height: Least,
}

pub type Least = Int where 1 <= it <= least_band_size

pub fn Bands.new(kernel: Kernel, picture: Picture, least_size: Least = least_band_size) -> Bands {
  row_size = max(picture.width * kernel.program.slot, 1)
  Bands { kernel, picture, least_height: least_size.ceil_div(row_size) }
}

pub spec fn Bands.fit(self, source: [u8], target: [u8]) -> Bool {
  @picture.fits(@kernel.program, source.size, target.size)
}

fn Bands.is_worth_sharing(self) -> Bool {
  @picture.width > 0 and @picture.height >= 2 * @least_height
}

// The same work, for just this many rows.
fn Bands.with_height(self, height: Size) -> Bands {
  Bands { ..self, picture: Picture { ..@picture, height } }
}

// How many rows each band has, apart from the last.
fn Bands.band_height(self) -> Size {
  claim if @picture.height > 0 { 0 < result <= @picture.height }

  if not @is_worth_sharing() { return @picture.height }
  proof quotient_bound(@picture.height, @least_height, 2)
  @picture.height.ceil_div(min(@picture.height / @least_height, most_bands))
}

// The band that starts at row y.
fn Bands.band(self, y: Size) -> Picture {
  require y < @picture.height

  Picture { ..@picture, height: min(@band_height(), @picture.height - y) }
}

pub fn Bands.convert(self, source: [u8], edit target: [u8]) {
  proved require @fit(source, target)
  claim @picture.is_converted(@kernel.program, source, old target, target)

  if not @is_worth_sharing() {
    return strategy.convert(@kernel, source, edit target, @picture)
  }

  proof rows_fit(self, 0, @band_height())
  proof pixels_end(@picture, @kernel.program)
  stride = @picture.target_stride
  edit rows = target[..min(@picture.height * stride, target.size)]
  rows.parallel_chunks(@band_height() * stride, (start, edit band) => {
    invariant @is_written(source, (old target)[..rows.size], rows, 0, start)

    proof band_fits(self, start)
    y = start / stride
    source_at = @picture.source_row(y, @band(y).height) * @picture.source_stride
    proof band_agrees(self, source, y, @band(y).height, source[source_at..])
    strategy.convert(@kernel, source[source_at..], edit band, @band(y))
  })
}

// If the strides differ, a band would be written over another's source. So the rows go in waves,
// each of as many rows as have their targets clear of all that's still to be read. The top rows
// move too little to make a wave, and are left to one core. So is swapping the rows for a flip,
// since a parallel loop can't edit both a band and its opposite.
pub fn Bands.convert_in_place(self, edit bytes: [u8]) {
  proved require @fit(bytes, bytes)
  claim @picture.is_converted(@kernel.program, old bytes, old bytes, bytes)

  (from, to) = (@picture.source_stride, @picture.target_stride)
  if not @is_worth_sharing() {
    return strategy.convert_in_place(@kernel, edit bytes, @picture)
  }

  unflipped = Bands { ..self, picture: @picture.unflipped() }
  if from == to {
    unflipped.replace_bands(edit bytes)
  } else if to < from {
    unflipped.shrink_in_waves(edit bytes)
  } else {
    unflipped.grow_in_waves(edit bytes)
  }

  spec converted = bytes
  if @picture.flip {
    flipping.swap_rows(@kernel.program, edit bytes, @picture)
    proof flipping.swapping_flips(@picture, @kernel.program, old bytes, old bytes, converted, bytes)
  }
}

fn Bands.replace_bands(self, edit bytes: [u8]) {
  proved require @fit(bytes, bytes),
    not @picture.flip,
    not @picture.is_empty(),
    @picture.source_stride == @picture.target_stride
  claim @picture.is_converted(@kernel.program, old bytes, old bytes, bytes)

  proof rows_fit(self, 0, @band_height())
  proof pixels_end(@picture, @kernel.program)
  stride = @picture.target_stride
  edit rows = bytes[..min(@picture.height * stride, bytes.size)]
  rows.parallel_chunks(@band_height() * stride, (start, edit band) => {
    invariant @is_written(old bytes, (old bytes)[..rows.size], rows, 0, start)

    proof band_fits(self, start)
    y = start / stride
    proof band_agrees(self, old bytes, y, @band(y).height, band)
    strategy.convert_in_place(@kernel, edit band, @band(y))
  })
}

// Goes from the top down. A wave's targets end before its sources start.
fn Bands.shrink_in_waves(self, edit bytes: [u8]) {
  proved require @fit(bytes, bytes),
    not @picture.flip,
    @is_worth_sharing(),
    @picture.target_stride < @picture.source_stride
  claim @picture.is_converted(@kernel.program, old bytes, old bytes, bytes)

  (from, to, height) = (@picture.source_stride, @picture.target_stride, @picture.height)
  var start = min((2 * @least_height * to).ceil_div(from - to), height)
  proof pixels_end(@picture, @kernel.program)
  proof rows_fit(self, 0, start)
  proof band_agrees(self, bytes, 0, start, bytes)
  strategy.convert_in_place(@kernel, edit bytes, Picture { ..@picture, height: start })
  while start < height {
    decreases height - start
    invariant 0 < start <= height and (start == height or start * to + to <= start * from)
    invariant @is_written(old bytes, old bytes, bytes, 0, start * to)

    end = min(start * from / to, height)
    proof quotient_bound(start * from, to, end)
    proof rows_fit(self, start, end)
    proof band_agrees(self, old bytes, start, end - start, bytes[start * from..])
    @with_height(end - start).convert(bytes[start * from..], edit bytes[start * to..start * from])
    start = end
  }
}

// Goes from the bottom up. A wave's targets start after its sources end.
fn Bands.grow_in_waves(self, edit bytes: [u8]) {
  proved require @fit(bytes, bytes),
    not @picture.flip,
    not @picture.is_empty(),
    @picture.target_stride > @picture.source_stride
  claim @picture.is_converted(@kernel.program, old bytes, old bytes, bytes)

  (from, to) = (@picture.source_stride, @picture.target_stride)
  var end = @picture.height
  proof pixels_end(@picture, @kernel.program)
  loop {
    decreases end
    invariant 0 < end <= @picture.height
    invariant @is_written(old bytes, old bytes, bytes, end * to, bytes.size)

    proof rows_fit(self, 0, end)
    start = (end * from).ceil_div(to)
    wave = @with_height(end - start)
    if not wave.is_worth_sharing() { break }
    proof rows_fit(self, start, end)
    proof band_agrees(self, old bytes, start, end - start, bytes[start * from..start * to])
    wave.convert(bytes[start * from..start * to], edit bytes[start * to..])
    end = start
  }

  proof band_agrees(self, old bytes, 0, end, bytes)
  strategy.convert_in_place(@kernel, edit bytes, Picture { ..@picture, height: end })
}
