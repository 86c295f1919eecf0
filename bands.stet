// Shares a picture's rows out among the cores, in bands.
//
// One core converts pixels faster than it can fetch them, so a large picture gains from every core.
// The tests pass a smaller `least_size`, to get many bands from a small picture.

import ./kernel { Kernel }
import ./tiling { Job, Picture }

// A band with fewer bytes of slots than this costs more to hand out than it saves.
const least_band_size = 8192
const most_bands = 16

// A picture, and the fewest of its rows that are worth a band.
pub type Bands { kernel: read Kernel, picture: Picture, least_height: Int }

pub fn Bands.new(kernel: Kernel, picture: Picture, least_size: Int = least_band_size) -> Bands {
  row_size = max(picture.width * kernel.program.slot, 1)
  Bands { kernel, picture, least_height: least_size.ceil_div(row_size) }
}

fn Bands.is_worth_sharing(self, height: Int) -> Bool {
  @picture.width > 0 and height >= 2 * @least_height
}

// The job of converting this many of the picture's rows on one core.
fn Bands.job(self, height: Int) -> Job { Job.new(@kernel, Picture { ..@picture, height }) }

// Calls `work` with each band's first row, its job, and its part of the target.
inline fn Bands.each(self, height: Int, edit target: [u8], work: pure fn(Int, Job, edit [u8])) {
  if not @is_worth_sharing(height) { return work(0, @job(height), edit target) }

  band_height = height.ceil_div(min(height / @least_height, most_bands))
  stride = @picture.target.stride
  edit rows = target[..min(height * stride, target.size)]
  rows.parallel_chunks(band_height * stride, (start, edit band) => {
    y = start / stride
    work(y, @job(min(band_height, height - y)), edit band)
  })
}

pub fn Bands.convert(self, source: [u8], edit target: [u8]) {
  @convert_rows(@picture.height, source, edit target)
}

fn Bands.convert_rows(self, height: Int, source: [u8], edit target: [u8]) {
  @each(height, edit target, (y, job, edit band) => {
    job.convert(source[y * @picture.source.stride..], edit band)
  })
}

// If the strides differ, a band would be written over another's source. So the rows go in waves,
// each of as many rows as have their targets clear of all that's still to be read. The top rows
// move too little to make a wave, and are left to one core.
pub fn Bands.convert_in_place(self, edit bytes: [u8]) {
  (from, to, height) = (@picture.source.stride, @picture.target.stride, @picture.height)
  if from == to or not @is_worth_sharing(height) {
    @each(height, edit bytes, (_, job, edit band) => job.convert_in_place(edit band))
  } else if to < from {
    @shrink_in_waves(edit bytes)
  } else {
    @grow_in_waves(edit bytes)
  }
}

// Goes from the top down. A wave's targets end before its sources start.
fn Bands.shrink_in_waves(self, edit bytes: [u8]) {
  (from, to, height) = (@picture.source.stride, @picture.target.stride, @picture.height)
  var start = min((2 * @least_height * to).ceil_div(from - to), height)
  @job(start).convert_in_place(edit bytes)
  while start < height {
    end = min(start * from / to, height)
    @convert_rows(end - start, bytes[start * from..], edit bytes[start * to..start * from])
    start = end
  }
}

// Goes from the bottom up. A wave's targets start after its sources end.
fn Bands.grow_in_waves(self, edit bytes: [u8]) {
  (from, to) = (@picture.source.stride, @picture.target.stride)
  var end = @picture.height
  loop {
    start = (end * from).ceil_div(to)
    if not @is_worth_sharing(end - start) { break }
    @convert_rows(end - start, bytes[start * from..start * to], edit bytes[start * to..])
    end = start
  }

  @job(end).convert_in_place(edit bytes)
}
