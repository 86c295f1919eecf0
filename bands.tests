import random { Rng }

import ./testing/model
import ./planner
import ./testing/samples
import ./repack { Layout, Plan, Rows }

// Returns how many rows each band gets, for a picture of 32-bit pixels.
fn band_heights(width: Size, height: Size, least_size: Int = least_band_size) -> List<Int> {
  kernel = Kernel.new(planner.program_for(samples.argb8888(), samples.abgr8888()))
  picture = Picture { width, height, source_stride: 4 * width, target_stride: 4 * width }
  bands = Bands.new(kernel, picture, least_size)
  var heights = List<Int>()
  for y in 0..height by bands.band_height() { heights.push(bands.band(y).height) }
  heights
}

test "a large picture is cut into even bands, and a small one isn't cut" {
  expect band_heights(512, 512) == List.filled(16, 32)
  expect band_heights(200, 40) == [14, 14, 12]
  expect band_heights(64, 64) == [32, 32]
  expect band_heights(5000, 2) == [1, 1]
  expect band_heights(64, 63) == [63]
  expect band_heights(100_000, 1) == [1]

  // The test below relies on a smaller `least_size` to cut its small pictures.
  expect band_heights(5, 6, 40) == [2, 2, 2]
}

test "the parallel calls convert pictures of many bands, and leave the padding alone" {
  var rng = random.new(1)
  (small, large) = (samples.rgb565(), samples.argb8888())
  plan = if each(true, false) { Plan.new(small, large) } else { Plan.new(large, small) }
  flip = each(false, true)
  rows = Rows { width: 200, height: 100, source_stride: 200 * plan.from.size + 6, flip }
  source = rng.bytes(100 * 806)
  var apart = copy source, in_place = copy source
  plan.convert_rows_in_parallel(source, edit apart, rows)
  plan.convert_in_place_in_parallel(edit in_place, rows)
  wanted = model.converted_rows(source, source, rows, plan.from, plan.to)
  expect apart == wanted
  expect in_place == wanted
}

test "bands of any height agree with the plain version, apart and in place" (seed: Int) {
  var rng = random.new(seed)
  (from, to) = (samples.any_layout(edit rng), samples.any_layout(edit rng))
  expect_bands_agree(edit rng, from, to)
}

test "so do bands to and from gray" (seed: Int) {
  var rng = random.new(seed)
  (color, gray) = (samples.any_layout(edit rng), samples.any_gray(edit rng))
  expect_bands_agree(edit rng, color, gray)
  expect_bands_agree(edit rng, gray, color)
}

fn expect_bands_agree(edit rng: Rng, from: Layout, to: Layout) {
  (width, height) = (rng.below(40), rng.below(50))
  var source_stride = width * from.size + rng.below(3) * rng.below(4 * width + 1)
  var target_stride = width * to.size + rng.below(3) * rng.below(4 * width + 1)
  if rng.below(4) == 0 {
    source_stride = max(source_stride, target_stride)
    target_stride = source_stride
  }

  rows = Rows { width, height, source_stride, target_stride }
  source = rng.bytes(
    max(model.extent(rows, from.size, source_stride), model.extent(rows, to.size, target_stride))
  )
  kernel = Kernel.new(planner.program_for(from, to))
  least_size = 1 + rng.below(400)
  for asked in [rows, Rows { ..rows, flip: true }] {
    picture = Picture.new(kernel.program, asked, source.size, source.size)
    bands = Bands.new(kernel, picture, least_size)

    // The target starts as the source, so it should end up the same as the buffer used in place.
    var apart = copy source, in_place = copy source
    bands.convert(source, edit apart)
    bands.convert_in_place(edit in_place)
    wanted = model.converted_rows(source, source, asked, from, to)
    expect apart == wanted
    expect in_place == wanted
  }
}
