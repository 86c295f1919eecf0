import random

import ./testing/model
import ./planner
import ./testing/samples
import ./tiling { Rows }

test "bands of any height agree with the plain version, apart and in place" (seed: Int) {
  var rng = random.new(seed)
  (from, to) = (samples.any_layout(edit rng), samples.any_layout(edit rng))
  (width, height) = (rng.below(40), rng.below(50))
  var source_stride = width * from.size + rng.below(3) * rng.below(4 * width + 1)
  var target_stride = width * to.size + rng.below(3) * rng.below(4 * width + 1)
  if rng.below(4) == 0 {
    source_stride = max(source_stride, target_stride)
    target_stride = source_stride
  }

  rows = Rows { width, height, source_stride, target_stride }
  source = rng.bytes(
    max(model.extent(rows, from.size, source_stride), model.extent(rows, to.size, target_stride))
  )
  kernel = Kernel.new(planner.program_for(from, to))
  bands = Bands.new(kernel, Picture.new(kernel, rows, source.size, source.size), 1 + rng.below(400))

  // The target starts as the source, so that it should end up the same as the buffer used in place.
  var apart = copy source, in_place = copy source
  bands.convert(source, edit apart)
  bands.convert_in_place(edit in_place)
  wanted = model.converted_rows(source, source, rows, from, to)
  expect apart == wanted
  expect in_place == wanted
}
