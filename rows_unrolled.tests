// Pictures whose plans have an unrolled form, or nearly do.

import random

import ./repack { Layout, Plan, Rows }
import ./scratch
import ./testing/pictures { expect_converted, expect_converted_in_place }
import ./testing/samples

test "every form agrees with the plain version, in short rows and in long ones" {
  var rng = random.new(1)
  (from, to) = each(samples.pairs_for_all_forms())
  for width in [3, 37, scratch.capacity / 4 + 1] {
    rows = Rows { width, height: 2, source_stride: 8 * width, target_stride: 8 * width }
    expect_converted(edit rng, Plan.new(from, to), rows)
    expect_converted_in_place(edit rng, Plan.new(from, to), rows)
  }
}

test "rows keep full brightness where a plan moves almost only whole bytes" {
  (source, target) = each(samples.almost_whole_bytes)
  plan = Plan.new(Layout.new(source, 0, 0, bits: 32), Layout.new(target, 0, 0, bits: 32))
  var bytes = u32(source).le_bytes()
  plan.convert_in_place(edit bytes, Rows { width: 1, height: 1 })
  expect bytes == u32(target).le_bytes()
}

test "layouts of whole and nearly whole bytes agree with the plain version" (seed: Int) {
  var rng = random.new(seed)
  for (from_size, to_size) in [(3, 4), (4, 3), (4, 4), (4, 8), (8, 4)] {
    from = samples.layout_of_bytes(edit rng, from_size)
    to = samples.layout_of_bytes(edit rng, to_size)
    expect_converted(edit rng, Plan.new(from, to), Rows { width: 17, height: 1 })
  }
}
