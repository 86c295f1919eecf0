import random

import ./repack { Plan, Rows }
import ./testing/pictures { expect_converted_in_place, plan_between }
import ./testing/samples

// Where the pixels grow and the stride shrinks, or the reverse, neither direction is safe by
// itself.
test "in place, pixels and strides can each grow or shrink" {
  var rng = random.new(1)
  (small, large) = (samples.rgb565(), samples.argb8888())
  plan = if each(true, false) { Plan.new(small, large) } else { Plan.new(large, small) }
  width = scratch.capacity * 3 / 4
  padding = each(0, 1, 1000)
  (tight, loose) = (4 * width, 4 * width + padding)
  for (source_stride, target_stride) in [(tight, loose), (loose, tight)] {
    expect_converted_in_place(edit rng, plan, Rows {
      width,
      height: 4,
      source_stride,
      target_stride,
    })
  }
}

test "in place, long rows of every pair of sizes agree with the plain version" {
  var rng = random.new(1)
  from_size = each(1..=8)
  for to_size in 1..=8 {
    plan = plan_between(edit rng, from_size, to_size)
    width = scratch.capacity * plan.pixels_per_word() / 16 + 1 + rng.below(9)
    expect_converted_in_place(edit rng, plan, Rows { width, height: 2 })
    expect_converted_in_place(edit rng, plan, Rows {
      width,
      height: 2,
      source_stride: width * from_size + 3,
      target_stride: width * to_size + 3,
    })
  }
}
