// Pictures in color, whichever way they go.

import random

import ./repack { Plan, Rows }
import ./testing/pictures { any_rows, expect_converted, expect_converted_in_place, plan_between }
import ./testing/samples

test "padded rows, worked by hand" {
  var target = [u8(7); 10]
  rows = Rows { width: 1, height: 2, source_stride: 3, target_stride: 6 }
  Plan.new(samples.rgb565(), samples.argb8888())
    .convert_rows([0, 0xf8, 9, 0x1f, 0], edit target, rows)
  expect target == [0, 0, 255, 255, 7, 7, 255, 0, 0, 255]
}

test "every pair of pixel sizes agrees with the plain version" {
  var rng = random.new(1)
  for from_size in 1..=8 {
    for to_size in 1..=8 {
      plan = plan_between(edit rng, from_size, to_size)
      for width in [1, 33, 131, 259] {
        expect_converted(edit rng, plan, Rows { width, height: 3, target_stride: 8 * width + 1 })
      }
    }
  }
}

test "any picture agrees with the plain version, and its padding is left alone" (seed: Int) {
  var rng = random.new(seed)
  (from_size, to_size) = (1 + rng.below(8), 1 + rng.below(8))
  plan = plan_between(edit rng, from_size, to_size)
  rows = any_rows(edit rng, plan)
  expect_converted(edit rng, plan, rows)
}

test "any picture comes out the same in place" (seed: Int) {
  var rng = random.new(seed)
  (from_size, to_size) = (1 + rng.below(8), 1 + rng.below(8))
  plan = plan_between(edit rng, from_size, to_size)
  rows = any_rows(edit rng, plan)
  expect_converted_in_place(edit rng, plan, rows)
}

test "the common layouts agree with the plain version, as rectangles and in place" {
  var rng = random.new(1)
  other = each(samples.partners_of_argb8888())
  for plan in [Plan.new(samples.argb8888(), other), Plan.new(other, samples.argb8888())] {
    for width in [7, 8, 15, 16, 17, 200] {
      rows = Rows { width, height: 4, source_stride: 1792, target_stride: 1792 }
      expect_converted(edit rng, plan, rows)
      expect_converted_in_place(edit rng, plan, rows)
    }

    expect_converted_in_place(edit rng, plan, Rows { width: 33, height: 33 })
  }
}

test "the common formats agree with the plain version, with their channels in any order" (
  seed: Int,
) {
  var rng = random.new(seed)
  (widths, size) = samples.common_formats[rng.below(samples.common_formats.size)]
  other = samples.layout_with(edit rng, widths, size)
  bytes = samples.layout_with(edit rng, [8, 8, 8, 8], 4)
  plan = if rng.below(2) == 0 { Plan.new(bytes, other) } else { Plan.new(other, bytes) }
  rows = any_rows(edit rng, plan)
  expect_converted(edit rng, plan, rows)
  expect_converted_in_place(edit rng, plan, rows)
}
