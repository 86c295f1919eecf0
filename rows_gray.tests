// Pictures to and from gray.

import random

import ./repack { Plan, Rows }
import ./testing/pictures { any_rows, expect_converted, expect_converted_in_place }
import ./testing/samples

test "a corner of a larger gray picture, worked by hand" {
  whole: List<u8> = [0x01, 0x02, 0x03, 0x04, 0x00, 0x80, 0x05, 0xff, 0x07]
  rows = Rows { width: 2, height: 2, source_stride: 3, target_stride: 6 }
  var target = [u8(0xee); 10]
  Plan.new(samples.gray(8), samples.rgb565()).convert_rows(whole[4..], edit target, rows)
  expect target == [0x00, 0x00, 0x10, 0x84, 0xee, 0xee, 0xff, 0xff, 0x41, 0x08]
}

test "gray grows to color in place, on one core or several, unless it won't fit" {
  plan = Plan.new(samples.gray(8), samples.rgb565())
  rows = Rows { width: 2, height: 2, source_stride: 3, target_stride: 5 }
  before: List<u8> = [0x00, 0x80, 0xee, 0xff, 0x07, 0xee, 0xee, 0xee, 0xee, 0xee]
  var one = copy before, several = copy before
  expect plan.convert_in_place(edit one[..8], rows) fails :buffer_too_short(:target)
  expect plan.convert_in_place_in_parallel(edit several[..8], rows) fails :buffer_too_short(:target)
  expect one == before and several == before

  plan.convert_in_place(edit one, rows)
  plan.convert_in_place_in_parallel(edit several, rows)
  expect one == [0x00, 0x00, 0x10, 0x84, 0x07, 0xff, 0xff, 0x41, 0x08, 0xee]
  expect several == one
}

test "color shrinks to gray in place, on one core or several" {
  plan = Plan.new(samples.rgb565(), samples.gray(8))
  rows = Rows { width: 2, height: 2, source_stride: 5, target_stride: 3 }
  var one: List<u8> = [0x00, 0xf8, 0xe0, 0x07, 0xee, 0x1f, 0x00, 0xff, 0xff], several = copy one
  plan.convert_in_place(edit one, rows)
  plan.convert_in_place_in_parallel(edit several, rows)
  expect one == [0x4c, 0x96, 0xe0, 0x1d, 0xff, 0x1f, 0x00, 0xff, 0xff]
  expect several == one
}

test "any picture from gray agrees with the plain version, apart and in place" (seed: Int) {
  var rng = random.new(seed)
  from = samples.any_gray(edit rng)
  to = if rng.below(4) == 0 { samples.any_gray(edit rng) } else { samples.any_layout(edit rng) }
  plan = Plan.new(from, to)
  rows = any_rows(edit rng, plan)
  expect_converted(edit rng, plan, rows)
  expect_converted_in_place(edit rng, plan, rows)
}

test "any picture to gray agrees with the plain version, apart and in place" (seed: Int) {
  var rng = random.new(seed)
  plan = Plan.new(samples.any_layout(edit rng), samples.any_gray(edit rng))
  rows = any_rows(edit rng, plan)
  expect_converted(edit rng, plan, rows)
  expect_converted_in_place(edit rng, plan, rows)
}

// Sums are 32 bits up to a working width of 16, and white makes the largest of them.
test "every pair of pixel sizes agrees with the plain version, to and from gray" {
  var rng = random.new(1)
  (color_size, width) = (each(1..=8), each(7, 16, 17))
  for gray_size in 1..=8 {
    color = samples.uneven_colors(edit rng, width, color_size)
    gray = samples.gray_on_top(min(width, 8 * gray_size), gray_size)
    for plan in [Plan.new(color, gray), Plan.new(gray, color)] {
      rows = Rows { width: 131, height: 2, target_stride: 8 * 131 + 1 }
      expect_converted(edit rng, plan, rows)
      expect_converted_in_place(edit rng, plan, rows)
    }

    var white = [u8(0xff); 8]
    Plan.new(color, gray).convert_in_place(edit white, Rows { width: 1, height: 1 })
    expect white == [u8(0xff); 8]
  }
}
