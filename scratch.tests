import random

import ./repack { Rows }
import ./testing/pictures { expect_converted, expect_converted_in_place, plan_between }

test "a row of any size is copied whole" {
  size = each(0..(most_pieces + 1) * piece_size)
  source = List.filled_by(size, i => u8(i + 1))
  var target = List.filled(size, u8(0))
  copy_row(source, edit target)
  expect target == source
}

test "pictures that just fit a scratch buffer, or just don't, agree with the plain version" {
  var rng = random.new(1)
  (from_size, to_size) = each([(1, 1), (2, 1), (3, 4), (8, 5)])
  plan = plan_between(edit rng, from_size, to_size)
  buffer_size = each(1..=capacity / smallest_size) * smallest_size
  count = buffer_size * plan.pixels_per_word() / 8
  for (width, height) in [(count, 1), (count / 2, 2), (1, count), (1, count + 1)] {
    rows = Rows { width, height, target_stride: 8 * width + 1 }
    expect_converted(edit rng, plan, rows)
    expect_converted_in_place(edit rng, plan, rows)
  }
}
