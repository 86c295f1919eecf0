// Pictures with pixels of over 32 bits, whose plans have no unrolled form.

import random

import ./repack { Layout, Plan, Rows }
import ./testing/pictures { expect_converted, expect_converted_in_place }
import ./testing/samples

fn expect_sprite(from: Layout, to: Layout, pixel: u64, wanted: u64) {
  (plan, source_stride) = (Plan.new(from, to), 9 * from.size + 8)
  rows = Rows { width: 9, height: 8, source_stride, target_stride: 80, flip: each(false, true) }
  var source = List.filled(8 * 80, u8(0xee)), target = copy source
  for i in 0..72 {
    source[i / 9 * source_stride..].chunk(i % 9, from.size).copy_from(pixel.le_bytes()[..from.size])
  }

  plan.convert_rows(source, edit target, rows)
  plan.convert_in_place(edit source, rows)
  for i in 0..72 {
    at = i / 9 * 80 + i % 9 * 8
    expect target.le64(at) == wanted and source.le64(at) == wanted
  }
}

test "a padded sprite from gray to three widths of color" {
  (from, to) = samples.gray_to_uneven_colors()
  expect_sprite(from, to, 0xffff_8000, 0x00ff_0200_0400_0800)
}

test "a padded sprite between two uneven layouts of 64 bits" {
  (from, to) = samples.uneven_colors_to_others()
  expect_sprite(from, to, u64.max_value(), 0xfff0_7fff_0000_0000)
}

test "a padded sprite from ARGB2101010 to 16 bits a channel" {
  expect_sprite(samples.argb2101010(), samples.abgr16161616(), 0x7ff8_0000, 0x5555_0000_8020_ffff)
}

test "wide pixels agree with the plain version, however much of their last block they fill" {
  var rng = random.new(1)
  colors = samples.uneven_colors(edit rng, 13, 8)
  gray = samples.gray_on_top(16, 5)
  (from, to) = each([(samples.argb16161616(), colors), (gray, colors), (colors, gray)])
  plan = Plan.new(from, to)
  for width in 1..=100 {
    rows = Rows { width, height: 3, target_stride: 8 * width + 1 }
    expect_converted(edit rng, plan, rows)
    expect_converted_in_place(edit rng, plan, rows)
  }
}
