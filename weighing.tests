import random { Rng }

import ./repack { Plan }
import ./testing/model
import ./testing/samples { argb8888, ga44, ga88, gray }

fn converted(pixel: u64, from: Layout, to: Layout) -> u64 {
  Plan.new(from, to).convert_pixel(pixel)
}

test "ARGB8888 to gray, worked by hand" {
  plan = Plan.new(argb8888(), gray(8))
  expect plan.convert_pixel(0xffff_0000) == 0x4c
  expect plan.convert_pixel(0xff00_ff00) == 0x96
  expect plan.convert_pixel(0xff00_00ff) == 0x1d
  expect plan.convert_pixel(0xffff_ffff) == 0xff

  // Opacity never darkens a gray.
  expect plan.convert_pixel(0x0080_8080) == 0x80

  // This weighs exactly 52.5.
  expect plan.convert_pixel(0xff01_35b9) == 0x35
}

test "the colors are widened first" {
  expect converted(0x8410, samples.rgb565(), gray(8)) == 0x83
  expect converted(0xffff_0000, argb8888(), gray(16)) == 0x4c8b
  expect converted(0xffff_0000, argb8888(), gray(64)) == 0x4c8b_0000_0000_0000
  expect converted(0xffff_ffff, argb8888(), gray(64)) == 0xffff_ffff_ffff_ffff
}

test "the gray is narrowed last" {
  expect converted(0x7ff8_0000, samples.argb2101010(), gray(10)) == 606
  expect converted(0x7ff8_0000, samples.argb2101010(), ga88()) == 0x5597
  expect converted(0x80ff_0000, argb8888(), ga44()) == 0x84
  expect converted(0xffff_0000, argb8888(), gray(1)) == 0
  expect converted(0xff00_ff00, argb8888(), gray(1)) == 1
}

test "a missing color is 0, and the weights stay the same" {
  expect converted(0xffff, Layout.new(0x00ff, 0xff00, 0), gray(8)) == 0xe2
  expect converted(0x7f, Layout.new(0, 0, 0, 0xff), ga88()) == 0x7f00
}

test "from color to gray, the groups are opacity's, and a word has at most two pixels" {
  expect Plan.new(argb8888(), gray(8)).shift_groups() == 0
  expect Plan.new(argb8888(), ga88()).shift_groups() == 1
  expect Plan.new(samples.rgb332(), gray(8)).pixels_per_word() == 2
  expect Plan.new(argb8888(), gray(32)).pixels_per_word() == 2
  expect Plan.new(samples.argb16161616(), gray(8)).pixels_per_word() == 1
}

test "any pixel's gray agrees with the plain version" (seed: Int, pixel: u64) {
  var rng = random.new(seed)
  for _ in 0..20 {
    (from, to) = (samples.any_layout(edit rng), samples.any_gray(edit rng))
    for tried in [pixel, rng.next(), u64.max_value()] {
      expect converted(tried, from, to) == model.converted(tried, from, to)
    }
  }
}

test "every width of a color agrees with the plain version, in every width of gray" {
  var rng = random.new(1)
  for color_width in 1..=64 {
    for gray_width in 1..=64 {
      (from, to) = (Layout.new(0, model.full(color_width), 0), gray(gray_width))
      pixel = rng.next()
      expect converted(pixel, from, to) == model.converted(pixel, from, to)
    }
  }
}

// Returns a layout whose three colors each have `least` bits or more.
fn colors_of_at_least(edit rng: Rng, least: Int) -> Layout {
  var widths = [least, least, least, 0]
  for i in 0..3 {
    widths[i] += rng.below(2) * rng.below(min(64 - widths.sum(), 12) + 1)
  }

  samples.layout_with(edit rng, widths, widths.sum().ceil_div(8))
}

test "a gray survives a round trip through colors that are at least as wide" (seed: Int) {
  var rng = random.new(seed)
  for width in 1..=21 {
    (color, pixel) = (colors_of_at_least(edit rng, width), rng.next() & model.full(width))
    expect converted(converted(pixel, gray(width), color), color, gray(width)) == pixel
  }
}

test "white is full gray, and black is 0" (seed: Int) {
  var rng = random.new(seed)
  (from, to) = (colors_of_at_least(edit rng, 1 + rng.below(21)), samples.any_gray(edit rng))
  white = from.red | from.green | from.blue
  expect converted(white, from, to) & to.gray == to.gray
  expect converted(~white, from, to) & to.gray == 0
}

test "three equal colors give what a gray of that width and value does" (seed: Int) {
  var rng = random.new(seed)
  for width in 1..=21 {
    (full, to) = (model.full(width), samples.any_gray(edit rng))
    from = Layout.new(full << (2 * width), full << width, full)
    value = rng.next() & full
    pixel = (value << (2 * width)) | (value << width) | value
    expect converted(pixel, from, to) == converted(value, gray(width), to)
  }
}

test "a brighter color never makes the gray darker" (seed: Int, pixel: u64) {
  var rng = random.new(seed)
  (from, to) = (samples.any_layout(edit rng), samples.any_gray(edit rng))
  for mask in [from.red, from.green, from.blue] {
    if pixel & mask == mask { continue }
    brighter = pixel + (u64(1) << mask.trailing_zeros())
    expect converted(brighter, from, to) & to.gray >= converted(pixel, from, to) & to.gray
  }
}
