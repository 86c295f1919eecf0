import random

import ./testing/model
import ./testing/samples

test "pixels worked by hand" {
  expect Plan.new(samples.rgb565(), samples.argb8888()).convert_pixel(0x8408) == 0xff84_8242
  expect Plan.new(samples.argb8888(), samples.rgb565()).convert_pixel(0x1205_0304) == 0x0820
  expect Plan.new(samples.argb8888(), samples.abgr8888()).convert_pixel(0x1122_3344) == 0x1144_3322
  expect Plan.new(samples.argb4444(), samples.xrgb8888()).convert_pixel(0x1234) == 0x0022_3344
}

test "a spare byte isn't taken for opacity" {
  expect Plan.new(samples.xrgb8888(), samples.argb8888()).convert_pixel(0x1122_3344) == 0xff22_3344
}

test "a layout with only opacity, worked by hand" {
  opacity = Layout.new(0, 0, 0, 0xff)
  expect Plan.new(opacity, samples.argb8888()).convert_pixel(0x7f) == 0x7f00_0000
  expect Plan.new(opacity, samples.rgb565()).convert_pixel(0x7f) == 0x0000
  expect Plan.new(samples.rgb565(), opacity).convert_pixel(0x1234) == 0xff
}

test "a second plan swaps RGB565's bytes for a big-endian display" {
  swap = Plan.new(Layout.new(0xff00, 0x00ff, 0), Layout.new(0x00ff, 0xff00, 0))
  red_and_green: List<u8> = [0, 0, 0xff, 0xff, 0, 0xff, 0, 0xff]
  rows = Rows { width: 2, height: 1 }
  var frame = [u8(0); 4]
  Plan.new(samples.argb8888(), samples.rgb565()).convert_rows(red_and_green, edit frame, rows)
  swap.convert_in_place(edit frame, rows)
  expect frame == [0xf8, 0x00, 0x07, 0xe0]
}

test "channels that move the same distance travel together" {
  expect Plan.new(samples.argb8888(), samples.argb8888()).shift_groups() == 1
  expect Plan.new(samples.argb8888(), samples.abgr8888()).shift_groups() == 3
  expect Plan.new(samples.rgb565(), samples.argb1555()).shift_groups() == 2
  expect Plan.new(samples.rgb565(), samples.argb8888()).shift_groups() == 5
}

test "small pixels are converted several to a word" {
  expect Plan.new(samples.rgb332(), samples.rgb332()).pixels_per_word() == 8
  expect Plan.new(samples.rgb332(), samples.rgb565()).pixels_per_word() == 4
  expect Plan.new(samples.rgb888(), samples.rgb565()).pixels_per_word() == 2
  expect Plan.new(samples.rgb565(), samples.argb16161616()).pixels_per_word() == 1
}

test "any pixel of any layout agrees with the plain version" (seed: Int, pixel: u64) {
  var rng = random.new(seed)
  for _ in 0..20 {
    from = samples.any_layout(edit rng)
    to = samples.any_layout(edit rng)
    plan = Plan.new(from, to)
    for tried in [pixel, rng.next(), rng.next()] {
      expect plan.convert_pixel(tried) == model.converted(tried, from, to)
    }
  }
}

test "every pair of channel widths agrees with the plain version, and survives a round trip" {
  var rng = random.new(1)
  for narrow_width in 1..=64 {
    for wide_width in narrow_width..=64 {
      narrow = Layout.new(model.full(narrow_width), 0, 0)
      wide = Layout.new(model.full(wide_width) << (64 - wide_width), 0, 0)
      (widen, back) = (Plan.new(narrow, wide), Plan.new(wide, narrow))
      for pixel in [0, 1, rng.next() & narrow.red, narrow.red - 1, narrow.red] {
        expect widen.convert_pixel(pixel) == model.converted(pixel, narrow, wide)
        expect back.convert_pixel(widen.convert_pixel(pixel)) == pixel
      }
    }
  }
}

test "every 16-bit pixel survives a round trip" {
  narrow = each(samples.rgb565(), samples.argb1555())
  wide = each(samples.argb8888(), samples.argb2101010())
  (widen, back) = (Plan.new(narrow, wide), Plan.new(wide, narrow))
  for pixel in 0..1 << 16 {
    expect back.convert_pixel(widen.convert_pixel(u64(pixel))) == u64(pixel)
  }
}

test "widening any layout and narrowing it again returns the channels" (seed: Int, pixel: u64) {
  var rng = random.new(seed)
  for _ in 0..20 {
    size = 1 + rng.below(8)
    wide_widths = samples.any_widths(edit rng, size)
    var narrow_widths = copy wide_widths
    for edit width in narrow_widths { width -= rng.below(max(width, 1)) }
    wide = samples.layout_with(edit rng, wide_widths, size)
    narrow = samples.layout_with(edit rng, narrow_widths, narrow_widths.sum().ceil_div(8))

    widened = Plan.new(narrow, wide).convert_pixel(pixel)
    used = narrow.red | narrow.green | narrow.blue | narrow.alpha
    expect Plan.new(wide, narrow).convert_pixel(widened) == pixel & used
  }
}

test "full stays full whatever is beside it, and a missing opacity is full" (
  seed: Int,
  pixel: u64,
) {
  var rng = random.new(seed)
  for _ in 0..20 {
    from = samples.any_layout(edit rng)
    to = samples.any_layout(edit rng)
    plan = Plan.new(from, to)
    for channel in Channel.all {
      if from.mask(channel) == 0 and channel != :alpha { continue }
      expect plan.convert_pixel(pixel | from.mask(channel)) & to.mask(channel) == to.mask(channel)
    }
  }
}

test "gray to gray, worked by hand" {
  plan = Plan.new(samples.gray(16), samples.ga88())
  expect plan.convert_pixel(0x0080) == 0xff00
  expect plan.convert_pixel(0x0081) == 0xff01
  expect plan.convert_pixel(0x8080) == 0xff80
}

test "gray to color, worked by hand" {
  expect Plan.new(samples.gray(8), samples.argb8888()).convert_pixel(0x80) == 0xff80_8080
  expect Plan.new(samples.ga44(), samples.argb8888()).convert_pixel(0x5a) == 0x55aa_aaaa

  plan = Plan.new(samples.gray(8), samples.rgb565())
  expect plan.convert_pixel(0x80) == 0x8410
  expect plan.convert_pixel(0x07) == 0x0841
  expect plan.convert_pixel(0xff) == 0xffff
}

test "opacity comes through whole where it travels with rounded colors" (pixel: u64) {
  (from, to) = samples.opacity_in_two_forks()
  expect Plan.new(from, to).convert_pixel(pixel) == model.converted(pixel, from, to)
}

test "any gray pixel agrees with the plain version, in gray and in color" (seed: Int, pixel: u64) {
  var rng = random.new(seed)
  for _ in 0..20 {
    from = samples.any_gray(edit rng)
    for to in [samples.any_gray(edit rng), samples.any_layout(edit rng)] {
      expect Plan.new(from, to).convert_pixel(pixel) == model.converted(pixel, from, to)
    }
  }
}
