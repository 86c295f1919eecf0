import random

import ./testing/calls { Call }
import ./testing/model
import ./repack { Layout, Plan, Rows, RowsError }
import ./testing/samples

// Flips the source into a buffer that's full of ee, on one core and on several.
fn expect_flipped(from: Layout, to: Layout, rows: Rows, source: [u8], wanted: [u8]) {
  for call in [Call.apart, Call.apart_in_parallel] {
    var target = List.filled(wanted.size, u8(0xee))
    expect call.run(Plan.new(from, to), source, edit target, Rows { ..rows, flip: true }) is none
    expect target == wanted
  }
}

const red_green_blue_white: List<u8> = [0x00, 0xf8, 0xe0, 0x07, 0x1f, 0x00, 0xff, 0xff]

test "a flip reverses the rows, and not the pixels within them" {
  rows = Rows { width: 2, height: 2 }
  expect_flipped(samples.rgb565(), samples.argb8888(), rows, red_green_blue_white, [
    0xff, 0x00, 0x00, 0xff, 0xff, 0xff, 0xff, 0xff,
    0x00, 0x00, 0xff, 0xff, 0x00, 0xff, 0x00, 0xff,
  ])
}

test "a BMP's rows are flipped, with or without the last one's padding" {
  bmp: List<u8> = [0xff, 0x00, 0x00, 0x77, 0x00, 0xff, 0x00, 0x77, 0x00, 0x00, 0xff, 0x77]
  rows = Rows { width: 1, height: 3, source_stride: 4 }
  wanted: List<u8> = [0x00, 0xf8, 0xe0, 0x07, 0x1f, 0x00]
  expect_flipped(samples.rgb888(), samples.rgb565(), rows, bmp[..each(12, 11)], wanted)
}

test "a flip to gray leaves the target's padding alone" {
  source: List<u8> = [
    0x00, 0x00, 0xff, 0xff, 0x00, 0xff, 0x00, 0xff,
    0xff, 0x00, 0x00, 0xff, 0xff, 0xff, 0xff, 0xff,
  ]
  rows = Rows { width: 2, height: 2, target_stride: 3 }
  expect_flipped(samples.argb8888(), samples.gray(8), rows, source, [0x1d, 0xff, 0xee, 0x4c, 0x96])
}

test "a flip from gray" {
  rows = Rows { width: 1, height: 4 }
  wanted: List<u8> = [0xff, 0xff, 0x10, 0x84, 0x41, 0x08, 0x00, 0x00]
  expect_flipped(samples.gray(8), samples.rgb565(), rows, [0x00, 0x07, 0x80, 0xff], wanted)
}

test "a flip within one layout still clears the spare bits" {
  (xrgb, rows) = (samples.xrgb8888(), Rows { width: 1, height: 2 })
  expect_flipped(xrgb, xrgb, rows, [1, 2, 3, 4, 5, 6, 7, 8], [5, 6, 7, 0, 1, 2, 3, 0])
}

test "a flip changes nothing for one row, or none" {
  (from, to) = (samples.rgb565(), samples.argb8888())
  wanted: List<u8> = [0x00, 0x00, 0xff, 0xff, 0x00, 0xff, 0x00, 0xff]
  expect_flipped(from, to, Rows { width: 2, height: 1 }, [0x00, 0xf8, 0xe0, 0x07], wanted)
  expect_flipped(from, to, Rows { width: 2, height: 0 }, [], [])
}

test "a flip of enormous sizes with no pixels returns at once" {
  huge = 1 << 56
  rows = each([
    Rows { width: huge, height: 0, flip: true },
    Rows { width: 0, height: huge, flip: true },
    Rows { width: 0, height: huge, source_stride: huge, target_stride: huge, flip: true },
  ])

  var bytes = List<u8>()
  plan = Plan.new(samples.rgb565(), samples.argb8888())
  expect each(Call.all).run(plan, [], edit bytes, rows) is none
}

test "flipped rows that don't fit are refused, and nothing is written" {
  (plan, call) = (Plan.new(samples.rgb565(), samples.argb8888()), each(Call.all))
  rows = Rows { width: 2, height: 2, flip: true }
  overlapping = Rows { ..rows, source_stride: 3 }
  source = red_green_blue_white
  var target = [u8(0xee); 16]
  expect call.run(plan, source, edit target[..15], rows) == :buffer_too_short(:target)
  expect call.run(plan, source, edit target, overlapping) == :stride_too_short(:source)
  expect target == [u8(0xee); 16]
}

test "a flip in place moves only pixels, and the bytes between them stay" {
  var bytes: List<u8> = [0x00, 0xa1, 0x80, 0xa2, 0xff, 0xa3, 0xa4, 0xa5, 0xa6]
  rows = Rows { width: 1, height: 3, source_stride: 2, target_stride: 3, flip: true }
  plan = Plan.new(samples.gray(8), samples.rgb565())
  expect each(Call.in_place, Call.in_place_in_parallel).run(plan, [], edit bytes, rows) is none
  expect bytes == [0xff, 0xff, 0x80, 0x10, 0x84, 0xa3, 0x00, 0x00, 0xa6]
}

test "a flip in place from 48 bits to 24 leaves the end of the source as it was" {
  var bytes: List<u8> = [0x80, 0x00, 0x81, 0x00, 0xff, 0xff, 0x7f, 0x80, 0x80, 0x80, 0x00, 0x00]
  rows = Rows { width: 1, height: 2, flip: true }
  plan = Plan.new(Layout.new(0xffff_0000_0000, 0xffff_0000, 0xffff), samples.rgb888())
  expect each(Call.in_place, Call.in_place_in_parallel).run(plan, [], edit bytes, rows) is none
  expect bytes == [0x80, 0x80, 0x00, 0x00, 0x01, 0xff, 0x7f, 0x80, 0x80, 0x80, 0x00, 0x00]
}

test "a flipped picture has the unflipped one's rows, in the opposite order" (seed: Int) {
  var rng = random.new(seed)
  from = if rng.below(3) == 0 { samples.any_gray(edit rng) } else { samples.any_layout(edit rng) }
  to = if rng.below(3) == 0 { samples.any_gray(edit rng) } else { samples.any_layout(edit rng) }
  (plan, width, height) = (Plan.new(from, to), 1 + rng.below(80), 1 + rng.below(20))
  row_size = width * to.size
  source_stride = width * from.size + rng.below(2) * rng.below(9)
  target_stride = row_size + rng.below(2) * rng.below(9)
  rows = Rows { width, height, source_stride, target_stride }
  source = rng.bytes(
    max(model.extent(rows, from.size, source_stride), model.extent(rows, to.size, target_stride))
  )
  for call in Call.all {
    var plain = copy source, flipped = copy source
    expect call.run(plan, source, edit plain, rows) is none
    expect call.run(plan, source, edit flipped, Rows { ..rows, flip: true }) is none
    for y in 0..height {
      expect flipped[y * target_stride..][..row_size]
        == plain[(height - 1 - y) * target_stride..][..row_size]
    }
  }
}

fn refusal(call: Call, plan: Plan, rows: Rows, sizes: (Int, Int)) -> RowsError? {
  var target = List.filled(sizes.1, u8(0))
  call.run(plan, List.filled(sizes.0, u8(0)), edit target, rows)
}

// The sizes lie on both sides of each limit, so that several reasons often apply at once.
test "a flip never changes whether rows are refused, or why" {
  (plan, call) = (Plan.new(samples.rgb565(), samples.rgb888()), each(Call.all))
  (width, height) = (each(0, 2), each(0..4))
  for (source_stride, target_stride) in [(3, 5), (3, 6), (4, 5), (4, 6), (9, 6), (4, 9)] {
    rows = Rows { width, height, source_stride, target_stride }
    source_size = model.extent(rows, 2, source_stride)
    target_size = model.extent(rows, 3, target_stride)
    for (source_lacks, target_lacks) in [(0, 0), (0, 1), (1, 0), (1, 1)] {
      sizes = (max(source_size - source_lacks, 0), max(target_size - target_lacks, 0))
      expect refusal(call, plan, Rows { ..rows, flip: true }, sizes)
        == refusal(call, plan, rows, sizes)
    }
  }
}
