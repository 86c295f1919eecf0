import random { Rng }

import ./testing/calls { Call }
import ./testing/model
import ./repack { Layout, Plan, Rows, RowsError }
import ./testing/samples

fn plan_between(edit rng: Rng, from_size: Int, to_size: Int) -> Plan {
  from = samples.layout_of_size(edit rng, from_size)
  to = samples.layout_of_size(edit rng, to_size)
  Plan.new(from, to)
}

fn any_stride(edit rng: Rng, row_size: Int) -> Size? {
  match rng.below(4) {
    0 => none
    1 => row_size + rng.below(9)
    else => row_size + rng.below(4 * row_size + 1)
  }
}

// Returns a picture of up to a few tiles, whose rows may be narrower or wider than one.
fn any_rows(edit rng: Rng, plan: Plan) -> Rows {
  capacity = scratch_size * plan.pixels_per_word() / 8
  widths = [rng.below(4), rng.below(70), capacity - 1 + rng.below(3), rng.below(2 * capacity + 9)]
  width = widths[rng.below(4)]
  height = rng.below(3 + 2 * capacity / max(width, 1))
  source_stride = any_stride(edit rng, width * plan.from.size)
  target_stride = any_stride(edit rng, width * plan.to.size)
  Rows { width, height, source_stride, target_stride }
}

// This and `expect_converted_in_place` try each picture with and without a flip.
fn expect_converted(edit rng: Rng, plan: Plan, rows: Rows) {
  source = rng.bytes(model.extent(rows, plan.from.size, rows.source_stride))
  spare = 9 * rng.below(2)
  before = rng.bytes(model.extent(rows, plan.to.size, rows.target_stride) + spare)
  for asked in [rows, Rows { ..rows, flip: true }] {
    var target = copy before
    plan.convert_rows(source, edit target, asked)
    expect target == model.converted_rows(source, before, asked, plan.from, plan.to)
  }
}

test "padded rows, worked by hand" {
  var target = [u8(7); 10]
  rows = Rows { width: 1, height: 2, source_stride: 3, target_stride: 6 }
  Plan.new(samples.rgb565(), samples.argb8888())
    .convert_rows([0, 0xf8, 9, 0x1f, 0], edit target, rows)
  expect target == [0, 0, 255, 255, 7, 7, 255, 0, 0, 255]
}

test "every pair of pixel sizes agrees with the plain version" {
  var rng = random.new(1)
  for from_size in 1..=8 {
    for to_size in 1..=8 {
      plan = plan_between(edit rng, from_size, to_size)
      for width in [1, 33, 131, 259] {
        expect_converted(edit rng, plan, Rows { width, height: 3, target_stride: 8 * width + 1 })
      }
    }
  }
}

test "any picture agrees with the plain version, and its padding is left alone" (seed: Int) {
  var rng = random.new(seed)
  (from_size, to_size) = (1 + rng.below(8), 1 + rng.below(8))
  plan = plan_between(edit rng, from_size, to_size)
  rows = any_rows(edit rng, plan)
  expect_converted(edit rng, plan, rows)
}

test "rows that overlap or don't fit are refused, and nothing is written" {
  plan = Plan.new(samples.rgb565(), samples.argb8888())
  source = [u8(0); 12]
  var target = [u8(7); 24]
  rows = Rows { width: 3, height: 2 }
  expect plan.convert_rows(source, edit target, Rows {
    ..rows,
    source_stride: 5,
  }) fails :stride_too_short(:source)

  expect plan.convert_rows(source, edit target, Rows {
    ..rows,
    target_stride: 11,
  }) fails :stride_too_short(:target)

  expect plan.convert_rows(source[..11], edit target, rows) fails :buffer_too_short(:source)
  expect plan.convert_rows(source, edit target[..23], rows) fails :buffer_too_short(:target)
  expect plan.convert_rows(source, edit target, Rows {
    ..rows,
    target_stride: 13,
  }) fails :buffer_too_short(:target)

  expect target == [u8(7); 24]

  expect "{RowsError.stride_too_short(:source)}" == "the source stride is less than a row of pixels"
  expect "{RowsError.buffer_too_short(:target)}" == "the target rows don't fit in their buffer"
}

test "enormous sizes are refused unless the picture is empty" {
  plan = Plan.new(samples.argb16161616(), samples.argb16161616())
  huge = 1 << 56
  var target = [u8(0); 8]
  source = [u8(1); 8]
  expect plan.convert_rows(source, edit target, Rows {
    width: huge,
    height: huge,
  }) fails :buffer_too_short(:source)

  expect plan.convert_rows(source, edit target, Rows { width: huge, height: 0 }) succeeds
  no_rows = Rows { width: 64, height: 0, target_stride: 513 }
  expect plan.convert_rows(source, edit target, no_rows) succeeds
  expect plan.convert_rows(source, edit target, Rows {
    width: 0,
    height: huge,
    source_stride: huge,
  }) succeeds

  expect target == [u8(0); 8]

  plan.convert_rows(source, edit target, Rows {
    width: 1,
    height: 1,
    source_stride: huge,
    target_stride: huge,
  })

  expect target == source
}

fn expect_converted_in_place(edit rng: Rng, plan: Plan, rows: Rows) {
  source_bytes = model.extent(rows, plan.from.size, rows.source_stride)
  before = rng.bytes(max(source_bytes, model.extent(rows, plan.to.size, rows.target_stride)))
  for asked in [rows, Rows { ..rows, flip: true }] {
    var bytes = copy before
    plan.convert_in_place(edit bytes, asked)
    expect bytes == model.converted_rows(before, before, asked, plan.from, plan.to)
  }
}

test "any picture comes out the same in place" (seed: Int) {
  var rng = random.new(seed)
  (from_size, to_size) = (1 + rng.below(8), 1 + rng.below(8))
  plan = plan_between(edit rng, from_size, to_size)
  rows = any_rows(edit rng, plan)
  expect_converted_in_place(edit rng, plan, rows)
}

// Where the pixels grow and the stride shrinks, or the reverse, neither direction is safe by
// itself.
test "in place, pixels and strides can each grow or shrink" {
  var rng = random.new(1)
  (small, large) = (samples.rgb565(), samples.argb8888())
  plan = if each(true, false) { Plan.new(small, large) } else { Plan.new(large, small) }
  width = scratch_size * 3 / 4
  padding = each(0, 1, 1000)
  (tight, loose) = (4 * width, 4 * width + padding)
  for (source_stride, target_stride) in [(tight, loose), (loose, tight)] {
    expect_converted_in_place(edit rng, plan, Rows {
      width,
      height: 4,
      source_stride,
      target_stride,
    })
  }
}

test "in place, long rows of every pair of sizes agree with the plain version" {
  var rng = random.new(1)
  from_size = each(1..=8)
  for to_size in 1..=8 {
    plan = plan_between(edit rng, from_size, to_size)
    width = scratch_size * plan.pixels_per_word() / 16 + 1 + rng.below(9)
    expect_converted_in_place(edit rng, plan, Rows { width, height: 2 })
    expect_converted_in_place(edit rng, plan, Rows {
      width,
      height: 2,
      source_stride: width * from_size + 3,
      target_stride: width * to_size + 3,
    })
  }
}

test "pictures that just fit a scratch buffer, or just don't, agree with the plain version" {
  var rng = random.new(1)
  (from_size, to_size) = each([(1, 1), (2, 1), (3, 4), (8, 5)])
  plan = plan_between(edit rng, from_size, to_size)
  capacity = each(512, 1024, 2048, scratch_size) * plan.pixels_per_word() / 8
  for (width, height) in [(capacity, 1), (capacity / 2, 2), (1, capacity), (1, capacity + 1)] {
    rows = Rows { width, height, target_stride: 8 * width + 1 }
    expect_converted(edit rng, plan, rows)
    expect_converted_in_place(edit rng, plan, rows)
  }
}

test "the usual layouts agree with the plain version, as rectangles and in place" {
  var rng = random.new(1)
  other = each(samples.partners_of_argb8888())
  for plan in [Plan.new(samples.argb8888(), other), Plan.new(other, samples.argb8888())] {
    for width in [7, 8, 15, 16, 17, 200] {
      rows = Rows { width, height: 4, source_stride: 1792, target_stride: 1792 }
      expect_converted(edit rng, plan, rows)
      expect_converted_in_place(edit rng, plan, rows)
    }

    expect_converted_in_place(edit rng, plan, Rows { width: 33, height: 33 })
  }
}

test "the usual formats agree with the plain version, with their channels in any order" (
  seed: Int,
) {
  var rng = random.new(seed)
  (widths, size) = samples.usual_formats[rng.below(samples.usual_formats.size)]
  other = samples.layout_with(edit rng, widths, size)
  bytes = samples.layout_with(edit rng, [8, 8, 8, 8], 4)
  plan = if rng.below(2) == 0 { Plan.new(bytes, other) } else { Plan.new(other, bytes) }
  rows = any_rows(edit rng, plan)
  expect_converted(edit rng, plan, rows)
  expect_converted_in_place(edit rng, plan, rows)
}

test "every form agrees with the plain version, in short rows and in long ones" {
  var rng = random.new(1)
  (from, to) = each(samples.pairs_for_all_forms())
  for width in [3, 37, scratch_size / 4 + 1] {
    rows = Rows { width, height: 2, source_stride: 8 * width, target_stride: 8 * width }
    expect_converted(edit rng, Plan.new(from, to), rows)
    expect_converted_in_place(edit rng, Plan.new(from, to), rows)
  }
}

test "rows keep full brightness where a plan moves almost only whole bytes" {
  (source, target) = each(samples.almost_whole_bytes)
  plan = Plan.new(Layout.new(source, 0, 0, bits: 32), Layout.new(target, 0, 0, bits: 32))
  var bytes = u32(source).le_bytes()
  plan.convert_in_place(edit bytes, Rows { width: 1, height: 1 })
  expect bytes == u32(target).le_bytes()
}

test "layouts of whole and nearly whole bytes agree with the plain version" (seed: Int) {
  var rng = random.new(seed)
  for (from_size, to_size) in [(3, 4), (4, 3), (4, 4), (4, 8), (8, 4)] {
    from = samples.layout_of_bytes(edit rng, from_size)
    to = samples.layout_of_bytes(edit rng, to_size)
    expect_converted(edit rng, Plan.new(from, to), Rows { width: 17, height: 1 })
  }
}

test "a picture that won't fit in place is refused, and left as it was" {
  var bytes = [u8(7); 23]
  rows = Rows { width: 3, height: 2 }
  (small, large) = (samples.rgb565(), samples.argb8888())
  expect Plan.new(small, large).convert_in_place(edit bytes, rows) fails :buffer_too_short(:target)
  expect Plan.new(large, small).convert_in_place(edit bytes, rows) fails :buffer_too_short(:source)
  expect bytes == [u8(7); 23]
}

test "no size or stride makes a call panic, and all four accept the same rows" (
  rows: Rows,
  size: u8,
) {
  plan = Plan.new(samples.rgb565(), samples.rgb888())
  source = List.filled(8 * Int(size), u8(0xff))
  var refusals = List<RowsError?>()
  for call in Call.all {
    var target = copy source
    refusals.push(call.run(plan, source, edit target, rows))
  }

  expect refusals.all(refusal => refusal == refusals[0])
}

test "the parallel calls convert pictures of many bands, and leave the padding alone" {
  var rng = random.new(1)
  (small, large) = (samples.rgb565(), samples.argb8888())
  plan = if each(true, false) { Plan.new(small, large) } else { Plan.new(large, small) }
  flip = each(false, true)
  rows = Rows { width: 200, height: 100, source_stride: 200 * plan.from.size + 6, flip }
  source = rng.bytes(100 * 806)
  var apart = copy source, in_place = copy source
  plan.convert_rows_in_parallel(source, edit apart, rows)
  plan.convert_in_place_in_parallel(edit in_place, rows)
  wanted = model.converted_rows(source, source, rows, plan.from, plan.to)
  expect apart == wanted
  expect in_place == wanted
}

test "the parallel calls accept enormous sizes that take few bytes or none" {
  plan = Plan.new(samples.argb16161616(), samples.argb8888())
  huge = 1 << 56
  rows = each([
    Rows { width: huge, height: 0 },
    Rows { width: 0, height: huge, source_stride: huge },
    Rows { width: 1, height: 1, source_stride: huge, target_stride: huge - 1 },
  ])

  var bytes = [u8(0); 8]
  expect plan.convert_rows_in_parallel([u8(0); 8], edit bytes, rows) succeeds
  expect plan.convert_in_place_in_parallel(edit bytes, rows) succeeds
}

test "gray grows to color in place, on one core or several, unless it won't fit" {
  plan = Plan.new(samples.gray(8), samples.rgb565())
  rows = Rows { width: 2, height: 2, source_stride: 3, target_stride: 5 }
  before: List<u8> = [0x00, 0x80, 0xee, 0xff, 0x07, 0xee, 0xee, 0xee, 0xee, 0xee]
  var one = copy before, several = copy before
  expect plan.convert_in_place(edit one[..8], rows) fails :buffer_too_short(:target)
  expect plan.convert_in_place_in_parallel(edit several[..8], rows) fails :buffer_too_short(:target)
  expect one == before and several == before

  plan.convert_in_place(edit one, rows)
  plan.convert_in_place_in_parallel(edit several, rows)
  expect one == [0x00, 0x00, 0x10, 0x84, 0x07, 0xff, 0xff, 0x41, 0x08, 0xee]
  expect several == one
}

test "any picture from gray agrees with the plain version, apart and in place" (seed: Int) {
  var rng = random.new(seed)
  from = samples.any_gray(edit rng)
  to = if rng.below(4) == 0 { samples.any_gray(edit rng) } else { samples.any_layout(edit rng) }
  plan = Plan.new(from, to)
  rows = any_rows(edit rng, plan)
  expect_converted(edit rng, plan, rows)
  expect_converted_in_place(edit rng, plan, rows)
}

test "color shrinks to gray in place, on one core or several" {
  plan = Plan.new(samples.rgb565(), samples.gray(8))
  rows = Rows { width: 2, height: 2, source_stride: 5, target_stride: 3 }
  var one: List<u8> = [0x00, 0xf8, 0xe0, 0x07, 0xee, 0x1f, 0x00, 0xff, 0xff], several = copy one
  plan.convert_in_place(edit one, rows)
  plan.convert_in_place_in_parallel(edit several, rows)
  expect one == [0x4c, 0x96, 0xe0, 0x1d, 0xff, 0x1f, 0x00, 0xff, 0xff]
  expect several == one
}

test "any picture to gray agrees with the plain version, apart and in place" (seed: Int) {
  var rng = random.new(seed)
  plan = Plan.new(samples.any_layout(edit rng), samples.any_gray(edit rng))
  rows = any_rows(edit rng, plan)
  expect_converted(edit rng, plan, rows)
  expect_converted_in_place(edit rng, plan, rows)
}

// Sums are 32 bits up to a working width of 16, and white makes the largest of them.
test "every pair of pixel sizes agrees with the plain version, to and from gray" {
  var rng = random.new(1)
  (color_size, width) = (each(1..=8), each(7, 16, 17))
  for gray_size in 1..=8 {
    color = samples.uneven_colors(edit rng, width, color_size)
    gray = samples.gray_on_top(min(width, 8 * gray_size), gray_size)
    for plan in [Plan.new(color, gray), Plan.new(gray, color)] {
      rows = Rows { width: 131, height: 2, target_stride: 8 * 131 + 1 }
      expect_converted(edit rng, plan, rows)
      expect_converted_in_place(edit rng, plan, rows)
    }

    var white = [u8(0xff); 8]
    Plan.new(color, gray).convert_in_place(edit white, Rows { width: 1, height: 1 })
    expect white == [u8(0xff); 8]
  }
}

fn expect_sprite(from: Layout, to: Layout, pixel: u64, wanted: u64) {
  (plan, source_stride) = (Plan.new(from, to), 9 * from.size + 8)
  rows = Rows { width: 9, height: 8, source_stride, target_stride: 80, flip: each(false, true) }
  var source = List.filled(8 * 80, u8(0xee)), target = copy source
  for i in 0..72 {
    source[i / 9 * source_stride..].chunk(i % 9, from.size).copy_from(pixel.le_bytes()[..from.size])
  }

  plan.convert_rows(source, edit target, rows)
  plan.convert_in_place(edit source, rows)
  for i in 0..72 {
    at = i / 9 * 80 + i % 9 * 8
    expect target.le64(at) == wanted and source.le64(at) == wanted
  }
}

test "a padded sprite from gray to three widths of color" {
  to = Layout.new(0xfff, 0x7ff_0000, 0x3ff_0000_0000, 0xff_0000_0000_0000, bits: 64)
  expect_sprite(Layout.new_gray(0xffff, 0xffff_0000), to, 0xffff_8000, 0x00ff_0200_0400_0800)
}

test "a padded sprite between two uneven layouts of 64 bits" {
  from = Layout.new(0x6_0000_0000_0000, 0xf_ffe0_0000, 0x7_fff8, 0xfff8_0000_0000_0000)
  to = Layout.new(0xffc0_0000_0000_0000, 0x30_0000_0000_0000, 0x1ff_0000_0000, 0x7e00_0000_0000)
  expect_sprite(from, to, u64.max_value(), 0xfff0_7fff_0000_0000)
}

test "a padded sprite from ARGB2101010 to 16 bits a channel" {
  to = Layout.new(0xffff, 0xffff_0000, 0xffff_0000_0000, 0xffff_0000_0000_0000)
  expect_sprite(samples.argb2101010(), to, 0x7ff8_0000, 0x5555_0000_8020_ffff)
}

test "wide pixels agree with the plain version, however much of their last block they fill" {
  var rng = random.new(1)
  colors = samples.uneven_colors(edit rng, 13, 8)
  gray = samples.gray_on_top(16, 5)
  (from, to) = each([(samples.argb16161616(), colors), (gray, colors), (colors, gray)])
  plan = Plan.new(from, to)
  for width in 1..=100 {
    rows = Rows { width, height: 3, target_stride: 8 * width + 1 }
    expect_converted(edit rng, plan, rows)
    expect_converted_in_place(edit rng, plan, rows)
  }
}
