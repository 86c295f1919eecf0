// Runs the real vector instructions and threads, which the other tests only emulate, on every pair
// of pixel sizes in color and in gray, on every unrolled form, on the common layouts and on 8K
// pictures. Each picture is compared with the plain version's, with and without a flip.

import random { Rng }
import repack { Layout, Plan, Rows }

import /testing/calls { Call }
import /testing/model
import /testing/samples
import ./pairs

// Fills a pixel of `size` bytes with three colors, and gives the bits left over to opacity.
fn layout_of(size: Int) -> Layout {
  width = 7 * size / 3
  blue = (u64(1) << width) - 1
  alpha = (u64.max_value() >> (64 - 8 * size)) & (u64.max_value() <<% (3 * width))
  Layout.new(blue << (2 * width), blue << width, blue, alpha)
}

fn check(edit rng: Rng, plan: Plan, width: Size, height: Size) {
  (from, to) = (plan.from.size, plan.to.size)
  (source_stride, target_stride) = (width * from + rng.below(9), width * to + rng.below(9))
  check_rows(edit rng, plan, Rows { width, height, source_stride, target_stride })
}

fn check_rows(edit rng: Rng, plan: Plan, rows: Rows) {
  (from, to) = (plan.from.size, plan.to.size)
  source_stride = rows.source_stride else (rows.width * from)
  target_stride = rows.target_stride else (rows.width * to)
  source = rng.bytes(rows.height * max(source_stride, target_stride))

  // The target starts as the source, so that it should end up the same as the buffer used in place.
  expected = model.converted_rows(source, source, rows, plan.from, plan.to)
  check_calls(plan, source, rows, expected)

  // Reordering those rows is far quicker than running the plain version again.
  var flipped = copy expected
  for y in 0..rows.height {
    row = expected[y * target_stride..][..rows.width * to]
    flipped[(rows.height - 1 - y) * target_stride..][..row.size].copy_from(row)
  }

  check_calls(plan, source, Rows { ..rows, flip: true }, flipped)
}

fn check_calls(plan: Plan, source: [u8], rows: Rows, expected: [u8]) {
  (from, to) = (plan.from.size, plan.to.size)
  var bytes = copy source
  for call in Call.all {
    bytes.copy_from(source)
    if call.run(plan, source, edit bytes, rows) is some(reason) { fail reason }
    if bytes != expected {
      Log.line("wrong {call.name} from {from} bytes to {to}, at {rows.width} x {rows.height}")
      if rows.flip { Log.line("it was flipped") }
      panic("a picture was converted wrongly")
    }
  }
}

// A working width of 16 bits is the most that's weighed with vectors.
fn check_gray(edit rng: Rng, color_size: Int, gray_size: Int) {
  for width in [7, 16, 17] {
    color = samples.uneven_colors(edit rng, width, color_size)
    gray = samples.gray_on_top(min(width, 8 * gray_size), gray_size)
    for plan in [Plan.new(color, gray), Plan.new(gray, color)] {
      check(edit rng, plan, 9, 8)
      check(edit rng, plan, 31, 200)
      check_rows(edit rng, plan, Rows { width: 5001, height: 7 })
    }
  }
}

fn main() {
  var rng = random.new(1)
  for from in 1..=8 {
    for to in 1..=8 {
      plan = Plan.new(layout_of(from), layout_of(to))
      for width in [1, 31, 257, 5000] { check(edit rng, plan, width, 3 + 20_000 / width) }
      for width in [9, 24, 33] { check(edit rng, plan, width, 8) }
      check_gray(edit rng, from, to)
    }
  }

  for pair in pairs.with_gray() { check(edit rng, Plan.new(pair.from, pair.to), 640, 480) }
  for (from, to) in samples.pairs_for_all_forms() {
    plan = Plan.new(from, to)
    for width in [3, 37, 5000] { check(edit rng, plan, width, 3 + 20_000 / width) }

    // With no padding, a picture in place is sure to run the form's other copy, which needs no
    // tiles.
    check_rows(edit rng, plan, Rows { width: 5001, height: 7 })
  }

  for plan in pairs.mix_plans() {
    for (width, height) in [(9, 200), (17, 99), (200, 200), (1920, 1080)] {
      check(edit rng, plan, width, height)
    }
  }

  check(edit rng, Plan.new(layout_of(2), layout_of(4)), 7680, 4320)
  check(edit rng, Plan.new(layout_of(4), layout_of(3)), 7680, 4320)

  // The plain version takes long over gray, so slow/large_gray.sh asks for these.
  if Env.args().has("large_gray") {
    check(edit rng, Plan.new(samples.rgb565(), samples.gray(8)), 7680, 4320)
    check(edit rng, Plan.new(samples.gray(8), samples.rgb565()), 7680, 4320)
  }
}
