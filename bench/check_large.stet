// Runs the real vector instructions and threads, which the other tests only emulate, on every pair
// of pixel sizes, on the usual layouts and on an 8K picture. Each pixel is compared with what it
// gets when it's converted alone.

import random { Rng }
import repack { Layout, Plan, Rows }

import ./usual

// Fills a pixel of `size` bytes with three colors, and gives the bits left over to opacity.
fn layout_of(size: Int) -> Layout {
  width = 7 * size / 3
  blue = (u64(1) << width) - 1
  alpha = (u64.max_value() >> (64 - 8 * size)) & (u64.max_value() <<% (3 * width))
  Layout.new(blue << (2 * width), blue << width, blue, alpha)
}

type Call = apart | in_place | apart_in_parallel | in_place_in_parallel

fn check(edit rng: Rng, plan: Plan, width: Size, height: Size) {
  (from, to) = (plan.from.size, plan.to.size)
  (source_stride, target_stride) = (width * from + rng.below(9), width * to + rng.below(9))
  rows = Rows { width, height, source_stride, target_stride }
  source = rng.bytes(height * max(source_stride, target_stride))

  // The target starts as the source, so that it should end up the same as the buffer used in place.
  var expected = copy source
  for y in 0..height {
    for x in 0..width {
      pixel = plan.convert_pixel(source[y * source_stride..].chunk(x, from).load_le64_padded())
      expected[y * target_stride..].chunk(x, to).copy_from(pixel.le_bytes()[..to])
    }
  }

  for call in Call.all {
    var bytes = copy source
    match call {
      :apart => plan.convert_rows(source, edit bytes, rows)
      :in_place => plan.convert_in_place(edit bytes, rows)
      :apart_in_parallel => plan.convert_rows_in_parallel(source, edit bytes, rows)
      :in_place_in_parallel => plan.convert_in_place_in_parallel(edit bytes, rows)
    }

    if bytes != expected {
      Log.line("wrong {call.name} from {from} bytes to {to}, at {width} x {height}")
      panic("a picture was converted wrongly")
    }
  }
}

fn main() {
  var rng = random.new(1)
  for from in 1..=8 {
    for to in 1..=8 {
      plan = Plan.new(layout_of(from), layout_of(to))
      for width in [1, 31, 257, 5000] { check(edit rng, plan, width, 3 + 20_000 / width) }
    }
  }

  for plan in usual.plans() {
    for (width, height) in [(9, 200), (17, 99), (200, 200), (1920, 1080)] {
      check(edit rng, plan, width, height)
    }
  }

  check(edit rng, Plan.new(layout_of(2), layout_of(4)), 7680, 4320)
  check(edit rng, Plan.new(layout_of(4), layout_of(3)), 7680, 4320)
}
