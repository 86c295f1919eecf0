// Times a graphics program's mix of conversions, which has about as many pixels in each of three
// parts: whole frames, textures in place, and small rectangles from one frame into another.
//
// Its first argument is how many rounds to run, and `parallel` after that has it use every core.
// The checksum goes to standard output and the times to standard error, so that `stet profile` can
// compare two builds.

import io
import random { Rng }
import repack { Layout, Plan, Rows }

import ./pairs

const frame_width = 1920
const frame_height = 1080
const texture_side = 512
const texture_count = 8
const largest_pixel = 8

fn frame_stride(layout: Layout) -> Size { (frame_width * layout.size).round_up(256) }

// A rectangle of the frames' pixels, with the frames' strides.
fn frame_rows(plan: Plan, width: Size, height: Size) -> Rows {
  Rows {
    width,
    height,
    source_stride: frame_stride(plan.from),
    target_stride: frame_stride(plan.to),
  }
}

fn convert(plan: Plan, source: [u8], edit target: [u8], rows: Rows, in_parallel: Bool) {
  if in_parallel {
    plan.convert_rows_in_parallel(source, edit target, rows)
  } else {
    plan.convert_rows(source, edit target, rows)
  }
}

// Each part returns how many pixels it converted.
fn convert_frame(plan: Plan, source: [u8], edit target: [u8], in_parallel: Bool) -> Int {
  convert(plan, source, edit target, frame_rows(plan, frame_width, frame_height), in_parallel)
  frame_width * frame_height
}

fn convert_textures(plan: Plan, edit textures: [List<u8>], in_parallel: Bool) -> Int {
  rows = Rows { width: texture_side, height: texture_side }
  for edit texture in textures {
    if in_parallel {
      plan.convert_in_place_in_parallel(edit texture, rows)
    } else {
      plan.convert_in_place(edit texture, rows)
    }
  }

  textures.size * texture_side * texture_side
}

fn convert_sprites(
  plan: Plan,
  source: [u8],
  edit target: [u8],
  edit rng: Rng,
  in_parallel: Bool,
) -> Int {
  var pixels = 0
  while pixels < frame_width * frame_height {
    (width, height) = (8 + rng.below(193), 8 + rng.below(193))
    from = any_corner(edit rng, plan.from, width, height)
    to = any_corner(edit rng, plan.to, width, height)
    convert(plan, source[from..], edit target[to..], frame_rows(plan, width, height), in_parallel)
    pixels += width * height
  }

  pixels
}

// Returns the offset of a rectangle that lies anywhere in a frame.
fn any_corner(edit rng: Rng, layout: Layout, width: Int, height: Int) -> Int {
  (x, y) = (rng.below(frame_width - width + 1), rng.below(frame_height - height + 1))
  y * frame_stride(layout) + x * layout.size
}

data Tally { seconds: F64 = 0.0, pixels: Int = 0 }

fn Tally.time<E>(edit self, part: fn() -> Int fails E) fails E {
  start = Clock.monotonic()
  @pixels += part()
  @seconds += (Clock.monotonic() - start).float_seconds()
}

fn Tally.ns_a_pixel(self) -> Text { (@seconds * 1e9 / F64(@pixels)).to_fixed(3).pad_start(10) }

// Samples a buffer, since reading all of it would take as long as converting it.
fn checksum(start: u64, bytes: [u8]) -> u64 {
  var sum = start
  for at in 0..bytes.size - 8 by 65_521 { sum = sum *% 31 +% bytes.load_le64(at) }
  sum
}

fn main() {
  rounds = Env.args().first()?.to_int() else 200
  in_parallel = Env.args().has("parallel")
  all_plans = pairs.mix_plans()
  var rng = random.new(1), sum = u64(0)
  source = rng.bytes(frame_width * frame_height * largest_pixel)
  var target = List.filled(source.size, u8(0))
  var textures = List<List<u8>>()
  for _ in 0..texture_count {
    textures.push(rng.bytes(texture_side * texture_side * largest_pixel))
  }

  var tallies = List.filled(all_plans.size, [Tally {}; 3])
  for _ in 0..rounds {
    for i, plan in all_plans {
      tallies[i][0].time(() => convert_frame(plan, source, edit target, in_parallel))
      tallies[i][1].time(() => convert_textures(plan, edit textures, in_parallel))
      tallies[i][2].time(() => convert_sprites(plan, source, edit target, edit rng, in_parallel))
      sum = checksum(checksum(sum, target), textures[i % texture_count])
    }
  }

  Console.print("checksum {sum.hex(16)}")
  report(all_plans, tallies)
}

fn report(all_plans: [Plan], tallies: [[Tally; 3]]) {
  io.print_error("ns a pixel, by red mask         frames  textures   sprites")
  var totals = [Tally {}; 3]
  for i, plan in all_plans {
    name = "{plan.from.red.hex(1)} to {plan.to.red.hex(1)}".pad_end(28)
    io.print_error("{name}{tallies[i].map(tally => tally.ns_a_pixel()).join("")}")
    for part, tally in tallies[i] {
      totals[part].seconds += tally.seconds
      totals[part].pixels += tally.pixels
    }
  }

  io.print_error("{"all".pad_end(28)}{totals.map(total => total.ns_a_pixel()).join("")}")
  io.print_error("{totals.sum(total => total.seconds).to_fixed(2)} s in all")
}
