// Times the package and its rivals on the same pictures.

import random
import repack { Plan, Rows }

import ./by_channel { ByChannel }
import ./pairs { Pair }

// Nanoseconds a pixel, in each one's best round.
pub data Times { planned: F64, in_place: F64, by_channel: F64, by_channel_with_vectors: F64 }

// A small picture is converted again and again, until a round is long enough for the clock.
const least_pixels_a_round = 1 << 16

// They take turns, so that a busy moment on the machine slows them all. `padding` is the bytes
// after each row.
pub fn race(
  pair: Pair,
  width: Size,
  height: Size,
  rounds: Int,
  padding: Size = 0,
  flip: Bool = false,
) -> Times {
  (plan, rival) = (Plan.new(pair.from, pair.to), ByChannel.new(pair.from, pair.to))
  source_stride = width * pair.from.size + padding
  target_stride = width * pair.to.size + padding
  rows = Rows { width, height, source_stride, target_stride, flip }
  var rng = random.new(1)
  source = rng.bytes(height * source_stride)
  var ours = List.filled(height * target_stride, u8(0))
  var plain = copy ours, vector = copy ours
  var buffer = rng.bytes(max(source.size, ours.size))

  // The rivals convert runs of pixels. With no padding or flip, the whole picture is one.
  (run_count, run_size) = if padding == 0 and not flip {
    (1, source.size)
  } else {
    (height, width * pair.from.size)
  }

  has_gray = pair.from.is_gray() or pair.to.is_gray()
  repeats = least_pixels_a_round.ceil_div(width * height)
  var best = [F64.infinity(); 4]
  for _ in 0..rounds {
    keep_best(edit best[0], repeats, () => plan.convert_rows(source, edit ours, rows))
    keep_best(edit best[1], repeats, () => plan.convert_in_place(edit buffer, rows))
    keep_best(edit best[2], repeats, () => {
      for y in 0..run_count {
        run = source[(if flip { height - 1 - y } else { y }) * source_stride..][..run_size]
        edit out = plain[y * target_stride..]
        if has_gray { rival.convert_gray(run, edit out) } else { rival.convert(run, edit out) }
      }
    })

    keep_best(edit best[3], repeats, () => {
      for y in 0..run_count {
        run = source[(if flip { height - 1 - y } else { y }) * source_stride..][..run_size]
        rival.convert_with_vectors(run, edit vector[y * target_stride..])
      }
    })
  }

  if ours != plain or ours != vector { panic("the package and its rivals disagree") }
  scale = 1e9 / F64(width * height * repeats)
  Times {
    planned: best[0] * scale,
    in_place: best[1] * scale,
    by_channel: best[2] * scale,
    by_channel_with_vectors: best[3] * scale,
  }
}

// How many times as fast as the usual loop with 64-bit numbers, in each one's best round.
pub data Speedups { apart: F64, in_place: F64 }

pub fn race_wide(
  pair: Pair,
  width: Size,
  height: Size,
  rounds: Int,
  padding: Size,
  flip: Bool,
) -> Speedups {
  (plan, rival) = (Plan.new(pair.from, pair.to), ByChannel.new(pair.from, pair.to))
  row_size = width * pair.from.size
  (source_stride, target_stride) = (row_size + padding, width * pair.to.size + padding)
  rows = Rows { width, height, source_stride, target_stride, flip }
  var rng = random.new(1)
  source = rng.bytes(height * source_stride)
  var ours = List.filled(height * target_stride, u8(0))
  var plain = copy ours, buffer = rng.bytes(max(source.size, ours.size))
  (run_count, run_size) = if padding == 0 and not flip {
    (1, source.size)
  } else {
    (height, row_size)
  }

  // Many short rounds are likelier to find a quiet moment than a few long ones.
  repeats = (least_pixels_a_round / 2).ceil_div(width * height)
  var best = [F64.infinity(); 3]
  for _ in 0..rounds {
    keep_best(edit best[0], repeats, () => plan.convert_rows(source, edit ours, rows))
    keep_best(edit best[1], repeats, () => plan.convert_in_place(edit buffer, rows))
    keep_best(edit best[2], repeats, () => {
      for y in 0..run_count {
        run = source[(if flip { height - 1 - y } else { y }) * source_stride..][..run_size]
        rival.convert_wide(run, edit plain[y * target_stride..])
      }
    })
  }

  if ours != plain { panic("the package and its rival disagree") }
  Speedups { apart: best[2] / best[0], in_place: best[2] / best[1] }
}

// Nanoseconds a pixel again. `by_row` flips a picture with a call for each row.
pub data FlipTimes { plain: F64, flipped: F64, by_row: F64, in_place: F64, flipped_in_place: F64 }

// The rows have no padding, which is where a flip costs most.
pub fn race_flips(pair: Pair, width: Size, height: Size, rounds: Int) -> FlipTimes {
  plan = Plan.new(pair.from, pair.to)
  (rows, flipped) = (Rows { width, height }, Rows { width, height, flip: true })
  (source_stride, target_stride) = (width * pair.from.size, width * pair.to.size)
  var rng = random.new(1)
  source = rng.bytes(height * source_stride)
  var target = List.filled(height * target_stride, u8(0))
  var buffer = rng.bytes(max(source.size, target.size))

  repeats = least_pixels_a_round.ceil_div(width * height)
  var best = [F64.infinity(); 5]
  for _ in 0..rounds {
    keep_best(edit best[0], repeats, () => plan.convert_rows(source, edit target, rows))
    keep_best(edit best[1], repeats, () => plan.convert_rows(source, edit target, flipped))
    keep_best(edit best[2], repeats, () => {
      for y in 0..height {
        edit out = target[(height - 1 - y) * target_stride..]
        plan.convert_rows(source[y * source_stride..], edit out, Rows { width, height: 1 })
      }
    })

    keep_best(edit best[3], repeats, () => plan.convert_in_place(edit buffer, rows))
    keep_best(edit best[4], repeats, () => plan.convert_in_place(edit buffer, flipped))
  }

  scale = 1e9 / F64(width * height * repeats)
  FlipTimes {
    plain: best[0] * scale,
    flipped: best[1] * scale,
    by_row: best[2] * scale,
    in_place: best[3] * scale,
    flipped_in_place: best[4] * scale,
  }
}

fn keep_best<E>(edit best_seconds: F64, repeats: Int, work: fn() fails E) fails E {
  start = Clock.monotonic()
  for _ in 0..repeats { work() }
  best_seconds = min(best_seconds, (Clock.monotonic() - start).float_seconds())
}
