// Times the package and its rivals on the same pictures.

import random
import repack { Plan, Rows }

import ./by_channel { ByChannel }
import ./pairs { Pair }

// Nanoseconds a pixel, in each one's best round. Pixels over 32 bits have no rival with vectors.
pub data Times { planned: F64, in_place: F64, by_channel: F64, by_channel_with_vectors: F64? }

// How many times as fast as the usual loop the package is, in the slower of its two calls.
pub fn Times.speedup(self) -> F64 { @by_channel / max(@planned, @in_place) }

// A small picture is converted again and again, until a round is long enough for the clock.
const least_pixels_a_round = 1 << 16

// They take turns, so that a busy moment on the machine slows them all. `padding` is the bytes
// after each row.
pub fn race(
  pair: Pair,
  width: Size,
  height: Size,
  rounds: Int,
  padding: Size = 0,
  flip: Bool = false,
) -> Times {
  (plan, rival) = (Plan.new(pair.from, pair.to), ByChannel.new(pair.from, pair.to))
  source_stride = width * pair.from.size + padding
  target_stride = width * pair.to.size + padding
  rows = Rows { width, height, source_stride, target_stride, flip }
  var rng = random.new(1)
  source = rng.bytes(height * source_stride)
  var ours = List.filled(height * target_stride, u8(0))
  var plain = copy ours, vector = copy ours
  var buffer = rng.bytes(max(source.size, ours.size))

  // With no padding or flip, the whole picture is one run.
  (count, size) = if padding == 0 and not flip {
    (1, source.size)
  } else {
    (height, width * pair.from.size)
  }

  runs = Runs { count, size, source_stride, target_stride, flip }

  // Wide pixels take longer, and many short rounds are likelier to find a quiet moment.
  is_wide = by_channel.is_wide(pair.from, pair.to)
  repeats = (least_pixels_a_round / if is_wide { 2 } else { 1 }).ceil_div(width * height)
  has_gray = pair.from.is_gray() or pair.to.is_gray()
  var best = [F64.infinity(); 4]
  for _ in 0..rounds {
    keep_best(edit best[0], repeats, () => plan.convert_rows(source, edit ours, rows))
    keep_best(edit best[1], repeats, () => plan.convert_in_place(edit buffer, rows))
    if is_wide {
      runs.time(
        edit best[2],
        repeats,
        source,
        edit plain,
        (run, edit out) => rival.convert_wide(run, edit out),
      )
      continue
    }

    runs.time(edit best[2], repeats, source, edit plain, (run, edit out) => {
      if has_gray { rival.convert_gray(run, edit out) } else { rival.convert(run, edit out) }
    })

    runs.time(edit best[3], repeats, source, edit vector, (run, edit out) => {
      rival.convert_with_vectors(run, edit out)
    })
  }

  if ours != plain or not is_wide and ours != vector {
    panic("the package and its rivals disagree")
  }

  scale = 1e9 / F64(width * height * repeats)
  Times {
    planned: best[0] * scale,
    in_place: best[1] * scale,
    by_channel: best[2] * scale,
    by_channel_with_vectors: if is_wide { none } else { best[3] * scale },
  }
}

// The rivals convert runs of pixels, each of which has `size` bytes in the source.
data Runs { count: Size, size: Size, source_stride: Size, target_stride: Size, flip: Bool }

inline fn Runs.time(
  self,
  edit best_seconds: F64,
  repeats: Int,
  source: [u8],
  edit target: [u8],
  convert: fn([u8], edit [u8]),
) {
  keep_best(edit best_seconds, repeats, () => {
    for y in 0..@count {
      source_y = if @flip { @count - 1 - y } else { y }
      convert(source[source_y * @source_stride..][..@size], edit target[y * @target_stride..])
    }
  })
}

// Nanoseconds a pixel again. `by_row` flips a picture with a call for each row.
pub data FlipTimes { plain: F64, flipped: F64, by_row: F64, in_place: F64, flipped_in_place: F64 }

// The rows have no padding, which is where a flip costs most.
pub fn race_flips(pair: Pair, width: Size, height: Size, rounds: Int) -> FlipTimes {
  plan = Plan.new(pair.from, pair.to)
  (rows, flipped) = (Rows { width, height }, Rows { width, height, flip: true })
  (source_stride, target_stride) = (width * pair.from.size, width * pair.to.size)
  var rng = random.new(1)
  source = rng.bytes(height * source_stride)
  var target = List.filled(height * target_stride, u8(0))
  var buffer = rng.bytes(max(source.size, target.size))

  repeats = least_pixels_a_round.ceil_div(width * height)
  var best = [F64.infinity(); 5]
  for _ in 0..rounds {
    keep_best(edit best[0], repeats, () => plan.convert_rows(source, edit target, rows))
    keep_best(edit best[1], repeats, () => plan.convert_rows(source, edit target, flipped))
    keep_best(edit best[2], repeats, () => {
      for y in 0..height {
        edit out = target[(height - 1 - y) * target_stride..]
        plan.convert_rows(source[y * source_stride..], edit out, Rows { width, height: 1 })
      }
    })

    keep_best(edit best[3], repeats, () => plan.convert_in_place(edit buffer, rows))
    keep_best(edit best[4], repeats, () => plan.convert_in_place(edit buffer, flipped))
  }

  scale = 1e9 / F64(width * height * repeats)
  FlipTimes {
    plain: best[0] * scale,
    flipped: best[1] * scale,
    by_row: best[2] * scale,
    in_place: best[3] * scale,
    flipped_in_place: best[4] * scale,
  }
}

inline fn keep_best<E>(edit best_seconds: F64, repeats: Int, work: fn() fails E) fails E {
  start = Clock.monotonic()
  for _ in 0..repeats { work() }
  best_seconds = min(best_seconds, (Clock.monotonic() - start).float_seconds())
}

// A column of a report, with a time and how many times as long it is as `base`.
pub fn against(time: F64, base: F64) -> Text {
  "{time.to_fixed(2)} {(time / base).to_fixed(1).pad_start(4)}x".pad_start(14)
}
