// Checks that the package clearly outruns unpacking each channel separately, and agrees with it.
// That's for large pictures and small ones, apart and in place, with padding and without, and
// flipped. It also checks that a flip is worth asking for.

import ./pairs { Pair }
import ./race

// Each call has a fixed cost, so a small picture gains less. These leave room for a busy machine.
table least_speedup(side: Size) -> F64 {
  0..=7  => 1.0
  8..=63 => 2.0
  else   => 3.0
}

// Returns the speedup of the slowest way to convert a square.
fn worst_speedup(pair: Pair, side: Size) -> F64 {
  var worst = F64.infinity()
  for (padding, flip) in [(0, false), (8, false), (8, true)] {
    // A flip's two ways, for narrow rows and for wide ones, are each timed at one size.
    if flip and side is not 8 | 256 { continue }

    times = race.race(pair, side, side, if flip { 50 } else { 100 }, padding, flip)
    worst = min(worst, times.speedup())
  }

  worst
}

fn is_fast(pair: Pair, side: Size) -> Bool {
  speedup = worst_speedup(pair, side)
  Console.print("{pair.name}, {side} x {side}: {speedup.to_fixed(1)} times as fast")
  speedup >= least_speedup(side)
}

// Against a call for each row, an icon is usually four times as fast or more.
fn is_flip_fast(pair: Pair) -> Bool {
  times = race.race_flips(pair, 16, 16, 20)
  speedup = times.by_row / times.flipped
  Console.print("{pair.name}, flipped icon: {speedup.to_fixed(1)} times as fast as row by row")
  speedup >= 2.0
}

fn main() -> u8 {
  var status = u8(0)
  for pair in pairs.in_color() {
    for side in [4, 8, 20, 256] {
      // Smaller pixels have no unrolled form, and at this size they only draw level.
      if side == 4 and max(pair.from.size, pair.to.size) < 4 { continue }

      if not is_fast(pair, side) { status = 1 }
    }
  }

  // The promise of speed starts at 8 x 8.
  for pair in pairs.with_gray() {
    for side in [8, 20, 256] {
      if not is_fast(pair, side) { status = 1 }
    }
  }

  for pair in pairs.in_color() + pairs.with_gray() {
    if not is_flip_fast(pair) { status = 1 }
  }

  status
}
