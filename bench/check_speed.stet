// Checks that the package clearly outruns unpacking each channel separately, and agrees with it.
// That's for large pictures and small ones, apart and in place, with padding and without.

import ./race { Pair }

// Each call has a fixed cost, so a small picture gains less. These leave room for a busy machine.
table least_speedup(side: Size) -> F64 {
  0..=7  => 1.0
  8..=63 => 2.0
  else   => 3.0
}

// Returns the speedup of the slowest way to convert a square.
fn worst_speedup(pair: Pair, side: Size) -> F64 {
  var worst = F64.infinity()
  for padding in [0, 8] {
    times = race.race(pair, side, side, 100, padding)
    worst = min(worst, times.by_channel / max(times.planned, times.in_place))
  }

  worst
}

fn is_fast(pair: Pair, side: Size) -> Bool {
  speedup = worst_speedup(pair, side)
  Console.print("{pair.name}, {side} x {side}: {speedup.to_fixed(1)} times as fast")
  speedup >= least_speedup(side)
}

fn main() -> u8 {
  var status = u8(0)
  for pair in race.pairs() {
    for side in [4, 8, 20, 256] {
      // Smaller pixels have no unrolled form, and at this size they only draw level.
      if side == 4 and max(pair.from.size, pair.to.size) < 4 { continue }

      if not is_fast(pair, side) { status = 1 }
    }
  }

  // The promise of speed starts at 8 x 8.
  for pair in race.gray_pairs() {
    for side in [8, 20, 256] {
      if not is_fast(pair, side) { status = 1 }
    }
  }

  status
}
