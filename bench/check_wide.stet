// Checks that pixels of more than 32 bits outrun the usual loop too, and prints by how much.

import ./race { Pair }

// Most of these are just over a whole number of blocks, or just too large for a scratch buffer.
const sizes: List<(Size, Size)> = [(8, 8), (9, 8), (17, 8), (17, 17), (33, 8)]

// Returns the speedup of the slowest way to convert a picture of this size.
fn worst_speedup(pair: Pair, width: Size, height: Size, least: F64) -> F64 {
  var worst = F64.infinity()
  for (padding, flip) in [(0, false), (0, true), (8, false), (8, true)] {
    // A few rounds are enough, unless the machine is busy.
    var speedup = 0.0
    for rounds in [4, 20, 200, 2000] {
      speedups = race.race_wide(pair, width, height, rounds, padding, flip)
      speedup = min(speedups.apart, speedups.in_place)
      if speedup >= least { break }
    }

    worst = min(worst, speedup)
  }

  worst
}

fn is_fast(pair: Pair, least: F64) -> Bool {
  var worst = F64.infinity(), place = ""
  for (width, height) in sizes {
    speedup = worst_speedup(pair, width, height, least)
    if speedup < worst { (worst, place) = (speedup, "{width} x {height}") }
    if worst < least { break }
  }

  Console.print("{pair.name}: {worst.to_fixed(2)} times as fast, at {place}")
  worst >= least
}

fn main() -> u8 {
  var status = u8(0)
  for pair in race.wide_pairs() {
    if not is_fast(pair, 1.2) { status = 1 }
  }

  status
}
