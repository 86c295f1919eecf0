// Checks that pixels of more than 32 bits outrun the usual loop too, and prints by how much.

import random { Rng }
import repack { Layout }

import /testing/samples
import ./pairs { Pair }
import ./race

// Most of these are just over a whole number of blocks, or just too large for a scratch buffer.
const awkward_sizes: List<(Size, Size)> = [
  (8, 8),
  (9, 8),
  (9, 9),
  (17, 8),
  (17, 17),
  (33, 8),
  (65, 8),
  (97, 8),
  (257, 8),
  (9, 57),
  (33, 33),
  (513, 8),
]

fn sprite_sizes() -> List<(Size, Size)> {
  List.filled_by(65, i => (8 + i, 8)) + List.filled_by(64, i => (9, 9 + i)) + awkward_sizes
}

// Returns a layout with channels of up to `widest` bits.
fn any_layout(edit rng: Rng, size: Int, widest: Int) -> Layout {
  loop {
    var widths = [0; 4]
    for edit width in widths { width = 1 + rng.below(widest) }
    if widths.sum() <= 8 * size { return samples.layout_with(edit rng, widths, size) }
  }
}

fn red_as_gray(color: Layout) -> Layout {
  Layout.new_gray(color.red, color.alpha, bits: 8 * color.size)
}

// At least one side has more than 32 bits. Color to gray has no promise past a width of 16.
fn any_pair(edit rng: Rng, number: Int) -> Pair {
  sizes = [(8, 8), (8, 8), (4, 8), (8, 4), (2, 8), (8, 2), (6, 6)]
  (from_size, to_size) = sizes[rng.below(sizes.size)]
  widest = if number % 3 == 0 { 16 } else { 21 }
  (from, to) = (any_layout(edit rng, from_size, widest), any_layout(edit rng, to_size, widest))
  match number % 3 {
    0 => Pair { name: "pair {number}, to gray", from, to: red_as_gray(to) }
    1 => Pair { name: "pair {number}, from gray", from: red_as_gray(from), to }
    else => Pair { name: "pair {number}, in color", from, to }
  }
}

// Returns the speedup of the slowest way to convert a picture of this size.
fn worst_speedup(pair: Pair, width: Size, height: Size, least: F64) -> F64 {
  var worst = F64.infinity()
  for (padding, flip) in [(0, false), (0, true), (8, false), (8, true)] {
    // A few rounds are enough, unless the machine is busy.
    var speedup = 0.0
    for rounds in [4, 20, 200, 2000] {
      speedup = race.race(pair, width, height, rounds, padding, flip).speedup()
      if speedup >= least { break }
    }

    worst = min(worst, speedup)
  }

  worst
}

fn is_fast(pair: Pair, sizes: [(Size, Size)], least: F64) -> Bool {
  var worst = F64.infinity(), place = ""
  for (width, height) in sizes {
    speedup = worst_speedup(pair, width, height, least)
    if speedup < worst { (worst, place) = (speedup, "{width} x {height}") }
    if worst < least { break }
  }

  Console.print("{pair.name}: {worst.to_fixed(2)} times as fast, at {place}")
  worst >= least
}

fn main() -> u8 {
  var status = u8(0)
  for pair in pairs.wide() {
    if not is_fast(pair, sprite_sizes(), 1.2) { status = 1 }
  }

  var rng = random.new(1)
  for number in 0..60 {
    if not is_fast(any_pair(edit rng, number), awkward_sizes, 1.0) { status = 1 }
  }

  status
}
