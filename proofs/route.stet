// Why a route gives each bit of its target a copy of that bit's origin.

part of route

proof fn next_move(trip: Trip, count: Int) {
  spec width = trip.from.width()
  spec filled = count * width

  require 0 <= count < trip.most_moves()

  claim 0 <= filled < trip.to.width()
  claim every k in 0..64 {
    if filled <= trip.depth(k) < filled + width {
      k - trip.origin(k) == trip.to.high - filled - trip.from.high
    }
  }
}

pub proof fn repeat_keeps_origin(trip: Trip, count: Int, distance: Int, k: Int) {
  require count > 0, trip.repeats(count, distance, k)
  claim trip.origin(k + distance) == trip.origin(k)

  (width, depth) = (trip.from.width(), trip.depth(k))
  start = count * width
  copies = if distance == start {
    count
  } else if distance == 2 * start {
    2 * count
  } else if distance == 4 * start {
    4 * count
  } else if distance == 8 * start {
    8 * count
  } else if distance == 16 * start {
    16 * count
  } else if distance == 32 * start {
    32 * count
  } else {
    64 * count
  }

  division_is_unique(depth - distance, width, depth / width - copies, depth % width)
}

// How far the repeat goes that fills a bit at this depth.
pub spec fn repeat_for(start: Int, depth: Int) -> Int {
  require 0 < start <= depth < 64
  claim is_doubling(start, result) and result <= depth < 2 * result

  if depth < 2 * start { start } else { 2 * repeat_for(start, depth / 2) }
}
