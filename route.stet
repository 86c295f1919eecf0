// The ways for one channel to get from its source to its target.
//
// Each channel's top bit goes to the top of its target, which is all that narrowing needs once the
// channel is rounded. Widening then fills the rest of the target with more copies of the channel,
// in two ways. A *move* takes one more copy from the source. A *repeat* shifts all the copies so
// far down past themselves, and so doubles them. A channel's *route* is some moves, and then as
// many repeats as it still needs.

must not panic

part proofs/route

import ./bits { Distance, Width }

// A channel's bits, from `low` up to but not including `high`.
pub data Field { low: Int, high: Int } where 0 <= low < high <= 64

pub fn Field.of(mask: u64) -> Field? {
  if mask == 0 { none } else { Field { low: mask.trailing_zeros(), high: mask.bit_width() } }
}

pub fn Field.width(self) -> Width { @high - @low }

pub spec fn Field.has(self, k: Int) -> Bool { @low <= k < @high }

// The mask of `count` bits that start `skipped` bits from the top, cut off at the field's bottom.
fn Field.part(self, skipped: Distance, count: Width) -> u64 {
  require skipped < @width()
  claim result != 0
  claim every k in 0..64 {
    has_bit(result, k) == (@has(k) and skipped <= @high - 1 - k < skipped + count)
  }

  bits.span(max(@high - skipped - count, @low), @high - skipped)
}

// A channel of the target, and the channel of the source that fills it.
pub data Trip { from: Field, to: Field }

// How far the channel's top bit moves to the left.
pub fn Trip.distance(self) -> Int { @to.high - @from.high }

// How far bit k is below the top of the target.
pub spec fn Trip.depth(self, k: Int) -> Int { @to.high - 1 - k }

// The bit of the source that bit k of the target should be a copy of.
pub spec fn Trip.origin(self, k: Int) -> Int {
  opaque

  claim if @to.has(k) { @from.has(result) }

  @from.high - 1 - @depth(k) % @from.width()
}

// Whether the route with `count` moves fills bit k by a move of this distance.
pub spec fn Trip.moves(self, count: Int, distance: Int, k: Int) -> Bool {
  @to.has(k) and @depth(k) < count * @from.width() and distance == k - @origin(k)
}

// Whether it fills that bit by a repeat, which goes this far to the right.
pub spec fn Trip.repeats(self, count: Int, distance: Int, k: Int) -> Bool {
  @to.has(k)
    and is_doubling(count * @from.width(), distance)
    and distance <= @depth(k) < 2 * distance
}

// Whether that route has a move of this distance, or a repeat.
pub spec fn Trip.has_move(self, count: Int, distance: Int) -> Bool {
  any k in 0..64 { @moves(count, distance, k) }
}

pub spec fn Trip.has_repeat(self, count: Int, distance: Int) -> Bool {
  any k in 0..64 { @repeats(count, distance, k) }
}

spec fn is_doubling(start: Int, n: Int) -> Bool {
  n == start
    or n == 2 * start
    or n == 4 * start
    or n == 8 * start
    or n == 16 * start
    or n == 32 * start
    or n == 64 * start
}

// A shift and the bits that it fills. It goes left if its distance is positive.
pub data Step { distance: Int where -64 < it < 64, mask: u64 }

pub spec fn fills(steps: [Step], distance: Int, k: Int) -> Bool {
  any step in steps { step.distance == distance and has_bit(step.mask, k) }
}

pub spec fn all_fill(steps: [Step]) -> Bool {
  every step in steps { step.mask != 0 }
}

pub data Route { moves: List<Step>, repeats: List<Step> }

// There's a route for each number of moves, from one up to this many, which fill the target.
pub fn Trip.most_moves(self) -> Width { @to.width().ceil_div(@from.width()) }

pub fn Trip.route(self, move_count: Width) -> Route {
  require move_count <= @most_moves()
  claim result.serves(self, move_count)
  claim all_fill(result.moves) and all_fill(result.repeats)

  Route { moves: @moves_of_route(move_count), repeats: @repeats_of_route(move_count) }
}

pub spec fn Route.serves(self, trip: Trip, count: Int) -> Bool {
  every distance in -63..64 {
    every k in 0..64 {
      fills(@moves, distance, k) == trip.moves(count, distance, k)
        and fills(@repeats, distance, k) == trip.repeats(count, -distance, k)
    }
  }
}

fn Trip.moves_of_route(self, move_count: Width) -> List<Step> {
  require move_count <= @most_moves()
  claim every distance in -63..64 {
    every k in 0..64 {
      fills(result, distance, k) == @moves(move_count, distance, k)
    }
  }

  claim all_fill(result)

  var moves = List<Step>()
  for i in 0..move_count {
    filled = i * @from.width()
    proof next_move(self, i)
    step = Step { distance: @to.high - filled - @from.high, mask: @to.part(filled, @from.width()) }
    moves.push(step)
  }

  moves
}

fn Trip.repeats_of_route(self, move_count: Width) -> List<Step> {
  claim every distance in -63..64 {
    every k in 0..64 {
      fills(result, distance, k) == @repeats(move_count, -distance, k)
    }
  }

  claim all_fill(result)

  var repeats = List<Step>(), filled = move_count * @from.width()
  while filled < @to.width() {
    decreases @to.width() - filled
    invariant repeats.size < filled and is_doubling(move_count * @from.width(), filled)
    invariant every distance in -63..64 {
      every k in 0..64 {
        fills(repeats, distance, k) == (@repeats(move_count, -distance, k) and -distance < filled)
      }
    }

    step = Step { distance: -filled, mask: @to.part(filled, filled) }
    repeats.push(step)
    filled *= 2
  }

  repeats
}
