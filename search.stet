// Chooses a route for each channel.
//
// Moves of the same distance share a group, and so do repeats. So the best route for one channel
// depends on the others, and the search tries every combination.

import ./bits { Width }
import ./route { Route, Trip }

// The groups that some routes need, as a bit for each distance. Moves by 0 count as `rights`.
data Cost { lefts: u64 = 0, rights: u64 = 0, repeats: u64 = 0 }

fn Cost.of(route: Route) -> Cost {
  var cost = Cost {}
  for move in route.moves {
    bit = u64(1) << move.distance.abs()
    if move.distance > 0 { cost.lefts |= bit } else { cost.rights |= bit }
  }

  for repeat in route.repeats { cost.repeats |= u64(1) << repeat.distance.abs() }
  cost
}

fn Cost.union(self, other: Cost) -> Cost {
  Cost {
    lefts: @lefts | other.lefts,
    rights: @rights | other.rights,
    repeats: @repeats | other.repeats,
  }
}

fn Cost.group_count(self) -> Int {
  @lefts.count_ones() + @rights.count_ones() + @repeats.count_ones()
}

// How many moves each trip's route has.
pub spec data Choice { trips: List<Trip>, counts: List<Width> }

pub spec fn Choice.is_valid(self) -> Bool {
  @counts.size == @trips.size and every i, trip in @trips { @counts[i] <= trip.most_moves() }
}

// Whether some route fills bit k by a move of this distance.
pub spec fn Choice.moves(self, distance: Int, k: Int) -> Bool {
  any i, trip in @trips { i < @counts.size and trip.moves(@counts[i], distance, k) }
}

pub spec fn Choice.repeats(self, distance: Int, k: Int) -> Bool {
  any i, trip in @trips { i < @counts.size and trip.repeats(@counts[i], distance, k) }
}

// Returns a number of moves for each trip, such that their routes need the fewest groups between
// them. The worst case is four channels that go from 1 bit to 16, which have 65,536 combinations.
pub fn cheapest(trips: [Trip]) -> List<Width> {
  require trips.size <= 4
  claim Choice { trips, counts: result }.is_valid()

  costs = trips.map(trip => List.filled_by(trip.most_moves(), i => Cost.of(trip.route(i + 1))))
  var picks = List.filled(trips.size, 0), best = copy picks, fewest = Int.max_value()
  var combinations = 1
  for i, options in costs {
    invariant 1 <= combinations <= 1 << (6 * i)

    proof mul_monotonic(options.size, 64, combinations)
    combinations *= options.size
  }

  for combination in 0..combinations {
    invariant are_picks(picks, trips) and are_picks(best, trips)

    // Each digit of the combination's number picks one channel's route.
    var digits = combination, cost = Cost {}
    for i, options in costs {
      invariant digits >= 0 and are_picks(picks, trips)

      picks[i] = digits % options.size
      digits /= options.size
      cost = cost.union(options[picks[i]])
    }

    if cost.group_count() < fewest { (best, fewest) = (picks, cost.group_count()) }
  }

  List.filled_by(trips.size, i => best[i] + 1)
}

spec fn are_picks(picks: [Int], trips: [Trip]) -> Bool {
  picks.size == trips.size and every i, trip in trips { 0 <= picks[i] < trip.most_moves() }
}
