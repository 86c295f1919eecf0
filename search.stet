// Chooses a route for each channel.
//
// Moves of the same distance share a group, and so do repeats. So the best route for one channel
// depends on the others, and the search tries every combination.

part proofs/search

import ./bits { Width }
import ./proofs/words
import ./route { Route, Step, Trip, fills }

// The groups that some routes need, as a bit for each distance. Moves by 0 count as `rights`.
data Cost { lefts: u64 = 0, rights: u64 = 0, repeats: u64 = 0 }

fn Cost.of(route: Route) -> Cost {
  claim result.is_of_steps(route.moves, route.repeats)

  var cost = Cost {}
  for i, move in route.moves {
    invariant cost.is_of_steps(route.moves[..i], [])

    bit = u64(1) << move.distance.abs()
    if move.distance > 0 { cost.lefts |= bit } else { cost.rights |= bit }
  }

  for repeat in route.repeats { cost.repeats |= u64(1) << repeat.distance.abs() }

  cost
}

fn route_cost(trip: Trip, count: Width) -> Cost {
  require count <= trip.most_moves()
  claim result.is_of_route(trip, count)

  chosen = trip.route(count)
  proof steps_have_distances(trip, count, chosen)
  Cost.of(chosen)
}

fn Cost.union(self, other: Cost) -> Cost {
  Cost {
    lefts: @lefts | other.lefts,
    rights: @rights | other.rights,
    repeats: @repeats | other.repeats,
  }
}

fn Cost.group_count(self) -> Int {
  @lefts.count_ones() + @rights.count_ones() + @repeats.count_ones()
}

// How many moves each trip's route has.
pub spec data Choice { trips: List<Trip>, counts: List<Width> }

pub spec fn Choice.is_valid(self) -> Bool {
  @counts.size == @trips.size and every i, trip in @trips { @counts[i] <= trip.most_moves() }
}

// Whether some route fills bit k by a move of this distance.
pub spec fn Choice.moves(self, distance: Int, k: Int) -> Bool {
  any i, trip in @trips { i < @counts.size and trip.moves(@counts[i], distance, k) }
}

pub spec fn Choice.repeats(self, distance: Int, k: Int) -> Bool {
  any i, trip in @trips { i < @counts.size and trip.repeats(@counts[i], distance, k) }
}

pub spec fn Choice.has_move(self, distance: Int) -> Bool {
  any i, trip in @trips { i < @counts.size and trip.has_move(@counts[i], distance) }
}

pub spec fn Choice.has_repeat(self, distance: Int) -> Bool {
  any i, trip in @trips { i < @counts.size and trip.has_repeat(@counts[i], distance) }
}

// A group for each distance that the routes move by, to the left, not at all or to the right, and
// one for each that they repeat by.
pub spec fn Choice.group_count(self) -> Int {
  opaque

  distances = range_list(1, 64)
  distances.count(distance => @has_move(distance))
    + Int(@has_move(0))
    + distances.count(distance => @has_move(-distance))
    + distances.count(distance => @has_repeat(distance))
}

// Whether every choice of routes for these trips needs at least this many groups.
pub spec fn needs_at_least(trips: [Trip], group_count: Int) -> Bool {
  every counts: List<Width> {
    if Choice { trips, counts }.is_valid() { group_count <= Choice { trips, counts }.group_count() }
  }
}

// Returns a number of moves for each trip, such that their routes need the fewest groups between
// them. The worst case is four channels that go from 1 bit to 16, which have 65,536 combinations.
pub fn cheapest(trips: [Trip]) -> List<Width> {
  require trips.size <= 4
  claim Choice { trips, counts: result }.is_valid()
  claim needs_at_least(trips, Choice { trips, counts: result }.group_count())

  costs = trips.map(trip => List.filled_by(trip.most_moves(), i => route_cost(trip, i + 1)))
  var counts: List<Width> = List.filled(trips.size, 1), best = copy counts, fewest = Int.max_value()
  var combinations = 1
  for i, options in costs {
    invariant combinations == combination_count(trips, i)

    combinations *= options.size
  }

  proof all_are_numbered(trips)
  for combination in 0..combinations {
    invariant Choice { trips, counts }.is_valid() and Choice { trips, counts: best }.is_valid()
    invariant fewest
      == if combination == 0 {
        Int.max_value()
      } else {
        Choice { trips, counts: best }.group_count()
      }

    invariant beats_first(trips, fewest, combination)

    // Each digit of the combination's number picks one channel's route.
    var digits = combination, cost = Cost {}
    for i, options in costs {
      invariant digits >= 0 and Choice { trips, counts }.is_valid()
      invariant cost.is_of(Choice { trips, counts }, i)

      // Only one choice has this combination's number, and this is becoming it.
      invariant are_digits(Choice { trips, counts }, i, digits, combination)

      spec before = Choice { trips, counts }
      proof next_digit(before, i, digits, combination)
      counts[i] = digits % options.size + 1
      digits /= options.size
      proof one_more_route(before, Choice { trips, counts }, i, cost, options[counts[i] - 1])
      cost = cost.union(options[counts[i] - 1])
    }

    proof cost_counts_groups(Choice { trips, counts }, cost)
    proof only_one_has_number(Choice { trips, counts }, digits, combination)
    if cost.group_count() < fewest { (best, fewest) = (counts, cost.group_count()) }
  }

  best
}
