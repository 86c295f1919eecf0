// Works out the program for a pair of layouts.
//
// Moves of the same distance share a group, and so do repeats. So the best route for one channel
// depends on the others, and the planner tries every combination.

import ./bits { Width }
import ./layout { Channel, Layout, PixelSize }
import ./program { Group, Program, Slot }
import ./rounding { Rounding }
import ./route { Field, Route, Step, Trip }

fn trip_of(channel: Channel, from: Layout, to: Layout) -> Trip? {
  Trip { from: try Field.of(from.mask(channel)), to: try Field.of(to.mask(channel)) }
}

// The groups that some routes need, as a bit for each distance. Moves by 0 count as `rights`.
data Cost { lefts: u64 = 0, rights: u64 = 0, repeats: u64 = 0 }

fn Cost.of(route: Route) -> Cost {
  var cost = Cost {}
  for move in route.moves {
    bit = u64(1) << move.distance.abs()
    if move.distance > 0 { cost.lefts |= bit } else { cost.rights |= bit }
  }

  for repeat in route.repeats { cost.repeats |= u64(1) << repeat.distance.abs() }
  cost
}

fn Cost.union(self, other: Cost) -> Cost {
  Cost {
    lefts: @lefts | other.lefts,
    rights: @rights | other.rights,
    repeats: @repeats | other.repeats,
  }
}

fn Cost.group_count(self) -> Int {
  @lefts.count_ones() + @rights.count_ones() + @repeats.count_ones()
}

// Returns one route from each list, such that they need the fewest groups between them. The worst
// case is four channels that go from 1 bit to 16, which have 65,536 combinations.
fn cheapest(choices: [List<Route>]) -> List<Route> {
  costs = choices.map(routes => routes.map(route => Cost.of(route)))
  var picks = List.filled(choices.size, 0), best = List<Int>(), fewest = Int.max_value()
  var combinations = 1
  for routes in choices { combinations *= routes.size }

  for combination in 0..combinations {
    // Each digit of the combination's number picks one channel's route.
    var digits = combination, cost = Cost {}
    for i, options in costs {
      picks[i] = digits % options.size
      digits /= options.size
      cost = cost.union(options[picks[i]])
    }

    if cost.group_count() < fewest { (best, fewest) = (picks, cost.group_count()) }
  }

  List.filled_by(choices.size, i => choices[i][best[i]])
}

pub fn program_for(from: Layout, to: Layout) -> Program {
  trips = Channel.all.filter_map(channel => trip_of(channel, from, to))
  routes = cheapest(trips.map(trip => List.filled_by(trip.most_moves(), i => trip.route(i + 1))))
  moves = merged(routes.flat_map(route => route.moves))
  repeats = merged(routes.flat_map(route => route.repeats))

  // Multiplying one pixel's mask by the lowest bit of every slot copies it to all of them.
  slot = slot_for(max(from.size, to.size))
  slots = u64.max_value() / bits.span(0, 8 * slot)
  Program {
    source_size: from.size,
    target_size: to.size,
    slot,
    roundings: roundings_for(trips, slots),
    fill: if from.alpha == 0 { to.alpha * slots } else { 0 },
    stay: (moves.first_where(move => move.distance == 0)?.mask else 0) * slots,
    lefts: groups_of(moves.filter(move => move.distance > 0), slots),
    rights: groups_of(moves.filter(move => move.distance < 0), slots),
    repeats: groups_of(repeats, slots),
  }
}

table slot_for(size: PixelSize) -> Slot {
  1     => 1
  2     => 2
  3..=4 => 4
  else  => 8
}

// Returns one step for each distance. The shortest is first, since a repeat reads what the shorter
// ones wrote.
fn merged(steps: [Step]) -> List<Step> {
  var masks = Map<Int, u64>()
  for step in steps { masks.get_or_insert(step.distance, 0) |= step.mask }
  masks.map((distance, mask) => Step { distance, mask }).sorted_by(step => step.distance.abs())
}

fn groups_of(steps: [Step], slots: u64) -> List<Group> {
  steps.map(step => Group { distance: step.distance.abs(), mask: step.mask * slots })
}

// Channels that go between the same two widths share a rounding.
fn roundings_for(trips: [Trip], slots: u64) -> List<Rounding> {
  var starts_by_widths = Map<(Width, Width), u64>()
  for trip in trips {
    if rounding.is_needed(trip.from.width(), trip.to.width()) {
      widths = (trip.from.width(), trip.to.width())
      starts_by_widths.get_or_insert(widths, 0) |= slots << trip.from.low
    }
  }

  starts_by_widths.map((widths, starts) => Rounding.new(widths.0, widths.1, starts))
}
