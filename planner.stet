// Works out the program for a pair of layouts.

part proofs/groups
part proofs/forks
part proofs/planned_roundings
part proofs/pixels
part proofs/regular
part proofs/fewest

import ./bits { Distance, Width, bits_at }
import ./layout { Channel, Layout, PixelSize }
import ./program {
  Fork, Group, Program, Slot, fits_slot, in_every_slot, in_slot, is_in_every_slot, place_in_slot,
  starts_slot,
}
import ./proofs/channels
import ./proofs/lanes { Lanes }
import ./proofs/shifts
import ./proofs/words
import ./rounding { Rounding }
import ./route { Field, Step, Trip, fills }
import ./rules { is_channel_converted, is_converted, source_of, value_in, width_of }
import ./search { Choice }
import ./weighing { Weighing }

// The mask that a channel of the target is filled from. Gray fills each color.
fn source_for(channel: Channel, from: Layout) -> u64 {
  if from.is_gray() and channel != :alpha { from.gray } else { from.mask(channel) }
}

fn trip_of(channel: Channel, from: Layout, to: Layout) -> Trip? {
  Trip { from: try Field.of(source_for(channel, from)), to: try Field.of(to.mask(channel)) }
}

spec fn trips_of(from: Layout, to: Layout) -> [Trip] {
  opaque

  Channel.all.filter_map(channel => trip_of(channel, from, to))
}

// Whether some choice of routes between the layouts needs this many groups, and none needs fewer.
pub spec fn is_fewest(group_count: Int, from: Layout, to: Layout) -> Bool {
  trips = trips_of(from, to)
  search.needs_at_least(trips, group_count) and any counts: List<Width> {
    Choice { trips, counts }.is_valid() and Choice { trips, counts }.group_count() == group_count
  }
}

fn trips_between(from: Layout, to: Layout) -> List<Trip> {
  claim are_trips(result, from, to)
  claim result == trips_of(from, to)

  proof fields_lie_apart(to)
  trips = Channel.all.filter_map(channel => trip_of(channel, from, to))
  proof channels_make_trips(trips, from, to)
  trips
}

pub fn program_for(from: Layout, to: Layout) -> Program {
  claim result.source_size == from.size and result.target_size == to.size
  claim every pixel: u64 { is_converted(pixel, result.alone(pixel), from, to) }
  claim result.is_regular()
  claim is_fewest(result.group_count(), from, to)

  trips = trips_between(from, to)
  counts = search.cheapest(trips)
  var (moves, repeats) = merged(trips, counts)

  // A weighted sum takes 32 bits, however small its pixel is.
  is_weighed = weighing.is_needed(from, to)
  slot = slot_for(max(max(from.size, to.size), if is_weighed { 4 } else { 1 }))
  spec choice = Choice { trips, counts }
  spec all_moves = moves
  proof forks_have_moves(choice, moves, repeats, slot)
  forks = take_forks(edit moves, trips, slot)
  proof fields_lie_apart(to)
  planned = Program {
    source_size: from.size,
    target_size: to.size,
    slot,
    roundings: roundings_for(trips.filter(trip => not needs_fork(trip, trips)), slot),
    fill: if from.alpha == 0 { in_every_slot(to.alpha, slot) } else { 0 },
    stay: in_every_slot(moves.at(0), slot),
    lefts: groups_of(moves, :left, slot),
    rights: groups_of(moves, :right, slot),
    forks,
    repeats: groups_of(repeats, :right, slot),
    weighing: if is_weighed { Weighing.new(from, to, slot) } else { none },
  }

  proof groups_follow(planned, choice, all_moves, moves, repeats)
  proof groups_are_counted(planned, choice, all_moves, moves, repeats)
  spec plan = Planned { program: planned, choice, from, to }
  proof converts_every_slot(plan)
  proof plan_is_regular(plan)
  planned
}

table slot_for(size: PixelSize) -> Slot {
  1     => 1
  2     => 2
  3..=4 => 4
  else  => 8
}

// For each distance from -63 to 63, the bits that the steps of that distance fill.
data Masks { by_distance: [u64; 127] = [0; 127] }

fn Masks.at(self, distance: Int) -> u64 {
  require -64 < distance < 64

  @by_distance[63 + distance]
}

fn Masks.add(edit self, steps: [Step]) {
  claim every distance in -63..64 {
    every k in 0..64 {
      @fill(distance, k) == ((old self).fill(distance, k) or fills(steps, distance, k))
    }
  }

  for step in steps { @by_distance[63 + step.distance] |= step.mask }
}

// Returns the moves of all the routes, and their repeats.
fn merged(trips: [Trip], counts: [Width]) -> (Masks, Masks) {
  proved require Choice { trips, counts }.is_valid()
  claim are_merged(result.0, result.1, Choice { trips, counts })

  var moves = Masks {}, repeats = Masks {}
  for i, trip in trips {
    invariant are_merged(moves, repeats, Choice { trips: trips[..i], counts })

    chosen = trip.route(counts[i])
    moves.add(chosen.moves)
    repeats.add(chosen.repeats)
    proof one_more_trip(Choice { trips, counts }, i)
  }

  (moves, repeats)
}

type Direction = left | right

fn Direction.signed(self, distance: Distance) -> Int {
  if self == :left { distance } else { -distance }
}

// Returns a group for each distance that has any bits. The shortest is first, since a repeat reads
// what the shorter ones wrote.
fn groups_of(masks: Masks, direction: Direction, slot: Slot) -> List<Group> {
  proved require every distance in -63..64 { fits_slot(masks.at(distance), slot) }
  claim are_groups(result, masks, direction, slot, 64)
  claim result.size == masks.count(direction, 64)

  var groups = List<Group>()
  for distance in 1..64 {
    mask = masks.at(direction.signed(distance))
    if mask != 0 {
      groups.push(Group { distance, mask: in_every_slot(mask, slot) })
    }
  }

  groups
}

// Rounding a gray where it lies would spoil it for a color of another width.
fn needs_fork(trip: Trip, trips: [Trip]) -> Bool {
  claim result == has_fork(trip, trips)

  rounding.is_needed(trip.from.width(), trip.to.width())
    and trips.any(other => other.from == trip.from and other.to.width() != trip.to.width())
}

// Takes each such color's group out of the moves, with any opacity that goes the same distance.
fn take_forks(edit moves: Masks, trips: [Trip], slot: Slot) -> List<Fork> {
  proved require trips_fit(trips, 8 * slot, 8 * slot), forks_share_source(trips)
  proved require every distance in -63..64 { fits_slot(moves.at(distance), slot) }
  proved require every trip in trips { moves.at(trip.distance()) != 0 }
  claim are_taken(result, old moves, moves, trips, slot, trips.size)

  var forks = List<Fork>()
  for i, trip in trips {
    // The groups so far have only changed lists, so there are as many as there were.
    invariant are_taken(forks, old moves, moves, trips, slot, i)

    spec before = Forking { forks, moves }
    proof next_trip(before, old moves, trips, slot, i)
    if not needs_fork(trip, trips) { continue }
    mask = in_every_slot(replace(edit moves.by_distance[63 + trip.distance()], 0), slot)
    forks.push(Fork {
      rounding: rounding_between(trip.from.width(), trip.to.width(), [trip], slot),
      group: Group { distance: trip.distance().floor_mod(64), mask },
    })

    proof one_more_fork(before, Forking { forks, moves }, old moves, trips, slot, i)
  }

  forks
}

// Channels that go between the same two widths share a rounding.
fn roundings_for(trips: [Trip], slot: Slot) -> List<Rounding> {
  proved require trips.size <= 4 and sources_fit(trips, 8 * slot)
  claim are_roundings(result, trips, slot, trips.size)

  var roundings = List<Rounding>()
  for trip in trips {
    (from, to) = (trip.from.width(), trip.to.width())
    if rounding.is_needed(from, to) and not roundings.any(known => known.goes_between(from, to)) {
      roundings.push(rounding_between(from, to, trips, slot))
    }
  }

  roundings
}

fn rounding_between(from: Width, to: Width, trips: [Trip], slot: Slot) -> Rounding {
  require to < from
  proved require sources_fit(trips, 8 * slot)
  claim result.goes_between(from, to) and is_rounding_for(result, trips, slot)

  var starts = u64(0)
  for i, trip in trips {
    invariant every k in 0..64 {
      has_bit(starts, k) == any j in 0..i { starts_at(trips[j], from, to, k) }
    }

    is_alike = trip.from.width() == from and trip.to.width() == to
    starts |= if is_alike { u64(1) <<% trip.from.low } else { 0 }
  }

  all_starts = in_every_slot(starts, slot)
  proof channels_lie_apart(Lanes { starts: all_starts, width: from }, to, trips, slot)
  Rounding.new(from, to, all_starts)
}
