// Why a color that has a fork gets its own rounding of the gray, and no other channel does.

part of planner

spec fn has_fork(trip: Trip, trips: [Trip]) -> Bool {
  is_rounded(trip) and any other in trips {
    other.from == trip.from and other.to.width() != trip.to.width()
  }
}

spec fn unforked_of(trips: [Trip]) -> [Trip] { trips.filter(trip => not has_fork(trip, trips)) }

spec fn forks_share_source(trips: [Trip]) -> Bool {
  every a in trips {
    every b in trips {
      if has_fork(a, trips) and has_fork(b, trips) { a.from == b.from }
    }
  }
}

spec fn share_only_gray(a: Trip, b: Trip, from: Layout) -> Bool {
  lie_apart(a.from, b.from) or a.from == b.from and Field.of(from.gray) == a.from
}

proof fn only_gray_is_shared(from: Layout, to: Layout, first: Channel, second: Channel) {
  claim if trip_of(first, from, to) is some(a) and trip_of(second, from, to) is some(b) {
    a.from.high <= 8 * from.size
      and a.to.high <= 8 * to.size
      and (first == second or share_only_gray(a, b, from))
  }

  fields_lie_apart(from)
  layout.mask_is_run(to, first)
  if first != second { two_fields_lie_apart(from, first, second) }
}

// Whether one of the first `count` trips has a fork that goes this far.
spec fn is_forked(trips: [Trip], count: Int, distance: Int) -> Bool {
  any i, trip in trips {
    i < count and has_fork(trip, trips) and trip.distance() == distance
  }
}

// Whether the fork rounds just this trip's source, and goes its distance.
spec fn serves(fork: Fork, trip: Trip, slot: Slot) -> Bool {
  fork.group.distance == trip.distance().floor_mod(64)
    and suits(fork.rounding, trip)
    and is_rounding_for(fork.rounding, [trip], slot)
}

// Whether these are the forks for the first `count` trips, with masks of which `fills` holds.
spec fn are_forks(
  forks: [Fork],
  trips: [Trip],
  slot: Slot,
  count: Int,
  fills: fn(u64, Int) -> Bool,
) -> Bool {
  (every fork in forks {
    any i, trip in trips {
      i < count
        and has_fork(trip, trips)
        and serves(fork, trip, slot)
        and fills(fork.group.mask, trip.distance())
    }
  })
    and (every i, trip in trips {
      if i < count and has_fork(trip, trips) {
        any fork in forks { fork.group.distance == trip.distance().floor_mod(64) }
      }
    })
    and (every j, fork in forks {
      every i in 0..j { forks[i].group.distance != fork.group.distance }
    })
}

// Whether `moves` is what those forks leave of all the moves.
spec fn are_taken(
  forks: [Fork],
  all_moves: Masks,
  moves: Masks,
  trips: [Trip],
  slot: Slot,
  count: Int,
) -> Bool {
  are_forks(
    forks,
    trips,
    slot,
    count,
    (mask, distance) => is_in_every_slot(mask, all_moves.at(distance), slot),
  )
    and moves.group_count() + forks.size == all_moves.group_count()
    and every distance in -63..64 {
      moves.at(distance)
        == if is_forked(trips, count, distance) { 0 } else { all_moves.at(distance) }
    }
}

spec fn forks_match(forks: [Fork], choice: Choice, slot: Slot) -> Bool {
  opaque

  forks_share_source(choice.trips)
    and are_forks(forks, choice.trips, slot, choice.trips.size, (mask, distance) => {
      every k in 0..64 { has_bit(mask, k) == choice.moves(distance, in_slot(k, slot)) }
    })
}

proof fn forks_have_moves(choice: Choice, moves: Masks, repeats: Masks, slot: Slot) {
  require choice.is_valid(), are_merged(moves, repeats, choice)
  require trips_fit(choice.trips, 8 * slot, 8 * slot)

  claim every distance in -63..64 {
    fits_slot(moves.at(distance), slot) and fits_slot(repeats.at(distance), slot)
  }

  claim every i, trip in choice.trips { moves.at(trip.distance()) != 0 } by {
    prove trip.moves(choice.counts[i], trip.distance(), trip.to.high - 1)
  }
}

spec data Forking { forks: List<Fork>, moves: Masks }

proof fn next_trip(before: Forking, all_moves: Masks, trips: [Trip], slot: Slot, i: Int) {
  require trips_fit(trips, 8 * slot, 8 * slot), forks_share_source(trips), 0 <= i < trips.size
  require are_taken(before.forks, all_moves, before.moves, trips, slot, i)

  claim if has_fork(trips[i], trips) {
    before.moves.at(trips[i].distance()) == all_moves.at(trips[i].distance())
  } else {
    are_taken(before.forks, all_moves, before.moves, trips, slot, i + 1)
  }
}

proof fn one_more_fork(
  before: Forking,
  after: Forking,
  all_moves: Masks,
  trips: [Trip],
  slot: Slot,
  i: Int,
) {
  spec taken = trips[i].distance()
  spec added = after.forks[before.forks.size]

  require trips_fit(trips, 8 * slot, 8 * slot), forks_share_source(trips), 0 <= i < trips.size
  require are_taken(before.forks, all_moves, before.moves, trips, slot, i),
    has_fork(trips[i], trips)
  require after.forks.size == before.forks.size + 1
  require every j, fork in before.forks { identical(after.forks[j], fork) }
  require serves(added, trips[i], slot),
    is_in_every_slot(added.group.mask, all_moves.at(taken), slot)
  require before.moves.at(taken) != 0
  require every distance in -63..64 {
    after.moves.at(distance) == if distance == taken { 0 } else { before.moves.at(distance) }
  }

  claim are_taken(after.forks, all_moves, after.moves, trips, slot, i + 1)

  one_mask_fewer(before.moves, after.moves, taken, :left, 64)
  one_mask_fewer(before.moves, after.moves, taken, :right, 64)
  prove after.moves.group_count() + 1 == before.moves.group_count()
  prove every fork in before.forks { fork.group.distance != added.group.distance }
}

// The word that a trip's moves read.
spec fn seen_by(trip: Trip, planned: Program, choice: Choice, word: u64) -> u64 {
  opaque

  claim if planned.forks.is_empty() { result == word }

  distance = trip.distance().floor_mod(64)
  if has_fork(trip, choice.trips)
      and planned.forks.first_where(fork => fork.group.distance == distance) is some(own) {
    own.rounding.apply(word)
  } else {
    word
  }
}

proof fn forks_with_bit(planned: Program, choice: Choice, base: Int, k: Int) {
  require follows(planned, choice), starts_slot(base, planned.slot), 0 <= k < 8 * planned.slot

  claim every fork in planned.forks {
    any trip in choice.trips {
      has_fork(trip, choice.trips)
        and serves(fork, trip, planned.slot)
        and has_bit(fork.group.mask, base + k) == choice.moves(trip.distance(), k)
    }
  }

  place_in_slot(base, k, planned.slot)
}

proof fn own_fork(planned: Program, choice: Choice, trip: Trip, index: Int, word: u64) {
  spec fork = planned.forks[index]

  require follows(planned, choice), choice.trips.has(trip), has_fork(trip, choice.trips)
  require 0 <= index < planned.forks.size, fork.group.distance == trip.distance().floor_mod(64)

  claim serves(fork, trip, planned.slot)
  claim seen_by(trip, planned, choice, word) == fork.rounding.apply(word)
}

// A fork that moves another trip's bit leaves that trip's source as it was.
proof fn fork_spares_others(fork: Fork, owner: Trip, slot: Slot, place: Place, word: u64, k: Int) {
  require serves(fork, owner, slot), is_rounded(owner), owner.from.high <= 8 * slot
  require starts_slot(place.base, slot), place.trip.from.high <= 8 * slot
  require lie_apart(owner.from, place.trip.from), place.trip.from.has(k)
  claim has_bit(fork.rounding.apply(word), place.base + k) == has_bit(word, place.base + k)

  (low, width) = (place.base + place.trip.from.low, place.trip.from.width())
  other_rounding_misses(fork.rounding, [owner], slot, place, word)
  words.bit_of_part(fork.rounding.apply(word), low, width, k - place.trip.from.low)
  words.bit_of_part(word, low, width, k - place.trip.from.low)
}

// The colors of one gray never move the same distance, since each copy's top lands in its target.
proof fn colors_move_apart(trip: Trip, owner: Trip, k: Int) {
  require trip.to.has(k), k - trip.origin(k) == owner.distance(), trip.from == owner.from
  claim not lie_apart(trip.to, owner.to)
}

proof fn bit_of_fork(planned: Program, choice: Choice, word: u64, bit: Bit, index: Int) {
  spec trip = choice.trips[bit.trip]
  spec fork = planned.forks[index]
  spec distance = bit.k - trip.origin(bit.k)

  require follows(planned, choice), bit.is_in(choice, planned.slot), 0 <= index < planned.forks.size

  claim has_bit(fork.group.mask, bit.base + bit.k)
    == (choice.moves(distance, bit.k)
      and is_forked(choice.trips, choice.trips.size, distance)
      and fork.group.distance == distance.floor_mod(64))

  claim if has_bit(fork.group.mask, bit.base + bit.k) {
    has_bit(fork.move(word), bit.base + bit.k)
      == has_bit(seen_by(trip, planned, choice, word), bit.base + trip.origin(bit.k))
  }

  only_own_route(planned, choice, bit)
  forks_with_bit(planned, choice, bit.base, bit.k)
  prove forks_share_source(choice.trips)

  owner = choice.trips.first_where(other => {
    has_fork(other, choice.trips)
      and serves(fork, other, planned.slot)
      and has_bit(fork.group.mask, bit.base + bit.k) == choice.moves(other.distance(), bit.k)
  }) else never

  if not has_bit(fork.group.mask, bit.base + bit.k) { return }
  shifts.bit_of_left_rotation(fork.group, fork.rounding.apply(word), distance, bit.base + bit.k)
  if trip.from == owner.from {
    colors_move_apart(trip, owner, bit.k)
    own_fork(planned, choice, trip, index, word)
  } else {
    fork_spares_others(
      fork,
      owner,
      planned.slot,
      Place { trip, base: bit.base },
      word,
      trip.origin(bit.k),
    )
  }
}

proof fn forked_distance_has_fork(planned: Program, choice: Choice, distance: Int) {
  require follows(planned, choice), is_forked(choice.trips, choice.trips.size, distance)
  claim any fork in planned.forks { fork.group.distance == distance.floor_mod(64) }
}

proof fn bit_before_repeats(planned: Program, choice: Choice, word: u64, bit: Bit) {
  spec trip = choice.trips[bit.trip]
  spec is_moved = trip.depth(bit.k) < choice.counts[bit.trip] * trip.from.width()
  spec is_set = has_bit(seen_by(trip, planned, choice, word), bit.base + trip.origin(bit.k))

  require follows(planned, choice), bit.is_in(choice, planned.slot)

  claim has_bit(planned.before_repeats(word), bit.base + bit.k) == (is_moved and is_set)

  (at, distance) = (bit.base + bit.k, bit.k - trip.origin(bit.k))
  goes_by_fork = is_forked(choice.trips, choice.trips.size, distance)
  prove choice.moves(distance, bit.k) == is_moved
  bit_after_moves(planned, choice, word, bit)
  shifts.bit_after_forks(planned.forks, planned.forks.size, word, planned.after_moves(word), at)
  prove every i, fork in planned.forks {
    has_bit(fork.group.mask, at)
        == (is_moved and goes_by_fork and fork.group.distance == distance.floor_mod(64))
      and (not has_bit(fork.group.mask, at) or has_bit(fork.move(word), at) == is_set)
  } by {
    bit_of_fork(planned, choice, word, bit, i)
  }

  if goes_by_fork { forked_distance_has_fork(planned, choice, distance) }
}

// Whether in place or by a fork, a trip's moves read the bits that its target should start with.
proof fn source_is_ready(planned: Program, choice: Choice, place: Place, word: u64) {
  spec trip = place.trip
  spec low = place.base + trip.from.low
  spec had = trip.from.width()
  spec in_place = unforked_of(choice.trips)
  spec rounded = program.after_roundings(planned.roundings, planned.roundings.size, word)
  spec seen = seen_by(trip, planned, choice, rounded)

  require follows(planned, choice), choice.trips.has(trip), starts_slot(place.base, planned.slot)
  require are_roundings(planned.roundings, in_place, planned.slot, in_place.size)

  claim if trip.to.width() < had {
    rounding.is_rounded(word, seen, low, had, trip.to.width())
  } else {
    bits_at(seen, low, had) == bits_at(word, low, had)
  }

  place_is_among_unforked(choice.trips, planned.slot, place)
  channel_is_ready(planned.roundings, in_place, planned.slot, place, word)
  if has_fork(trip, choice.trips) {
    forked_distance_has_fork(planned, choice, trip.distance())
    distance = trip.distance().floor_mod(64)
    index = planned.forks.find_where(fork => fork.group.distance == distance) else never
    own_fork(planned, choice, trip, index, rounded)
    place_in_slot(place.base, trip.from.low, planned.slot)
    rounding.rounds_channel(planned.forks[index].rounding, rounded, low)
  }
}

proof fn place_is_among_unforked(trips: [Trip], slot: Slot, place: Place) {
  require trips_fit(trips, 8 * slot, 8 * slot), trips.has(place.trip), starts_slot(place.base, slot)
  claim place.is_among(unforked_of(trips), slot)
  claim unforked_of(trips).has(place.trip) == not has_fork(place.trip, trips)

  claim if has_fork(place.trip, trips) or not is_rounded(place.trip) {
    every other in unforked_of(trips) { other.from != place.trip.from or not is_rounded(other) }
  }
}
