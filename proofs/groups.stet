// Why a program's groups give each bit of a target channel a copy of its origin, in every slot, and
// fill no other bit.

part of planner

spec fn lie_apart(a: Field, b: Field) -> Bool { a.high <= b.low or b.high <= a.low }

// A gray is the source of several trips.
spec fn share_all_or_none(a: Field, b: Field) -> Bool { a == b or lie_apart(a, b) }

spec fn trips_fit(trips: [Trip], source_bits: Int, target_bits: Int) -> Bool {
  every i, trip in trips {
    trip.from.high <= source_bits and trip.to.high <= target_bits and every j, other in trips {
      i == j or share_all_or_none(trip.from, other.from) and lie_apart(trip.to, other.to)
    }
  }
}

spec fn are_trips(trips: [Trip], from: Layout, to: Layout) -> Bool {
  trips.size <= 4
    and trips_fit(trips, 8 * from.size, 8 * to.size)
    and forks_share_source(trips)
    and (every trip in trips {
      any channel: Channel { trip_of(channel, from, to) == trip }
    })
    and (every channel: Channel {
      if trip_of(channel, from, to) is some(trip) { trips.has(trip) }
    })
}

proof fn channels_make_trips(trips: [Trip], from: Layout, to: Layout) {
  require every trip in trips {
    any channel: Channel { trip_of(channel, from, to) == trip }
  }

  require every j, trip in trips {
    every i in 0..j { lie_apart(trips[i].to, trip.to) }
  }

  claim trips_fit(trips, 8 * from.size, 8 * to.size) and forks_share_source(trips)

  prove every i, a in trips {
    every j, b in trips {
      a.from.high <= 8 * from.size
        and a.to.high <= 8 * to.size
        and (i == j or share_only_gray(a, b, from))
    }
  } by {
    first = Channel.all.first_where(channel => trip_of(channel, from, to) == a) else never
    second = Channel.all.first_where(channel => trip_of(channel, from, to) == b) else never
    only_gray_is_shared(from, to, first, second)
  }
}

proof fn fields_lie_apart(pixel: Layout) {
  claim every channel: Channel { pixel.mask(channel).bit_width() <= 8 * pixel.size } by {
    layout.mask_is_run(pixel, channel)
  }

  claim every k in 8 * pixel.size..64 { not has_bit(pixel.alpha, k) }

  claim every first: Channel {
    every second: Channel {
      if first != second
          and Field.of(pixel.mask(first)) is some(a)
          and Field.of(pixel.mask(second)) is some(b) {
        lie_apart(a, b)
      }
    }
  } by {
    two_fields_lie_apart(pixel, first, second)
  }
}

proof fn two_fields_lie_apart(pixel: Layout, first: Channel, second: Channel) {
  require first != second
  claim if Field.of(pixel.mask(first)) is some(a) and Field.of(pixel.mask(second)) is some(b) {
    lie_apart(a, b)
  }

  layout.mask_is_run(pixel, first)
  layout.mask_is_run(pixel, second)
}

spec fn Masks.fill(self, distance: Int, k: Int) -> Bool {
  -64 < distance < 64 and has_bit(@at(distance), k)
}

spec fn are_merged(moves: Masks, repeats: Masks, choice: Choice) -> Bool {
  every distance in -63..64 {
    every k in 0..64 {
      moves.fill(distance, k) == choice.moves(distance, k)
        and repeats.fill(distance, k) == choice.repeats(-distance, k)
    }
  }
}

proof fn one_more_trip(choice: Choice, i: Int) {
  spec before = Choice { ..choice, trips: choice.trips[..i] }
  spec after = Choice { ..choice, trips: choice.trips[..i + 1] }

  require choice.is_valid(), 0 <= i < choice.trips.size

  claim every distance in -63..64 {
    every k in 0..64 {
      after.moves(distance, k)
        == (before.moves(distance, k) or choice.trips[i].moves(choice.counts[i], distance, k))
    }
  }

  claim every distance in -63..64 {
    every k in 0..64 {
      after.repeats(distance, k)
        == (before.repeats(distance, k) or choice.trips[i].repeats(choice.counts[i], distance, k))
    }
  }
}

spec fn is_sorted(groups: [Group]) -> Bool {
  every j, group in groups {
    group.distance > 0 and every i in 0..j { groups[i].distance < group.distance }
  }
}

spec fn has_distance(groups: [Group], distance: Int) -> Bool {
  any group in groups { group.distance == distance }
}

// Whether these are the groups for all the distances below `limit`.
spec fn are_groups(
  groups: [Group],
  masks: Masks,
  direction: Direction,
  slot: Slot,
  limit: Width,
) -> Bool {
  is_sorted(groups)
    and (every group in groups {
      group.distance < limit
        and is_in_every_slot(group.mask, masks.at(direction.signed(group.distance)), slot)
    })
    and (every distance in 1..limit {
      if masks.at(direction.signed(distance)) != 0 { has_distance(groups, distance) }
    })
}

type Kind = lefts | rights | repeats

spec fn Kind.groups(self, planned: Program) -> [Group] {
  match self {
    :lefts => planned.lefts
    :rights => planned.rights
    :repeats => planned.repeats
  }
}

spec fn moves_unforked(choice: Choice, distance: Int, k: Int) -> Bool {
  choice.moves(distance, k) and not is_forked(choice.trips, choice.trips.size, distance)
}

spec fn Kind.fill(self, choice: Choice, distance: Int, k: Int) -> Bool {
  match self {
    :lefts => moves_unforked(choice, distance, k)
    :rights => moves_unforked(choice, -distance, k)
    :repeats => choice.repeats(distance, k)
  }
}

// Whether the groups fill just the bits that the routes' steps of this kind do.
spec fn Kind.matches(self, groups: [Group], choice: Choice, slot: Slot) -> Bool {
  opaque

  is_sorted(groups)
    and (every group in groups {
      every k in 0..64 {
        has_bit(group.mask, k) == @fill(choice, group.distance, in_slot(k, slot))
      }
    })
    and (every distance in 1..64 {
      every k in 0..64 {
        if @fill(choice, distance, k) { has_distance(groups, distance) }
      }
    })
}

spec fn follows(planned: Program, choice: Choice) -> Bool {
  choice.is_valid()
    and trips_fit(choice.trips, 8 * planned.source_size, 8 * planned.target_size)
    and (every k in 0..64 {
      has_bit(planned.stay, k) == moves_unforked(choice, 0, in_slot(k, planned.slot))
    })
    and Kind.lefts.matches(planned.lefts, choice, planned.slot)
    and Kind.rights.matches(planned.rights, choice, planned.slot)
    and forks_match(planned.forks, choice, planned.slot)
    and Kind.repeats.matches(planned.repeats, choice, planned.slot)
}

proof fn kind_matches(kind: Kind, groups: [Group], masks: Masks, choice: Choice, slot: Slot) {
  spec direction = if kind == :lefts { Direction.left } else { Direction.right }

  require are_groups(groups, masks, direction, slot, 64)
  require every distance in 1..64 {
    every k in 0..64 {
      has_bit(masks.at(direction.signed(distance)), k) == kind.fill(choice, distance, k)
    }
  }

  claim kind.matches(groups, choice, slot)

  unfold kind.matches(groups, choice, slot)
}

proof fn groups_follow(
  planned: Program,
  choice: Choice,
  all_moves: Masks,
  moves: Masks,
  repeats: Masks,
) {
  require choice.is_valid(),
    are_merged(all_moves, repeats, choice),
    forks_share_source(choice.trips)
  require are_taken(planned.forks, all_moves, moves, choice.trips, planned.slot, choice.trips.size)
  require trips_fit(choice.trips, 8 * planned.source_size, 8 * planned.target_size)
  require is_in_every_slot(planned.stay, moves.at(0), planned.slot)
  require are_groups(planned.lefts, moves, :left, planned.slot, 64)
  require are_groups(planned.rights, moves, :right, planned.slot, 64)
  require are_groups(planned.repeats, repeats, :right, planned.slot, 64)
  claim follows(planned, choice)

  kind_matches(:lefts, planned.lefts, moves, choice, planned.slot)
  kind_matches(:rights, planned.rights, moves, choice, planned.slot)
  unfold forks_match(planned.forks, choice, planned.slot)
  kind_matches(:repeats, planned.repeats, repeats, choice, planned.slot)
}

// Bit k of the slot that starts at `base`, which is in the target of the trip with this index.
spec data Bit { trip: Int, base: Int, k: Int }

spec fn Bit.is_in(self, choice: Choice, slot: Slot) -> Bool {
  starts_slot(@base, slot)
    and 0 <= @trip < choice.trips.size
    and choice.trips[@trip].to.has(@k)
    and @k < 8 * slot
}

// Only a bit's own route decides which groups have it.
proof fn groups_with_bit(planned: Program, choice: Choice, bit: Bit, kind: Kind, distance: Int) {
  spec groups = kind.groups(planned)

  require follows(planned, choice), bit.is_in(choice, planned.slot)

  claim every group in groups {
    has_bit(group.mask, bit.base + bit.k) == kind.fill(choice, group.distance, bit.k)
  }

  claim if 0 < distance < 64 and kind.fill(choice, distance, bit.k) {
    has_distance(groups, distance)
  }

  claim is_sorted(groups)

  place_in_slot(bit.base, bit.k, planned.slot)
}

proof fn only_own_route(planned: Program, choice: Choice, bit: Bit) {
  spec trip = choice.trips[bit.trip]
  spec count = choice.counts[bit.trip]

  require follows(planned, choice), bit.is_in(choice, planned.slot)

  claim every distance in -63..64 {
    choice.moves(distance, bit.k) == trip.moves(count, distance, bit.k)
  }

  claim every distance in -63..64 {
    choice.repeats(distance, bit.k) == trip.repeats(count, distance, bit.k)
  }
}

proof fn bit_after_moves(planned: Program, choice: Choice, word: u64, bit: Bit) {
  spec trip = choice.trips[bit.trip]
  spec is_moved = moves_unforked(choice, bit.k - trip.origin(bit.k), bit.k)
  spec is_set = has_bit(word, bit.base + trip.origin(bit.k))

  require follows(planned, choice), bit.is_in(choice, planned.slot)

  claim has_bit(planned.after_moves(word), bit.base + bit.k) == (is_moved and is_set)

  (at, distance) = (bit.base + bit.k, bit.k - trip.origin(bit.k))
  only_own_route(planned, choice, bit)
  stayed = word & planned.stay
  prove has_bit(stayed, at) == (is_moved and is_set and distance == 0) by {
    place_in_slot(bit.base, bit.k, planned.slot)
  }

  with_lefts = program.after_lefts(planned.lefts, planned.lefts.size, word, stayed)
  prove has_bit(with_lefts, at) == (is_moved and is_set and distance >= 0) by {
    groups_with_bit(planned, choice, bit, :lefts, distance)
    shifts.bit_after_lefts(planned.lefts, planned.lefts.size, word, stayed, at)
  }

  groups_with_bit(planned, choice, bit, :rights, -distance)
  shifts.bit_after_rights(planned.rights, planned.rights.size, word, with_lefts, at)
}

// A repeat reads bits that are nearer the top, which a move or a shorter repeat has filled.
proof fn bit_after_repeats(planned: Program, choice: Choice, word: u64, bit: Bit, count: Int) {
  spec trip = choice.trips[bit.trip]
  spec moved = choice.counts[bit.trip] * trip.from.width()
  spec depth = trip.depth(bit.k)

  require follows(planned, choice),
    bit.is_in(choice, planned.slot),
    0 <= count <= planned.repeats.size
  decreases count

  claim has_bit(
    program.after_repeats(planned.repeats, count, planned.before_repeats(word)),
    bit.base + bit.k,
  )
    == (has_bit(seen_by(trip, planned, choice, word), bit.base + trip.origin(bit.k))
      and (depth < moved
        or any i in 0..count { has_bit(planned.repeats[i].mask, bit.base + bit.k) }))

  if count == 0 {
    bit_before_repeats(planned, choice, word, bit)
    return
  }

  group = planned.repeats[count - 1]
  bit_after_repeats(planned, choice, word, bit, count - 1)
  if has_bit(group.mask, bit.base + bit.k) {
    repeats_with_bit(planned, choice, bit)
    route.repeat_keeps_origin(trip, choice.counts[bit.trip], group.distance, bit.k)
    above = Bit { ..bit, k: bit.k + group.distance }
    bit_after_repeats(planned, choice, word, above, count - 1)
    repeats_with_bit(planned, choice, above)
  }
}

proof fn repeats_with_bit(planned: Program, choice: Choice, bit: Bit) {
  spec trip = choice.trips[bit.trip]
  spec moved = choice.counts[bit.trip] * trip.from.width()

  require follows(planned, choice), bit.is_in(choice, planned.slot)

  claim is_sorted(planned.repeats)
  claim every group in planned.repeats {
    has_bit(group.mask, bit.base + bit.k)
      == trip.repeats(choice.counts[bit.trip], group.distance, bit.k)
  }

  claim trip.depth(bit.k) < moved
    or any group in planned.repeats { has_bit(group.mask, bit.base + bit.k) }

  distance = if trip.depth(bit.k) < moved { 0 } else { route.repeat_for(moved, trip.depth(bit.k)) }
  groups_with_bit(planned, choice, bit, :repeats, distance)
}

proof fn bit_is_copied(planned: Program, choice: Choice, word: u64, bit: Bit) {
  spec trip = choice.trips[bit.trip]

  require follows(planned, choice), bit.is_in(choice, planned.slot)

  claim has_bit(planned.after_groups(word), bit.base + bit.k)
    == has_bit(seen_by(trip, planned, choice, word), bit.base + trip.origin(bit.k))

  bit_after_repeats(planned, choice, word, bit, planned.repeats.size)
  repeats_with_bit(planned, choice, bit)
}

proof fn no_group_has_bit(planned: Program, choice: Choice, kind: Kind, base: Int, k: Int) {
  require follows(planned, choice), starts_slot(base, planned.slot), 0 <= k < 8 * planned.slot
  require every trip in choice.trips { not trip.to.has(k) }
  claim every group in kind.groups(planned) { not has_bit(group.mask, base + k) }

  place_in_slot(base, k, planned.slot)
}

proof fn bit_stays_clear(planned: Program, choice: Choice, word: u64, base: Int, k: Int) {
  require follows(planned, choice), starts_slot(base, planned.slot), 0 <= k < 8 * planned.slot
  require every trip in choice.trips { not trip.to.has(k) }
  claim not has_bit(planned.after_groups(word), base + k)

  place_in_slot(base, k, planned.slot)
  no_group_has_bit(planned, choice, :lefts, base, k)
  no_group_has_bit(planned, choice, :rights, base, k)
  stayed = word & planned.stay
  shifts.bit_after_lefts(planned.lefts, planned.lefts.size, word, stayed, base + k)
  with_lefts = program.after_lefts(planned.lefts, planned.lefts.size, word, stayed)
  shifts.bit_after_rights(planned.rights, planned.rights.size, word, with_lefts, base + k)
  forks_with_bit(planned, choice, base, k)
  shifts.bit_after_forks(
    planned.forks,
    planned.forks.size,
    word,
    planned.after_moves(word),
    base + k,
  )
  repeats_skip_bit(planned.repeats, planned.repeats.size, planned.before_repeats(word), base + k)
}

proof fn repeats_skip_bit(groups: [Group], count: Int, out: u64, k: Distance) {
  require 0 <= count <= groups.size, every group in groups { not has_bit(group.mask, k) }
  claim has_bit(program.after_repeats(groups, count, out), k) == has_bit(out, k)

  if count > 0 { repeats_skip_bit(groups, count - 1, out, k) }
}
