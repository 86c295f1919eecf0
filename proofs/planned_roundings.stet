// Why a program's roundings round each channel that needs it just once, and leave the rest alone.

part of planner

spec fn sources_fit(trips: [Trip], source_bits: Int) -> Bool {
  every trip in trips {
    trip.from.high <= source_bits
      and every other in trips { share_all_or_none(trip.from, other.from) }
  }
}

spec fn is_rounded(trip: Trip) -> Bool { rounding.is_needed(trip.from.width(), trip.to.width()) }

spec fn starts_at(trip: Trip, from: Int, to: Int, k: Int) -> Bool {
  trip.from.width() == from and trip.to.width() == to and trip.from.low == k
}

spec fn is_rounding_for(step: Rounding, trips: [Trip], slot: Slot) -> Bool {
  every k in 0..64 {
    has_bit(step.channels.starts, k) == any trip in trips {
      starts_at(trip, step.channels.width, step.kept, in_slot(k, slot))
    }
  }
}

spec fn suits(step: Rounding, trip: Trip) -> Bool {
  step.goes_between(trip.from.width(), trip.to.width())
}

// Whether these are the roundings that the first `count` trips need.
spec fn are_roundings(steps: [Rounding], trips: [Trip], slot: Slot, count: Int) -> Bool {
  (every step in steps {
    is_rounding_for(step, trips, slot) and step.kept > 1 and step.dropped > 1
  })
    and (every j, step in steps {
      every i in 0..j {
        steps[i].kept != step.kept or steps[i].dropped != step.dropped
      }
    })
    and (every i, trip in trips {
      if i < count and rounding.is_needed(trip.from.width(), trip.to.width()) {
        any step in steps { suits(step, trip) }
      }
    })
}

proof fn channels_lie_apart(rounded: Lanes, to: Width, trips: [Trip], slot: Slot) {
  require sources_fit(trips, 8 * slot)
  require every k in 0..64 {
    if has_bit(rounded.starts, k) {
      any trip in trips { starts_at(trip, rounded.width, to, in_slot(k, slot)) }
    }
  }

  claim rounded.lie_apart()

  prove every s in 0..64 {
    every t in 0..s {
      if has_bit(rounded.starts, s) and has_bit(rounded.starts, t) { t + rounded.width <= s }
    }
  }
}

// A trip's source in the slot that starts at `base`.
spec data Place { trip: Trip, base: Int }

// Whether none of these trips would round the source for another width.
spec fn Place.is_among(self, trips: [Trip], slot: Slot) -> Bool {
  sources_fit(trips, 8 * slot)
    and starts_slot(@base, slot)
    and @trip.from.high <= 8 * slot
    and every other in trips {
      lie_apart(other.from, @trip.from)
        or other.from == @trip.from
          and (other.to.width() == @trip.to.width() or not is_rounded(other))
    }
}

spec fn Place.is_rounded_by(self, step: Rounding) -> Bool {
  suits(step, @trip) and has_bit(step.channels.starts, @base + @trip.from.low)
}

proof fn other_rounding_misses(step: Rounding, trips: [Trip], slot: Slot, place: Place, word: u64) {
  spec low = place.base + place.trip.from.low
  spec width = place.trip.from.width()

  require place.is_among(trips, slot),
    is_rounding_for(step, trips, slot),
    rounding.is_needed(step.channels.width, step.kept),
    not place.is_rounded_by(step)

  claim bits_at(step.apply(word), low, width) == bits_at(word, low, width)

  place_in_slot(place.base, 0, slot)
  prove every s in 0..64 {
    if has_bit(step.channels.starts, s) { s + step.channels.width <= low or low + width <= s }
  }

  rounding.leaves_other_bits(step, word)

  words.same_parts(step.apply(word), low, word, low, width)
}

proof fn channel_after_roundings(
  steps: [Rounding],
  count: Int,
  trips: [Trip],
  slot: Slot,
  place: Place,
  word: u64,
) {
  spec low = place.base + place.trip.from.low
  spec width = place.trip.from.width()
  spec after = program.after_roundings(steps, count, word)

  require place.is_among(trips, slot), are_roundings(steps, trips, slot, trips.size)
  require 0 <= count <= steps.size
  decreases count

  claim if any i in 0..count { place.is_rounded_by(steps[i]) } {
    rounding.is_rounded(word, after, low, width, place.trip.to.width())
  } else {
    bits_at(after, low, width) == bits_at(word, low, width)
  }

  if count == 0 { return }
  (step, before) = (steps[count - 1], program.after_roundings(steps, count - 1, word))
  channel_after_roundings(steps, count - 1, trips, slot, place, word)
  if place.is_rounded_by(step) {
    rounding.rounds_channel(step, before, low)
  } else {
    other_rounding_misses(step, trips, slot, place, before)
    kept = place.trip.to.width()
    if kept < width {
      words.part_of_part(before, low, width, width - kept, kept)
      words.part_of_part(after, low, width, width - kept, kept)
    }
  }
}

// Once the roundings have run, the top of a channel has the bits that its target should start with.
proof fn channel_is_ready(steps: [Rounding], trips: [Trip], slot: Slot, place: Place, word: u64) {
  spec low = place.base + place.trip.from.low
  spec had = place.trip.from.width()
  spec has = place.trip.to.width()
  spec after = program.after_roundings(steps, steps.size, word)

  require place.is_among(trips, slot), are_roundings(steps, trips, slot, trips.size)

  claim if has < had and trips.has(place.trip) { rounding.is_rounded(word, after, low, had, has) }

  claim if every other in trips { other.from != place.trip.from or not is_rounded(other) } {
    bits_at(after, low, had) == bits_at(word, low, had)
  }

  place_in_slot(place.base, place.trip.from.low, slot)
  channel_after_roundings(steps, steps.size, trips, slot, place, word)
  if has < had and not rounding.is_needed(had, has) {
    rounding.top_bits_suffice(after, low, had, has)
  }
}
