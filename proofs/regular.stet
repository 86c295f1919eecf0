// Why a planned program has what the vector code relies on.

part of planner

proof fn plan_is_regular(plan: Planned) {
  require plan.is_built()
  claim plan.program.stays_in_word() by { moves_stay_in_word(plan.program, plan.choice) }
  claim every group in plan.program.repeats {
    every k in 0..64 {
      if has_bit(group.mask, k) { not has_bit(plan.program.fill, k + group.distance) }
    }
  } by {
    repeat_skips_fill(plan, group, k)
  }

  claim if plan.program.forks.is_empty() { plan.program.has_single_origins() } by {
    prove every k in 0..64 {
      any origin in -1..64 { plan.program.copies(origin, k) }
    } by {
      bit_has_one_origin(plan.program, plan.choice, k)
    }
  }
}

proof fn slot_of_bit(k: Distance, slot: Slot) {
  claim starts_slot(k - in_slot(k, slot), slot) and in_slot(k, slot) < 8 * slot
}

proof fn moves_stay_in_word(planned: Program, choice: Choice) {
  require follows(planned, choice)
  claim planned.stays_in_word()

  prove every distance in -63..64 {
    every k in 0..64 {
      if choice.moves(distance, in_slot(k, planned.slot)) { 0 <= k - distance < 64 }
    }
  }
}

proof fn repeat_skips_fill(plan: Planned, group: Group, at: Distance) {
  require plan.is_built(), plan.program.repeats.has(group), has_bit(group.mask, at)
  claim not has_bit(plan.program.fill, at + group.distance)

  (slot, k) = (plan.program.slot, in_slot(at, plan.program.slot))
  prove plan.choice.repeats(group.distance, k) by {
    unfold Kind.repeats.matches(plan.program.repeats, plan.choice, slot)
  }

  above = k + group.distance
  prove any trip in plan.choice.trips { trip.to.has(above) }
  prove every channel: Channel {
    if plan.from.alpha == 0
        and trip_of(channel, plan.from, plan.to) is some(trip)
        and trip.to.has(above) {
      not has_bit(plan.to.mask(:alpha), above)
    }
  } by {
    layout.mask_is_run(plan.to, channel)
    bit_has_one_channel(plan.to, channel, above)
  }

  slot_of_bit(at, slot)
  place_in_slot(at - k, above, slot)
  zero_has_no_bits()
}

proof fn bit_has_one_origin(planned: Program, choice: Choice, at: Distance) {
  require follows(planned, choice), planned.forks.is_empty()
  claim any origin in -1..64 { planned.copies(origin, at) }

  k = in_slot(at, planned.slot)
  if choice.trips.find_where(trip => trip.to.has(k)) is some(i) {
    origin = at - k + choice.trips[i].origin(k)
    prove every word: u64 {
      has_bit(planned.after_groups(word), at) == has_bit(word, origin)
    } by {
      bit_is_copied(planned, choice, word, Bit { trip: i, base: at - k, k })
    }

    unfold planned.copies(origin, at)
  } else {
    prove every word: u64 { not has_bit(planned.after_groups(word), at) } by {
      bit_stays_clear(planned, choice, word, at - k, k)
    }

    unfold planned.copies(-1, at)
  }
}
