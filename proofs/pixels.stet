// Why a program's roundings, groups and fill together convert the pixel in each slot.

part of planner

spec data Planned { program: Program, choice: Choice, from: Layout, to: Layout }

// What `program_for` has built.
spec fn Planned.is_built(self) -> Bool {
  @program.source_size == @from.size
    and @program.target_size == @to.size
    and follows(@program, @choice)
    and are_trips(@choice.trips, @from, @to)
    and are_roundings(
      @program.roundings,
      unforked_of(@choice.trips),
      @program.slot,
      unforked_of(@choice.trips).size,
    )
    and (@program.weighing is not none) == rules.is_color_to_gray(@from, @to)
    and (if @program.weighing is some(step) {
      step.slot == @program.slot and step.is_for(@from, @to)
    })
    and if @from.alpha == 0 {
      is_in_every_slot(@program.fill, @to.alpha, @program.slot)
    } else {
      @program.fill == 0
    }
}

proof fn converts_every_slot(plan: Planned) {
  require plan.is_built()
  claim every pixel: u64 {
    is_converted(pixel, plan.program.alone(pixel), plan.from, plan.to)
  } by {
    converts_slot(plan, Input { word: pixel, base: 0, pixel })
  }

  claim plan.program.keeps_slots_apart() by {
    prove every word: u64 {
      every base in 0..64 {
        if starts_slot(base, plan.program.slot) {
          bits_at(plan.program.output(word), base, 8 * plan.to.size)
            == plan.program.alone(bits_at(word, base, 8 * plan.from.size))
        }
      }
    } by {
      slot_is_as_alone(plan, word, base)
    }
  }
}

proof fn slot_is_as_alone(plan: Planned, word: u64, base: Distance) {
  spec pixel = bits_at(word, base, 8 * plan.from.size)
  spec out = bits_at(plan.program.output(word), base, 8 * plan.to.size)

  require plan.is_built(), starts_slot(base, plan.program.slot)

  claim out == plan.program.alone(pixel)

  converts_slot(plan, Input { word, base, pixel })
  converts_slot(plan, Input { word: pixel, base: 0, pixel })
  channels.only_one_answer(pixel, out, plan.program.alone(pixel), plan.from, plan.to)
}

// A word that has a pixel in the slot that starts at `base`.
spec data Input { word: u64, base: Distance, pixel: u64 }

spec fn Planned.takes(self, input: Input) -> Bool {
  @is_built() and starts_slot(input.base, @program.slot) and every k in 0..8 * @from.size {
    has_bit(input.pixel, k) == has_bit(input.word, input.base + k)
  }
}

spec fn Planned.out(self, input: Input) -> u64 {
  bits_at(@program.output(input.word), input.base, 8 * @to.size)
}

spec fn Planned.rounded(self, input: Input) -> u64 {
  program.after_roundings(@program.roundings, @program.roundings.size, input.word)
}

proof fn converts_slot(plan: Planned, input: Input) {
  spec out = plan.out(input)

  require plan.takes(input)

  claim is_converted(input.pixel, out, plan.from, plan.to)

  prove every channel: Channel {
    if channel == :gray and rules.is_color_to_gray(plan.from, plan.to) {
      rules.is_weighed(input.pixel, value_in(out, plan.to.gray), plan.from, plan.to)
    } else {
      is_channel_converted(
        input.pixel,
        out,
        source_of(plan.from, channel),
        plan.to.mask(channel),
        channel,
      )
    }
  } by {
    if channel == :gray and rules.is_color_to_gray(plan.from, plan.to) {
      weighs_gray(plan, input)
    } else if trip_of(channel, plan.from, plan.to) is some(trip) {
      converts_channel(plan, input, channel, trip)
    } else if source_of(plan.from, channel) == 0 {
      fills_channel(plan, input, channel)
    }
  }

  spare = out & ~rules.used_bits(plan.to)
  prove every k in 0..64 { has_bit(spare, k) == has_bit(0, k) } by {
    bit_without_source(plan, input, k)
  }

  words.same_bits(spare, 0)
}

proof fn bit_of_output(plan: Planned, input: Input, k: Distance) {
  spec moved = plan.program.after_groups(plan.rounded(input))

  require plan.takes(input), k < 8 * plan.to.size

  claim has_bit(plan.out(input), k)
    == (plan.from.alpha == 0 and has_bit(plan.to.alpha, k)
      or has_bit(moved, input.base + k)
      or has_bit(plan.program.gray(input.word), input.base + k))

  claim if has_bit(plan.program.gray(input.word), input.base + k) {
    rules.is_color_to_gray(plan.from, plan.to) and has_bit(plan.to.gray, k)
  }

  place_in_slot(input.base, k, plan.program.slot)
  if plan.program.weighing is some(step) {
    weighing.sets_only_gray(step, plan.from, plan.to, input.word, input.base, k)
  }
}

proof fn bit_without_source(plan: Planned, input: Input, k: Distance) {
  require plan.takes(input)
  require every channel: Channel {
    source_of(plan.from, channel) == 0 or not has_bit(plan.to.mask(channel), k)
  }

  claim has_bit(plan.out(input), k)
    == (plan.from.alpha == 0 and has_bit(plan.to.alpha, k)
      or has_bit(plan.to.gray, k) and has_bit(plan.program.gray(input.word), input.base + k))

  if k >= 8 * plan.to.size {
    layout.mask_is_run(plan.to, :alpha)
    layout.mask_is_run(plan.to, :gray)
    return
  }

  prove every channel: Channel {
    if trip_of(channel, plan.from, plan.to) is some(trip) { not trip.to.has(k) }
  } by {
    layout.mask_is_run(plan.to, channel)
  }

  bit_of_output(plan, input, k)
  bit_stays_clear(plan.program, plan.choice, plan.rounded(input), input.base, k)
}

proof fn bit_has_one_channel(pixel: Layout, channel: Channel, k: Distance) {
  require has_bit(pixel.mask(channel), k)
  claim every other: Channel { other == channel or not has_bit(pixel.mask(other), k) }
}

proof fn fills_channel(plan: Planned, input: Input, channel: Channel) {
  spec target = plan.to.mask(channel)
  spec wanted = if channel == :alpha { target } else { 0 }

  require plan.takes(input), source_of(plan.from, channel) == 0
  require channel != :gray or not rules.is_color_to_gray(plan.from, plan.to)

  claim plan.out(input) & target == wanted

  prove every k in 0..64 { has_bit(plan.out(input) & target, k) == has_bit(wanted, k) } by {
    if has_bit(target, k) {
      bit_has_one_channel(plan.to, channel, k)
      bit_without_source(plan, input, k)
    }
  }

  words.same_bits(plan.out(input) & target, wanted)
}

proof fn weighs_gray(plan: Planned, input: Input) {
  require plan.takes(input), rules.is_color_to_gray(plan.from, plan.to)
  claim rules.is_weighed(input.pixel, value_in(plan.out(input), plan.to.gray), plan.from, plan.to)

  step = plan.program.weighing else never
  (low, width) = (plan.to.gray.trailing_zeros(), width_of(plan.to.gray))
  layout.mask_is_run(plan.to, :gray)
  weighing.weighs_slot(step, plan.from, plan.to, input.word, input.base)
  prove every k in 0..width {
    has_bit(plan.out(input), low + k) == has_bit(step.output(input.word), input.base + low + k)
  } by {
    bit_without_source(plan, input, low + k)
  }

  words.same_parts(plan.out(input), low, step.output(input.word), input.base + low, width)
  prove every channel: Channel {
    plan.from.mask(channel) == 0
      or value_in(input.pixel, plan.from.mask(channel))
        == value_in(input.word >> input.base, plan.from.mask(channel))
  } by {
    same_value(plan, input, channel)
  }

  channels.same_colors(
    input.pixel,
    input.word >> input.base,
    plan.from,
    rules.working_width(plan.from, plan.to),
  )
}

proof fn same_value(plan: Planned, input: Input, channel: Channel) {
  spec mask = plan.from.mask(channel)

  require plan.takes(input)

  claim mask == 0 or value_in(input.pixel, mask) == value_in(input.word >> input.base, mask)

  if mask == 0 { return }
  layout.mask_is_run(plan.from, channel)
  low = mask.trailing_zeros()
  words.same_parts(input.pixel, low, input.word >> input.base, low, width_of(mask))
}

spec fn Planned.seen_by(self, trip: Trip, input: Input) -> u64 {
  seen_by(trip, @program, @choice, @rounded(input))
}

proof fn bit_of_channel(plan: Planned, input: Input, channel: Channel, trip: Trip, k: Int) {
  require plan.takes(input), trip_of(channel, plan.from, plan.to) == trip, trip.to.has(k)
  claim has_bit(plan.out(input), k)
    == has_bit(plan.seen_by(trip, input), input.base + trip.origin(k))

  layout.mask_is_run(plan.to, channel)
  bit_has_one_channel(plan.to, channel, k)
  bit_of_output(plan, input, k)
  prove plan.choice.trips.has(trip)
  index = plan.choice.trips.find_where(other => other == trip) else never
  bit_is_copied(plan.program, plan.choice, plan.rounded(input), Bit {
    trip: index,
    base: input.base,
    k,
  })
}

proof fn converts_channel(plan: Planned, input: Input, channel: Channel, trip: Trip) {
  require plan.takes(input), trip_of(channel, plan.from, plan.to) == trip
  claim is_channel_converted(
    input.pixel,
    plan.out(input),
    source_of(plan.from, channel),
    plan.to.mask(channel),
    channel,
  )

  (out, rounded, low) = (plan.out(input), plan.seen_by(trip, input), input.base + trip.from.low)

  words.same_parts(input.pixel, trip.from.low, input.word, low, trip.from.width())
  source_is_ready(plan.program, plan.choice, Place { trip, base: input.base }, input.word)
  prove every k in trip.to.low..trip.to.high {
    has_bit(out, k) == has_bit(rounded, input.base + trip.origin(k))
  } by {
    bit_of_channel(plan, input, channel, trip, k)
  }

  copies_make_value(trip, rounded, input.base, out)
}

proof fn copies_make_value(trip: Trip, word: u64, base: Distance, out: u64) {
  spec had = trip.from.width()
  spec has = trip.to.width()
  spec value = bits_at(word, base + trip.from.low, had)
  spec scaled = bits_at(out, trip.to.low, has)

  require base + trip.from.high <= 64
  require every k in trip.to.low..trip.to.high {
    has_bit(out, k) == has_bit(word, base + trip.origin(k))
  }

  claim if has < had {
    scaled == bits_at(word, base + trip.from.high - has, has)
  } else {
    rules.is_replicated(value, had, scaled, has)
  }

  if has < had {
    top = base + trip.from.high - has

    words.same_parts(out, trip.to.low, word, top, has)
  } else {
    prove every k in 0..has {
      has_bit(scaled, k) == has_bit(value, had - 1 - (has - 1 - k) % had)
    }
  }
}
