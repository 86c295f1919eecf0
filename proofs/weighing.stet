// Why a weighing gives each slot its pixel's gray, and sets no other bit.

part of weighing

// What `Weighing.new` has built.
pub spec fn Weighing.is_for(self, from: Layout, to: Layout) -> Bool {
  has = rules.width_of(to.gray)
  to.gray != 0
    and to.size <= @slot
    and @working_width == rules.working_width(from, to)
    and (every pixel: u64 {
      total(@terms, pixel) == rules.weighted_sum(pixel, from, @working_width)
    })
    and @group.distance == (to.gray.bit_width() - @working_width).floor_mod(64)
    and is_in_every_slot(@group.mask, to.gray, @slot)
    and if @rounding is some(step) {
      step.goes_between(@working_width, has) and is_in_every_slot(step.channels.starts, 1, @slot)
    } else {
      not rounding.is_needed(@working_width, has)
    }
}

proof fn slots_are_lanes(width: Width, slot: Slot) {
  require width <= 8 * slot
  claim every starts: u64 {
    if is_in_every_slot(starts, 1, slot) { Lanes { starts, width }.lie_apart() }
  }
}

pub proof fn sets_only_gray(
  step: Weighing,
  from: Layout,
  to: Layout,
  word: u64,
  base: Int,
  k: Int,
) {
  require step.is_for(from, to), starts_slot(base, step.slot), 0 <= k < 8 * step.slot
  claim if has_bit(step.output(word), base + k) { has_bit(to.gray, k) }

  place_in_slot(base, k, step.slot)
}

proof fn slot_has_gray(step: Weighing, word: u64, base: Distance) {
  require starts_slot(base, step.slot)
  claim bits_at(step.grays(word), base, step.working_width) == step.gray(word >> base)

  if step.slot == 8 {
    words.whole_part(step.gray(word), step.working_width)
  } else {
    halves_hold(step.gray(word), step.gray(word >> 32), step.working_width)
  }
}

proof fn halves_hold(low: u64, high: u64, width: Width) {
  require width <= 32, low < 1 << width, high < 1 << width
  claim bits_at(low | (high <<% 32), 0, width) == low by bits
  claim bits_at(low | (high <<% 32), 32, width) == high by bits
}

// The group takes the top of each slot's gray to the target.
proof fn gray_is_moved(step: Weighing, from: Layout, to: Layout, word: u64, base: Distance) {
  spec has = rules.width_of(to.gray)
  spec low = to.gray.trailing_zeros()
  spec rounded = step.rounded(step.grays(word))

  require step.is_for(from, to), starts_slot(base, step.slot)

  claim base + low + has <= 64
  claim bits_at(step.output(word), base + low, has)
    == bits_at(rounded, base + step.working_width - has, has)

  layout.mask_is_run(to, :gray)
  top = base + step.working_width - has
  prove every k in 0..has {
    has_bit(step.output(word), base + low + k) == has_bit(rounded, top + k)
  } by {
    place_in_slot(base, low + k, step.slot)
    shifts.bit_of_left_rotation(
      step.group,
      rounded,
      to.gray.bit_width() - step.working_width,
      base + low + k,
    )
  }

  words.same_parts(step.output(word), base + low, rounded, top, has)
}

pub proof fn weighs_slot(step: Weighing, from: Layout, to: Layout, word: u64, base: Distance) {
  spec has = rules.width_of(to.gray)
  spec low = to.gray.trailing_zeros()

  require step.is_for(from, to), starts_slot(base, step.slot)

  claim base + low + has <= 64
  claim rules.is_weighed(word >> base, bits_at(step.output(word), base + low, has), from, to)

  (width, grays) = (step.working_width, step.grays(word))
  slot_has_gray(step, word, base)
  gray_is_moved(step, from, to, word, base)
  if step.rounding is some(narrowing) {
    place_in_slot(base, 0, step.slot)
    rounding.rounds_channel(narrowing, grays, base)
  } else if has < width {
    rounding.top_bits_suffice(grays, base, width, has)
  } else {
    prove rules.is_replicated(step.gray(word >> base), has, step.gray(word >> base), has)
  }
}
