// What follows from rules.stet, whatever code keeps it.

import ../bits { Distance, Width, bits_at }
import ../layout { Channel, Layout }
import ../rules {
  full, is_channel_converted, is_color_to_gray, is_converted, is_nearest, is_replicated,
  is_rescaled, source_of, used_bits, value_in, weighed, width_of, working_width,
}
import ./nearest
import ./words

pub proof fn bit_of_value(word: u64, pixel: Layout, channel: Channel, k: Distance) {
  spec mask = pixel.mask(channel)

  require has_bit(mask, k)

  claim has_bit(word, k) == has_bit(value_in(word, mask), k - mask.trailing_zeros())

  layout.mask_is_run(pixel, channel)
}

pub proof fn only_one_answer(pixel: u64, a: u64, b: u64, from: Layout, to: Layout) {
  require is_converted(pixel, a, from, to), is_converted(pixel, b, from, to)
  claim a == b

  prove every channel: Channel {
    every k in 0..64 {
      if has_bit(to.mask(channel), k) { has_bit(a, k) == has_bit(b, k) }
    }
  } by {
    if not has_bit(to.mask(channel), k) {} else if channel == :gray and is_color_to_gray(from, to) {
      width = working_width(from, to)
      only_one_value_bit(weighed(pixel, from, width), width, a, b, to, channel, k)
    } else {
      only_one_bit(pixel, a, b, source_of(from, channel), to, channel, k)
    }
  }
}

pub proof fn same_colors(a: u64, b: u64, from: Layout, width: Width) {
  require every channel: Channel {
    channel is :alpha | :gray
      or from.mask(channel) == 0
      or value_in(a, from.mask(channel)) == value_in(b, from.mask(channel))
  }

  claim weighed(a, from, width) == weighed(b, from, width)
}

proof fn only_one_bit(
  pixel: u64,
  a: u64,
  b: u64,
  source: u64,
  to: Layout,
  channel: Channel,
  k: Distance,
) {
  spec target = to.mask(channel)

  require is_channel_converted(pixel, a, source, target, channel)
  require is_channel_converted(pixel, b, source, target, channel), has_bit(target, k)

  claim has_bit(a, k) == has_bit(b, k)

  if source != 0 {
    only_one_value_bit(value_in(pixel, source), width_of(source), a, b, to, channel, k)
  }
}

proof fn only_one_value_bit(
  value: u64,
  had: Width,
  a: u64,
  b: u64,
  to: Layout,
  channel: Channel,
  k: Distance,
) {
  spec target = to.mask(channel)
  spec has = width_of(target)

  require is_rescaled(value, had, value_in(a, target), has)
  require is_rescaled(value, had, value_in(b, target), has), has_bit(target, k)

  claim has_bit(a, k) == has_bit(b, k)

  layout.mask_is_run(to, channel)
  bit_of_value(a, to, channel, k)
  if has < had {
    nearest.only_one_is_nearest(
      value,
      full(had),
      value_in(a, target),
      value_in(b, target),
      full(has),
    )
  } else {
    unfold is_replicated(value, had, value_in(a, target), has)
  }
}

proof fn replica_starts_with_value(value: u64, had: Width, wide: u64, has: Width) {
  require had <= has, value < 1 << had, is_replicated(value, had, wide, has)
  claim bits_at(wide, has - had, had) == value

  words.same_parts(wide, has - had, value, 0, had)
}

proof fn replica_repeats(value: u64, had: Width, wide: u64, has: Width) {
  require had < has, is_replicated(value, had, wide, has)
  claim bits_at(wide, 0, has - had) == bits_at(wide, had, has - had)

  words.same_parts(wide, 0, wide, had, has - had)
}

proof fn value_returns(value: u64, had: Width, wide: u64, has: Width, back: u64) {
  require had <= has, value < 1 << had, wide < 1 << has, back < 1 << had
  require is_rescaled(value, had, wide, has), is_rescaled(wide, has, back, had)
  claim back == value

  replica_starts_with_value(value, had, wide, has)
  words.whole_part(wide, has)
  if had == has {
    replica_starts_with_value(wide, has, back, had)
    words.whole_part(back, had)
    return
  }

  gained = has - had
  replica_repeats(value, had, wide, has)
  words.part_splits(wide, 0, gained, had)
  words.part_splits(wide, 0, had, gained)
  words.part_fits(wide, 0, had)
  shift_of_sum(had, gained)
  nearest.replica_is_near(
    wide,
    value,
    bits_at(wide, 0, gained),
    bits_at(wide, 0, had),
    1 << had,
    1 << gained,
  )
}

pub proof fn round_trip(pixel: u64, widened: u64, back: u64, narrow: Layout, wide: Layout) {
  require is_converted(pixel, widened, narrow, wide), is_converted(widened, back, wide, narrow)
  require every channel: Channel {
    narrow.mask(channel) == 0
      or wide.mask(channel) != 0 and width_of(wide.mask(channel)) >= width_of(narrow.mask(channel))
  }

  claim back == pixel & used_bits(narrow)

  prove every channel: Channel {
    every k in 0..64 {
      if has_bit(narrow.mask(channel), k) { has_bit(back, k) == has_bit(pixel, k) }
    }
  } by {
    channel_returns(pixel, widened, back, narrow.mask(channel), wide.mask(channel), channel)
    bit_of_value(pixel, narrow, channel, k)
    bit_of_value(back, narrow, channel, k)
  }

  words.same_bits(back, pixel & used_bits(narrow))
}

proof fn channel_returns(
  pixel: u64,
  widened: u64,
  back: u64,
  narrow: u64,
  wide: u64,
  channel: Channel,
) {
  require narrow != 0, wide != 0, width_of(wide) >= width_of(narrow)
  require is_channel_converted(pixel, widened, narrow, wide, channel)
  require is_channel_converted(widened, back, wide, narrow, channel)
  claim value_in(back, narrow) == value_in(pixel, narrow)

  value_returns(
    value_in(pixel, narrow),
    width_of(narrow),
    value_in(widened, wide),
    width_of(wide),
    value_in(back, narrow),
  )
}

proof fn full_value(word: u64, pixel: Layout, channel: Channel) {
  spec mask = pixel.mask(channel)

  require mask != 0, word & mask == mask

  claim value_in(word, mask) == full(width_of(mask))

  layout.mask_is_run(pixel, channel)
  ones = u64(full(width_of(mask)))

  words.same_bits(value_in(word, mask), ones)
}

proof fn full_is_rescaled_to_ones(value: u64, had: Width, scaled: u64, has: Width, k: Int) {
  require value == full(had), is_rescaled(value, had, scaled, has), 0 <= k < has
  claim has_bit(scaled, k)

  if has < had {} else { unfold is_replicated(value, had, scaled, has) }
}

pub proof fn full_stays_full(pixel: u64, out: u64, from: Layout, to: Layout, channel: Channel) {
  spec source = source_of(from, channel)
  spec target = to.mask(channel)

  require is_converted(pixel, out, from, to), source != 0, pixel & source == source

  claim out & target == target

  full_value(pixel, from, if source == from.gray { :gray } else { channel })
  layout.mask_is_run(to, channel)
  prove every k in 0..64 { has_bit(out & target, k) == has_bit(target, k) } by {
    bit_of_value(out, to, channel, k)
    (value, scaled) = (value_in(pixel, source), value_in(out, target))
    full_is_rescaled_to_ones(
      value,
      width_of(source),
      scaled,
      width_of(target),
      k - target.trailing_zeros(),
    )
  }

  words.same_bits(out & target, target)
}
