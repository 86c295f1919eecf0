// What follows from rules.stet, whatever code keeps it.

import /bits { Distance, Width, bits_at }
import /layout { Channel, Layout }
import /rules {
  full, is_channel_converted, is_converted, is_replicated, used_bits, value_in, width_of,
}
import ./nearest
import ./words

pub proof fn bit_of_used(pixel: Layout, k: Distance) {
  claim has_bit(used_bits(pixel), k)
    == (has_bit(pixel.mask(:red), k)
      or has_bit(pixel.mask(:green), k)
      or has_bit(pixel.mask(:blue), k)
      or has_bit(pixel.mask(:alpha), k)) by bits
}

pub proof fn bit_of_value(word: u64, pixel: Layout, channel: Channel, k: Distance) {
  spec mask = pixel.mask(channel)

  require has_bit(mask, k)

  claim has_bit(word, k) == has_bit(value_in(word, mask), k - mask.trailing_zeros())

  layout.mask_is_run(pixel, channel)
  words.bit_of_part(word, mask.trailing_zeros(), width_of(mask), k - mask.trailing_zeros())
}

pub proof fn only_one_answer(pixel: u64, a: u64, b: u64, from: Layout, to: Layout) {
  require is_converted(pixel, a, from, to), is_converted(pixel, b, from, to)
  claim a == b

  prove every channel: Channel {
    every k in 0..64 {
      if has_bit(to.mask(channel), k) { has_bit(a, k) == has_bit(b, k) }
    }
  } by {
    only_one_bit(pixel, a, b, from.mask(channel), to, channel, k)
  }

  prove every k in 0..64 { has_bit(a, k) == has_bit(b, k) } by {
    zero_has_no_bits()
    bit_of_used(to, k)
    words.bit_of_masked(a, used_bits(to), k)
    words.bit_of_masked(b, used_bits(to), k)
  }

  words.same_bits(a, b)
}

proof fn only_one_bit(
  pixel: u64,
  a: u64,
  b: u64,
  source: u64,
  to: Layout,
  channel: Channel,
  k: Distance,
) {
  spec target = to.mask(channel)

  require is_channel_converted(pixel, a, source, target, channel)
  require is_channel_converted(pixel, b, source, target, channel), has_bit(target, k)

  claim has_bit(a, k) == has_bit(b, k)

  layout.mask_is_run(to, channel)
  bit_of_value(a, to, channel, k)
  bit_of_value(b, to, channel, k)
  (value, had, has) = (value_in(pixel, source), width_of(source), width_of(target))
  if source == 0 {
    words.bit_of_masked(a, target, k)
    words.bit_of_masked(b, target, k)
  } else if has < had {
    nearest.only_one_is_nearest(
      value,
      full(had),
      value_in(a, target),
      value_in(b, target),
      full(has),
    )
  } else {
    unfold is_replicated(value, had, value_in(a, target), has)
    unfold is_replicated(value, had, value_in(b, target), has)
  }
}
