// What SPEC.md promises about a pixel, for every plan and every pixel.

import ./proofs/channels
import ./repack { Channel, Plan }
import ./rules { used_bits, width_of }

// Widening a pixel and narrowing it again returns its channels.
pub proof fn round_trip(widen: Plan, back: Plan, pixel: u64) {
  spec narrow = widen.from
  spec wide = widen.to

  require back.from == wide, back.to == narrow
  require every channel: Channel {
    narrow.mask(channel) == 0
      or wide.mask(channel) != 0 and width_of(wide.mask(channel)) >= width_of(narrow.mask(channel))
  }

  claim back.convert_pixel(widen.convert_pixel(pixel)) == pixel & used_bits(narrow)

  widened = widen.convert_pixel(pixel)
  channels.round_trip(pixel, widened, back.convert_pixel(widened), narrow, wide)
}

// Full brightness stays full, whatever the other channels hold.
pub proof fn full_stays_full(plan: Plan, pixel: u64, channel: Channel) {
  spec source = plan.from.mask(channel)
  spec target = plan.to.mask(channel)

  require source != 0, pixel & source == source

  claim plan.convert_pixel(pixel) & target == target

  channels.full_stays_full(pixel, plan.convert_pixel(pixel), plan.from, plan.to, channel)
}

// A pixel with no opacity comes out fully opaque.
pub proof fn missing_opacity_is_full(plan: Plan, pixel: u64) {
  require plan.from.alpha == 0
  claim plan.convert_pixel(pixel) & plan.to.alpha == plan.to.alpha

  prove rules.is_channel_converted(
    pixel,
    plan.convert_pixel(pixel),
    plan.from.mask(:alpha),
    plan.to.mask(:alpha),
    :alpha,
  )
}
