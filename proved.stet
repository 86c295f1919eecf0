// What SPEC.md and NOTES.md promise about a pixel and about a flip, for every plan.

part proofs/flip_reverses_rows

import ./proofs/channels
import ./proofs/grays
import ./repack { Channel, Plan, Rows }
import ./rules {
  full, is_color_to_gray, is_neutral, is_no_darker, pixel_at, source_of, used_bits, value_in,
  width_of,
}
import ./testing/calls { Call }

// Widening a pixel and narrowing it again returns its channels.
pub proof fn round_trip(widen: Plan, back: Plan, pixel: u64) {
  spec narrow = widen.from
  spec wide = widen.to

  require back.from == wide, back.to == narrow
  require every channel: Channel {
    narrow.mask(channel) == 0
      or wide.mask(channel) != 0 and width_of(wide.mask(channel)) >= width_of(narrow.mask(channel))
  }

  claim back.convert_pixel(widen.convert_pixel(pixel)) == pixel & used_bits(narrow)

  widened = widen.convert_pixel(pixel)
  channels.round_trip(pixel, widened, back.convert_pixel(widened), narrow, wide)
}

// Full brightness stays full, whatever the other channels hold. A full gray makes each color full.
pub proof fn full_stays_full(plan: Plan, pixel: u64, channel: Channel) {
  spec source = source_of(plan.from, channel)
  spec target = plan.to.mask(channel)

  require source != 0, pixel & source == source

  claim plan.convert_pixel(pixel) & target == target

  channels.full_stays_full(pixel, plan.convert_pixel(pixel), plan.from, plan.to, channel)
}

// A pixel with no opacity comes out fully opaque.
pub proof fn missing_opacity_is_full(plan: Plan, pixel: u64) {
  require plan.from.alpha == 0
  claim plan.convert_pixel(pixel) & plan.to.alpha == plan.to.alpha

  prove rules.is_channel_converted(
    pixel,
    plan.convert_pixel(pixel),
    plan.from.mask(:alpha),
    plan.to.mask(:alpha),
    :alpha,
  )
}

// A gray that's taken to three colors, each at least as wide, comes back as it was.
pub proof fn gray_round_trip(there: Plan, back: Plan, pixel: u64) {
  spec gray = there.from
  spec color = there.to

  require gray.is_gray(), back.from == color, back.to == gray
  require every mask in [color.red, color.green, color.blue] {
    mask != 0 and width_of(mask) >= width_of(gray.gray)
  }

  claim value_in(back.convert_pixel(there.convert_pixel(pixel)), gray.gray)
    == value_in(pixel, gray.gray)

  colored = there.convert_pixel(pixel)
  grays.round_trip(pixel, colored, back.convert_pixel(colored), gray, color)
}

// White becomes full gray, and black becomes 0.
pub proof fn white_and_black_stay(plan: Plan, pixel: u64) {
  spec colors = [plan.from.red, plan.from.green, plan.from.blue]
  spec gray = value_in(plan.convert_pixel(pixel), plan.to.gray)

  require is_color_to_gray(plan.from, plan.to)

  claim if every mask in colors { mask != 0 and value_in(pixel, mask) == full(width_of(mask)) } {
    gray == full(width_of(plan.to.gray))
  }

  claim if every mask in colors { mask == 0 or value_in(pixel, mask) == 0 } { gray == 0 }

  grays.keeps_ends(pixel, plan.convert_pixel(pixel), plan.from, plan.to)
}

// Three colors of the same width and value give what a gray of that width and value does.
pub proof fn equal_colors_are_gray(from_color: Plan, color: u64, from_gray: Plan, gray: u64) {
  spec to = from_color.to
  spec width = width_of(from_gray.from.gray)
  spec value = value_in(gray, from_gray.from.gray)

  require from_gray.from.is_gray(), to.is_gray(), from_gray.to == to
  require is_neutral(color, from_color.from, width, value)

  claim value_in(from_color.convert_pixel(color), to.gray)
    == value_in(from_gray.convert_pixel(gray), to.gray)

  out = from_color.convert_pixel(color)
  grays.neutral_is_rescaled(color, out, from_color.from, to, width, value)
  grays.same_as_gray(
    gray,
    from_gray.convert_pixel(gray),
    from_gray.from,
    to,
    value_in(out, to.gray),
  )
}

// Brighter colors never make the gray darker, whatever the two pixels' opacities are.
pub proof fn brighter_is_never_darker(plan: Plan, dim: u64, bright: u64) {
  require is_color_to_gray(plan.from, plan.to), is_no_darker(dim, bright, plan.from)
  claim value_in(plan.convert_pixel(dim), plan.to.gray)
    <= value_in(plan.convert_pixel(bright), plan.to.gray)

  grays.keeps_order(
    dim,
    bright,
    plan.convert_pixel(dim),
    plan.convert_pixel(bright),
    plan.from,
    plan.to,
  )
}

// Asking for a flip never changes whether rows are accepted, or the reason for a refusal.
pub fn flip_keeps_refusal(call: Call, plan: Plan, source: [u8], target: [u8], rows: Rows) -> Bool {
  claim result

  var plain = copy target, flipped = copy target
  call.run(plan, source, edit plain, Rows { ..rows, flip: false })
    == call.run(plan, source, edit flipped, Rows { ..rows, flip: true })
}

// A flipped picture has the rows that it would have without the flip, in the opposite order.
pub fn flip_reverses_rows(
  call: Call,
  plan: Plan,
  source: [u8],
  target: [u8],
  rows: Rows,
) -> ProofOnly<Bool> {
  claim result

  var plain = copy target, flipped = copy target
  refusal = call.run(plan, source, edit plain, Rows { ..rows, flip: false })
  _ = call.run(plan, source, edit flipped, Rows { ..rows, flip: true })
  if refusal is not none { return proof_only(true) }

  proof rows_are_opposite(plan, rows, call.input(source, target), target, plain, flipped)
  proof_only(are_opposite(plan, rows, plain, flipped))
}

spec fn are_opposite(plan: Plan, rows: Rows, a: [u8], b: [u8]) -> Bool {
  size = plan.to.size
  stride = rows.target_stride else (rows.width * size)
  every y in 0..rows.height {
    every x in 0..rows.width {
      pixel_at(b, y * stride + x * size, size)
        == pixel_at(a, (rows.height - 1 - y) * stride + x * size, size)
    }
  }
}
