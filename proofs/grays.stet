// What follows for gray from rules.stet, whatever code keeps it.

import ../bits { Width }
import ../layout { Channel, Layout }
import ../rules {
  full, is_color_to_gray, is_converted, is_neutral, is_no_darker, is_rescaled, is_weighed, repeated,
  value_in, weighed, widened, width_of, working_width,
}
import ./nearest
import ./replicas

proof fn value_fits(pixel: u64, mask: u64) { claim value_in(pixel, mask) < 1 << width_of(mask) }

proof fn gray_is_weighed(pixel: u64, out: u64, from: Layout, to: Layout) {
  require is_converted(pixel, out, from, to), is_color_to_gray(from, to)
  claim is_weighed(pixel, value_in(out, to.gray), from, to)
}

proof fn comes_from_gray(pixel: u64, out: u64, from: Layout, to: Layout, channel: Channel) {
  spec target = to.mask(channel)

  require is_converted(pixel, out, from, to), from.gray != 0, channel != :alpha, target != 0

  claim is_rescaled(
    value_in(pixel, from.gray),
    width_of(from.gray),
    value_in(out, target),
    width_of(target),
  )
}

proof fn same_width_keeps(value: u64, scaled: u64, width: Width) {
  require value < 1 << width, scaled < 1 << width
  claim repeated(value, width, width) == value
  claim is_rescaled(value, width, scaled, width) == (scaled == value)

  replicas.is_repeated(value, width, scaled, width)
}

proof fn narrowing_keeps_order(a: u64, b: u64, had: Width, x: u64, y: u64, has: Width) {
  require has <= had, a <= b < 1 << had, x < 1 << has, y < 1 << has
  require is_rescaled(a, had, x, has), is_rescaled(b, had, y, has)
  claim x <= y

  if has == had {
    same_width_keeps(a, x, has)
    same_width_keeps(b, y, has)
  }
}

// A color that has gone from a gray to a width of its own, and then to the working width.
proof fn color_from_gray(
  pixel: u64,
  out: u64,
  gray: Layout,
  color: Layout,
  channel: Channel,
  width: Width,
) {
  spec mask = color.mask(channel)
  spec value = value_in(pixel, gray.gray)
  spec had = width_of(gray.gray)

  require is_converted(pixel, out, gray, color), gray.gray != 0, channel != :alpha
  require mask != 0, had <= width_of(mask) <= width

  claim if had == width {
    widened(out, mask, width) == value
  } else {
    replicas.starts_with(widened(out, mask, width), width, value, had)
  }

  comes_from_gray(pixel, out, gray, color, channel)
  replicas.is_repeated(value, had, value_in(out, mask), width_of(mask))
  if had == width {
    same_width_keeps(value, value, had)
  } else {
    replicas.widened_twice(value, had, width_of(mask), width)
  }
}

pub proof fn round_trip(pixel: u64, out: u64, back: u64, gray: Layout, color: Layout) {
  spec value = value_in(pixel, gray.gray)
  spec had = width_of(gray.gray)

  require is_converted(pixel, out, gray, color),
    is_converted(out, back, color, gray),
    gray.gray != 0
  require every mask in [color.red, color.green, color.blue] { mask != 0 and width_of(mask) >= had }

  claim value_in(back, gray.gray) == value

  width = working_width(color, gray)
  color_from_gray(pixel, out, gray, color, :red, width)
  color_from_gray(pixel, out, gray, color, :green, width)
  color_from_gray(pixel, out, gray, color, :blue, width)
  gray_is_weighed(out, back, color, gray)
  mean = weighed(out, color, width)
  if had == width {
    same_width_keeps(mean, value_in(back, gray.gray), had)
  } else {
    replicas.start_is_nearest(mean, width, value, had)
  }
}

pub proof fn keeps_order(a: u64, b: u64, a_out: u64, b_out: u64, from: Layout, to: Layout) {
  require is_converted(a, a_out, from, to), is_converted(b, b_out, from, to)
  require is_color_to_gray(from, to), is_no_darker(a, b, from)
  claim value_in(a_out, to.gray) <= value_in(b_out, to.gray)

  width = working_width(from, to)
  prove every mask in [from.red, from.green, from.blue] {
    widened(a, mask, width) <= widened(b, mask, width)
  } by {
    value_fits(b, mask)
    if mask != 0 {
      replicas.keep_order(value_in(a, mask), value_in(b, mask), width_of(mask), width)
    }
  }

  gray_is_weighed(a, a_out, from, to)
  narrowing_keeps_order(
    weighed(a, from, width),
    weighed(b, from, width),
    width,
    value_in(a_out, to.gray),
    value_in(b_out, to.gray),
    width_of(to.gray),
  )
}

proof fn narrowing_keeps_ends(value: u64, had: Width, scaled: u64, has: Width) {
  require has <= had, value < 1 << had, scaled < 1 << has, is_rescaled(value, had, scaled, has)
  claim if value == 0 { scaled == 0 }
  claim if value == full(had) { scaled == full(has) }

  if has == had { same_width_keeps(value, scaled, has) }
}

pub proof fn keeps_ends(pixel: u64, out: u64, from: Layout, to: Layout) {
  spec colors = [from.red, from.green, from.blue]

  require is_converted(pixel, out, from, to), is_color_to_gray(from, to)

  claim if every mask in colors { mask == 0 or value_in(pixel, mask) == 0 } {
    value_in(out, to.gray) == 0
  }

  claim if every mask in colors { mask != 0 and value_in(pixel, mask) == full(width_of(mask)) } {
    value_in(out, to.gray) == full(width_of(to.gray))
  }

  width = working_width(from, to)
  color_keeps_ends(pixel, from.red, width)
  color_keeps_ends(pixel, from.green, width)
  color_keeps_ends(pixel, from.blue, width)
  gray_is_weighed(pixel, out, from, to)
  narrowing_keeps_ends(
    weighed(pixel, from, width),
    width,
    value_in(out, to.gray),
    width_of(to.gray),
  )
}

proof fn color_keeps_ends(pixel: u64, mask: u64, width: Width) {
  claim if mask == 0 or value_in(pixel, mask) == 0 { widened(pixel, mask, width) == 0 }
  claim if mask != 0 and value_in(pixel, mask) == full(width_of(mask)) {
    widened(pixel, mask, width) == full(width)
  }

  replicas.keep_ends(width_of(mask), width)
}

// Three equal colors are rescaled just as one channel would be.
pub proof fn neutral_is_rescaled(
  pixel: u64,
  out: u64,
  from: Layout,
  to: Layout,
  had: Width,
  value: u64,
) {
  spec has = width_of(to.gray)

  require is_converted(pixel, out, from, to), to.gray != 0, is_neutral(pixel, from, had, value)

  claim is_rescaled(value, had, value_in(out, to.gray), has)

  (width, scaled) = (working_width(from, to), value_in(out, to.gray))
  value_fits(pixel, from.red)
  gray_is_weighed(pixel, out, from, to)
  prove every mask in [from.red, from.green, from.blue] {
    widened(pixel, mask, width) == repeated(value, had, width)
  }

  if has < had {
    same_width_keeps(value, value, had)
  } else {
    same_width_keeps(weighed(pixel, from, width), scaled, has)
    replicas.is_repeated(value, had, scaled, has)
  }
}

pub proof fn same_as_gray(pixel: u64, out: u64, gray: Layout, to: Layout, scaled: u64) {
  spec value = value_in(pixel, gray.gray)
  spec had = width_of(gray.gray)
  spec has = width_of(to.gray)

  require is_converted(pixel, out, gray, to), gray.gray != 0, to.gray != 0
  require scaled < 1 << has, is_rescaled(value, had, scaled, has)

  claim scaled == value_in(out, to.gray)

  comes_from_gray(pixel, out, gray, to, :gray)
  if has >= had {
    replicas.is_repeated(value, had, scaled, has)
    replicas.is_repeated(value, had, value_in(out, to.gray), has)
  }
}
