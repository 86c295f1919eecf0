// The pairs of layouts that the benchmarks convert between.

import repack { Layout, Plan }

import /testing/samples {
  abgr16161616, abgr8888, argb1555, argb2101010, argb4444, argb8888, rgb332, rgb565, rgb888,
}

pub data Pair { name: Text, from: Layout, to: Layout }

pub fn in_color() -> List<Pair> {
  [
    Pair { name: "RGB332 to RGB565", from: rgb332(), to: rgb565() },
    Pair { name: "RGB565 to ARGB1555", from: rgb565(), to: argb1555() },
    Pair { name: "RGB565 to ARGB8888", from: rgb565(), to: argb8888() },
    Pair { name: "ARGB1555 to ARGB8888", from: argb1555(), to: argb8888() },
    Pair { name: "RGB888 to ARGB8888", from: rgb888(), to: argb8888() },
    Pair { name: "ARGB8888 to ABGR8888", from: argb8888(), to: abgr8888() },
    Pair { name: "ARGB8888 to RGB565", from: argb8888(), to: rgb565() },
    Pair { name: "ARGB8888 to ARGB4444", from: argb8888(), to: argb4444() },
    Pair { name: "ARGB2101010 to ARGB8888", from: argb2101010(), to: argb8888() },
  ]
}

// 8-bit and 16-bit gray, to and from three layouts of color and each other.
pub fn with_gray() -> List<Pair> {
  (g8, g16) = (samples.gray(8), samples.gray(16))
  colors = [("RGB565", rgb565()), ("RGB888", rgb888()), ("ARGB8888", argb8888())]

  var found = List<Pair>()
  for (gray_name, gray) in [("G8", g8), ("G16", g16)] {
    for (color_name, color) in colors {
      found.push(Pair { name: "{gray_name} to {color_name}", from: gray, to: color })
      found.push(Pair { name: "{color_name} to {gray_name}", from: color, to: gray })
    }
  }

  found.push(Pair { name: "G8 to G16", from: g8, to: g16 })
  found.push(Pair { name: "G16 to G8", from: g16, to: g8 })
  found
}

// Pairs with 64-bit pixels and no unrolled form.
pub fn wide() -> List<Pair> {
  (gray, colors) = samples.gray_to_uneven_colors()
  (uneven, others) = samples.uneven_colors_to_others()
  [
    Pair { name: "GA1616 to uneven colors", from: gray, to: colors },
    Pair { name: "uneven colors to others", from: uneven, to: others },
    Pair { name: "ARGB2101010 to RGBA64", from: argb2101010(), to: abgr16161616() },
  ]
}

// A graphics program's mix, which goes both ways between ARGB8888 and each of its partners.
pub fn mix_plans() -> List<Plan> {
  samples.partners_of_argb8888()
    .flat_map(other => [Plan.new(argb8888(), other), Plan.new(other, argb8888())])
}
