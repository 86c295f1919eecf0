// Layouts for the tests to convert between.

import random { Rng }

import ../kernel { Form }
import ../layout { Layout }
import ./model

pub fn rgb332() -> Layout { Layout.new(0xe0, 0x1c, 0x03) }
pub fn rgb565() -> Layout { Layout.new(0xf800, 0x07e0, 0x001f) }
pub fn argb1555() -> Layout { Layout.new(0x7c00, 0x03e0, 0x001f, 0x8000) }
pub fn argb4444() -> Layout { Layout.new(0x0f00, 0x00f0, 0x000f, 0xf000) }
pub fn rgb888() -> Layout { Layout.new(0xff_0000, 0xff00, 0xff) }
pub fn xrgb8888() -> Layout { Layout.new(0xff_0000, 0xff00, 0xff, bits: 32) }
pub fn argb8888() -> Layout { Layout.new(0xff_0000, 0xff00, 0xff, 0xff00_0000) }
pub fn abgr8888() -> Layout { Layout.new(0xff, 0xff00, 0xff_0000, 0xff00_0000) }
pub fn argb2101010() -> Layout { Layout.new(0x3ff0_0000, 0xf_fc00, 0x3ff, 0xc000_0000) }

pub fn argb16161616() -> Layout {
  Layout.new(0xffff << 32, 0xffff << 16, 0xffff, 0xffff_0000_0000_0000)
}

pub fn abgr16161616() -> Layout {
  Layout.new(0xffff, 0xffff << 16, 0xffff << 32, 0xffff_0000_0000_0000)
}

pub fn gray(width: Int) -> Layout { Layout.new_gray(model.full(width)) }
pub fn ga44() -> Layout { Layout.new_gray(0x0f, 0xf0) }
pub fn ga88() -> Layout { Layout.new_gray(0x00ff, 0xff00) }

// Returns a layout of the given size, with channels of these widths in any order, and with any
// gaps.
pub fn layout_with(edit rng: Rng, widths: [Int; 4], size: Int) -> Layout {
  var order = [0, 1, 2, 3], masks = [u64(0); 4]
  rng.shuffle(edit order)
  var low = 0, spare = 8 * size - widths.sum()
  for channel in order {
    if widths[channel] == 0 { continue }
    gap = rng.below(spare + 1)
    masks[channel] = model.full(widths[channel]) << (low + gap)
    low += gap + widths[channel]
    spare -= gap
  }

  Layout.new(masks[0], masks[1], masks[2], masks[3], bits: 8 * size)
}

// Returns widths that fit in a pixel. They're often equal, missing, tiny or as large as can be.
pub fn any_widths(edit rng: Rng, size: Int) -> [Int; 4] {
  loop {
    typical = 1 + rng.below(2 * size)
    var widths = [0; 4], left = 8 * size
    for edit width in widths {
      wanted = [0, 1, typical, typical, typical, typical, rng.below(left + 1), left][rng.below(8)]
      width = min(wanted, left)
      left -= width
    }

    rng.shuffle(edit widths)
    if widths.sum() > 0 { return widths }
  }
}

pub fn layout_of_size(edit rng: Rng, size: Int) -> Layout {
  widths = any_widths(edit rng, size)
  layout_with(edit rng, widths, size)
}

pub fn any_layout(edit rng: Rng) -> Layout {
  size = 1 + rng.below(8)
  layout_of_size(edit rng, size)
}

// Returns a gray layout, which has opacity about half of the time.
pub fn gray_of_size(edit rng: Rng, size: Int) -> Layout {
  most = if rng.below(2) == 0 { 8 * size } else { min(8 * size, 16) }
  width = 1 + rng.below(most)
  alpha_width = rng.below(2) * rng.below(8 * size - width + 1)
  placed = layout_with(edit rng, [width, 0, 0, alpha_width], size)
  Layout.new_gray(placed.red, placed.alpha, bits: 8 * size)
}

pub fn any_gray(edit rng: Rng) -> Layout {
  size = 1 + rng.below(8)
  gray_of_size(edit rng, size)
}

// Returns a gray of exactly this width at the top of its pixel, with any bits below it for opacity.
pub fn gray_on_top(width: Int, size: Int) -> Layout {
  rest = 8 * size - width
  Layout.new_gray(model.full(width) << rest, model.full(rest))
}

// Returns three colors of different widths, the widest of which has `width` bits if there's room.
pub fn uneven_colors(edit rng: Rng, width: Int, size: Int) -> Layout {
  widest = min(width, 8 * size - 3)
  second = min(widest - 1, 8 * size - widest - 1)
  third = min(second - 1, 8 * size - widest - second)
  var widths = [widest, second, third, 8 * size - widest - second - third]
  rng.shuffle(edit widths[..3])
  layout_with(edit rng, widths, size)
}

// Opacity goes from 5 bits to 10 here. Its first copy travels with red, and its second with green.
pub fn opacity_in_two_forks() -> (Layout, Layout) {
  (Layout.new_gray(0xff, 0x1f_0000), Layout.new(0xf800, 0x07e0, 0x001f, 0x1ff8_0000))
}

// These two have 64-bit pixels, and each rounds to three different widths.
pub fn gray_to_uneven_colors() -> (Layout, Layout) {
  to = Layout.new(0xfff, 0x7ff << 16, 0x3ff << 32, 0xff << 48, bits: 64)
  (Layout.new_gray(0xffff, 0xffff_0000), to)
}

pub fn uneven_colors_to_others() -> (Layout, Layout) {
  from = Layout.new(0x3 << 49, 0x7fff << 21, 0xffff << 3, 0xfff8_0000_0000_0000)
  (from, Layout.new(0xffc0_0000_0000_0000, 0x3 << 52, 0x1ff << 32, 0x3f << 41))
}

// The channel widths and pixel sizes that are common in graphics programs.
pub const common_formats: List<([Int; 4], Int)> = [
  ([5, 6, 5, 0], 2),
  ([5, 5, 5, 0], 2),
  ([5, 5, 5, 1], 2),
  ([4, 4, 4, 4], 2),
  ([8, 8, 8, 0], 3),
  ([8, 8, 8, 0], 4),
  ([8, 8, 8, 8], 4),
  ([10, 10, 10, 2], 4),
  ([16, 16, 16, 16], 8),
]

// Returns the layouts that a graphics program most often converts to and from ARGB8888.
pub fn partners_of_argb8888() -> List<Layout> {
  [rgb565(), argb1555(), argb4444(), rgb888(), abgr8888(), argb2101010(), abgr16161616()]
}

// Returns two layouts whose plan runs in the form. A new form has to be given a pair here, and is
// then run by the tests and in the optimized build.
pub fn pair_for(form: Form) -> (Layout, Layout) {
  match form {
    :bytes_3_4 => (rgb888(), argb8888())
    :bytes_4_3 => (argb8888(), rgb888())
    :bytes_4_4 => (argb8888(), abgr8888())
    :bytes_4_8 => (argb8888(), argb16161616())
    :bytes_8_4 => (argb16161616(), argb8888())
    :widen_3_2 => (rgb565(), abgr8888())
    :widen_4_1 => (argb4444(), argb8888())
    :widen_4_4 => (argb1555(), argb8888())
    :narrow_4 => (argb8888(), argb1555())
    :narrow_3 => (abgr8888(), rgb565())
    :mixed_4_0 => (argb2101010(), argb8888())
    :mixed_4_1 => (argb8888(), argb2101010())
    :mixed_4_2 => (argb2101010(), abgr8888())
  }
}

pub fn pairs_for_all_forms() -> List<(Layout, Layout)> { Form.all.map(pair_for) }

// Pairs of masks whose plans move only whole bytes, apart from one group.
pub const almost_whole_bytes: List<(u64, u64)> = [
  (0x0f00, 0x0f00),  // Half a byte stays.
  (0x000f, 0x0f00),  // Half a byte goes left.
  (0x0f00, 0x000f),  // Half a byte goes right.
  (0xff00, 0xfff0),  // Half a byte is repeated.
  (0x0ff0, 0xff00),  // A byte goes left by half of one.
  (0x0ff0, 0x00ff),  // A byte goes right by half of one.
]

// Returns a layout whose channels each end at the top of a byte, and usually fill their bytes.
// Other generated layouts almost never come near to a shuffle.
pub fn layout_of_bytes(edit rng: Rng, size: Int) -> Layout {
  var order = [0, 1, 2, 3], masks = [u64(0); 4], used = rng.below(2)
  rng.shuffle(edit order)
  for channel in order {
    if used == size { break }
    byte_count = 1 + rng.below(min(size - used, 3))
    width = 8 * byte_count - if rng.below(5) == 0 { rng.below(8) } else { 0 }
    used += byte_count
    masks[channel] = model.full(width) << (8 * used - width)
  }

  Layout.new(masks[0], masks[1], masks[2], masks[3], bits: 8 * size)
}
