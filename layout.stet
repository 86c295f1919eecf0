// Pixel layouts, and the checks that masks have to pass to become one.

must not panic

pub type Channel = red | green | blue | alpha | gray

// The size of a pixel in bytes.
pub type PixelSize = Int where 1 <= it <= 8

pub type LayoutError =
  | no_channels
  | broken_mask(Channel)
  | overlapping_masks(Channel, Channel)
  | mask_outside_pixel(Channel)
  | bad_pixel_bits(Int)

pub LayoutError is Shown {
  fn text(self) -> Text {
    match self {
      :no_channels => "every mask is empty"
      :broken_mask(channel) => "the {channel.name} mask has a gap in it"
      :overlapping_masks(first, second) => "the {first.name} and {second.name} masks overlap"
      :mask_outside_pixel(channel) => "the {channel.name} mask reaches outside the pixel"
      :bad_pixel_bits(bits) => "a pixel is 1 to 8 whole bytes, so it can't have {bits} bits"
    }
  }
}

// Where each channel lies in a pixel, which is read as a little-endian number of `size` bytes. A
// channel that the layout lacks has the mask 0. No layout has both gray and color.
pub type Layout {
  pub readonly red: u64,
  pub readonly green: u64,
  pub readonly blue: u64,
  pub readonly alpha: u64,
  pub readonly gray: u64,
  pub readonly size: PixelSize,
}
  where if gray == 0 {
    is_layout(red, green, blue, alpha, 8 * size)
  } else {
    red == 0 and green == 0 and blue == 0 and is_layout(gray, 0, 0, alpha, 8 * size)
  }

// A pixel is the fewest whole bytes that hold its masks. If it has spare bytes above them, as
// XRGB8888 does, give its `bits`.
pub fn Layout.new(red: u64, green: u64, blue: u64, alpha: u64 = 0, bits: Int? = none) -> Layout
    fails LayoutError {
  claim succeeds == is_layout(red, green, blue, alpha, bits else 64)
  claim if succeeds {
    result.red == red and result.green == green and result.blue == blue and result.alpha == alpha
  }

  claim if succeeds { result.gray == 0 and not result.is_gray() }

  // The other claims and the plain version both find a channel by `mask`.
  claim if succeeds {
    result.mask(:red) == red
      and result.mask(:green) == green
      and result.mask(:blue) == blue
      and result.mask(:alpha) == alpha
      and result.mask(:gray) == 0
  }

  claim if succeeds and bits is some(given) { 8 * result.size == given }

  // With one byte fewer, some mask wouldn't fit.
  claim if succeeds and bits is none { not is_layout(red, green, blue, alpha, 8 * result.size - 8) }

  pixel_bits = checked_bits(max(max(red, green), max(blue, alpha)), bits)
  check_mask(:red, red, pixel_bits)
  check_mask(:green, green, pixel_bits)
  check_mask(:blue, blue, pixel_bits)
  check_mask(:alpha, alpha, pixel_bits)
  if red & green != 0 { fail LayoutError.overlapping_masks(:red, :green) }
  if red & blue != 0 { fail LayoutError.overlapping_masks(:red, :blue) }
  if red & alpha != 0 { fail LayoutError.overlapping_masks(:red, :alpha) }
  if green & blue != 0 { fail LayoutError.overlapping_masks(:green, :blue) }
  if green & alpha != 0 { fail LayoutError.overlapping_masks(:green, :alpha) }
  if blue & alpha != 0 { fail LayoutError.overlapping_masks(:blue, :alpha) }

  Layout { red, green, blue, alpha, gray: 0, size: pixel_bits / 8 }
}

// A gray layout is sized and refused by the same rules.
pub fn Layout.new_gray(gray: u64, alpha: u64 = 0, bits: Int? = none) -> Layout fails LayoutError {
  claim succeeds == is_layout(gray, 0, 0, alpha, bits else 64)
  claim if succeeds {
    result.gray == gray and result.alpha == alpha and result.is_gray() == (gray != 0)
  }

  claim if succeeds { result.red == 0 and result.green == 0 and result.blue == 0 }
  claim if succeeds { result.mask(:gray) == gray and result.mask(:alpha) == alpha }
  claim if succeeds and bits is some(given) { 8 * result.size == given }
  claim if succeeds and bits is none { not is_layout(gray, 0, 0, alpha, 8 * result.size - 8) }

  pixel_bits = checked_bits(max(gray, alpha), bits)
  check_mask(:gray, gray, pixel_bits)
  check_mask(:alpha, alpha, pixel_bits)
  if gray & alpha != 0 { fail LayoutError.overlapping_masks(:gray, :alpha) }

  Layout { red: 0, green: 0, blue: 0, alpha, gray, size: pixel_bits / 8 }
}

// A layout with only opacity isn't gray, whichever way it was made.
pub fn Layout.is_gray(self) -> Bool { @gray != 0 }

pub fn Layout.mask(self, channel: Channel) -> u64 {
  match channel {
    :red => @red
    :green => @green
    :blue => @blue
    :alpha => @alpha
    :gray => @gray
  }
}

fn checked_bits(highest_mask: u64, bits: Int?) -> Int {
  if highest_mask == 0 { fail LayoutError.no_channels }
  pixel_bits = bits else highest_mask.bit_width().round_up(8)
  if pixel_bits < 8 or pixel_bits > 64 or pixel_bits % 8 != 0 {
    fail LayoutError.bad_pixel_bits(pixel_bits)
  }

  pixel_bits
}

fn check_mask(channel: Channel, mask: u64, pixel_bits: Int) {
  if has_gap(mask) { fail LayoutError.broken_mask(channel) }
  if mask.bit_width() > pixel_bits { fail LayoutError.mask_outside_pixel(channel) }
}

// Adding a mask's lowest bit to it carries through its lowest run of ones, and clears just that
// run.
fn has_gap(mask: u64) -> Bool {
  claim result == not is_one_run(mask) by bits

  lowest_bit = mask & (u64(0) -% mask)
  (mask +% lowest_bit) & mask != 0
}

// What a layout is, stated apart from the checks in `Layout.new` so that they can be proved by it.
fn is_layout(red: u64, green: u64, blue: u64, alpha: u64, bits: Int) -> Bool {
  (bits is 8 | 16 | 24 | 32 | 40 | 48 | 56 | 64)
    and (red != 0 or green != 0 or blue != 0 or alpha != 0)
    and (red & (green | blue | alpha)) | (green & (blue | alpha)) | (blue & alpha) == 0
    and is_field(red, bits)
    and is_field(green, bits)
    and is_field(blue, bits)
    and is_field(alpha, bits)
}

fn is_field(mask: u64, bits: Int) -> Bool { is_one_run(mask) and mask.bit_width() <= bits }

// Whether at most one of the mask's ones has no one just below it.
fn is_one_run(mask: u64) -> Bool { (mask & ~(mask <<% 1)).count_ones() <= 1 }

// This gives other modules' proofs what `is_layout` says.
pub proof fn mask_is_run(layout: Layout, channel: Channel) {
  spec mask = layout.mask(channel)
  claim mask.bit_width() <= 8 * layout.size
  claim if mask != 0 { mask.trailing_zeros() < mask.bit_width() } by bits
  claim every k in 0..64 {
    has_bit(mask, k) == (mask.trailing_zeros() <= k < mask.bit_width())
  } by {
    bit_of_run(mask, k)
  }
}

proof fn bit_of_run(mask: u64, k: Int) {
  require is_one_run(mask), 0 <= k < 64
  decreases 64 - k
  claim has_bit(mask, k) == (mask.trailing_zeros() <= k < mask.bit_width())

  ends_of_mask(mask, k)
  if mask.trailing_zeros() <= k < mask.bit_width() - 1 {
    bit_of_run(mask, k + 1)
    if not has_bit(mask, k) { run_starts_once(mask, k) }
  }
}

proof fn ends_of_mask(mask: u64, k: Int) {
  require 0 <= k < 64
  claim if has_bit(mask, k) { mask.trailing_zeros() <= k < mask.bit_width() } by bits
  claim if k + 1 == mask.bit_width() { has_bit(mask, k) } by bits
}

proof fn run_starts_once(mask: u64, k: Int) {
  require is_one_run(mask), 0 <= k < 63, has_bit(mask, k + 1), not has_bit(mask, k)
  claim mask.trailing_zeros() > k by bits
}
