test "a pixel is the fewest bytes that hold its masks, unless its bits are given" {
  expect Layout.new(0xe0, 0x1c, 0x03).size == 1
  expect Layout.new(0x7c00, 0x03e0, 0x001f).size == 2
  expect Layout.new(0xff_0000, 0xff00, 0xff).size == 3
  expect Layout.new(0xff_0000, 0xff00, 0xff, bits: 32).size == 4
  expect Layout.new(0, 0, 0, u64.max_value()).size == 8
}

test "each kind of bad layout is refused, and the channel is named" {
  expect Layout.new(0, 0, 0) fails :no_channels
  expect Layout.new(0xf800, 0x05e0, 0x001f) fails :broken_mask(:green)
  expect Layout.new(0x8000_0000_0000_0001, 0, 0) fails :broken_mask(:red)
  expect Layout.new(0xf800, 0x07e0, 0x003f) fails :overlapping_masks(:green, :blue)
  expect Layout.new(0xf800, 0x07e0, 0x001f, 0x8000) fails :overlapping_masks(:red, :alpha)
  expect Layout.new(0xf800, 0x07e0, 0x001f, 0x1_0000, bits: 16) fails :mask_outside_pixel(:alpha)

  bits = each(Int.min_value(), -8, 0, 4, 15, 72, Int.max_value())
  expect Layout.new(1, 2, 4, bits: bits) fails :bad_pixel_bits(_)
}

test "a mask is accepted exactly when its ones are side by side" {
  for pattern in 1..256 {
    for shift in [0, 29, 56] {
      mask = u64(pattern) << shift
      if mask.to_radix(2).trim_chars("0").contains("0") {
        expect Layout.new(0, 0, mask) fails :broken_mask(:blue)
      } else {
        expect Layout.new(0, 0, mask).mask(:blue) == mask
      }
    }
  }
}

test "a refusal says what's wrong" {
  expect "{LayoutError.no_channels}" == "every mask is empty"
  expect "{LayoutError.broken_mask(:red)}" == "the red mask has a gap in it"
  expect "{LayoutError.overlapping_masks(:red, :blue)}" == "the red and blue masks overlap"
  expect "{LayoutError.mask_outside_pixel(:alpha)}" == "the alpha mask reaches outside the pixel"
  expect "{LayoutError.bad_pixel_bits(15)}"
    == "a pixel is 1 to 8 whole bytes, so it can't have 15 bits"
}
