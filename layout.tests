test "a pixel is the fewest bytes that hold its masks, unless its bits are given" {
  expect Layout.new(0xe0, 0x1c, 0x03).size == 1
  expect Layout.new(0x7c00, 0x03e0, 0x001f).size == 2
  expect Layout.new(0xff_0000, 0xff00, 0xff).size == 3
  expect Layout.new(0xff_0000, 0xff00, 0xff, bits: 32).size == 4
  expect Layout.new(0, 0, 0, u64.max_value()).size == 8
}

test "each kind of bad layout is refused, and the channel is named" {
  expect Layout.new(0, 0, 0) fails :no_channels
  expect Layout.new(0xf800, 0x05e0, 0x001f) fails :broken_mask(:green)
  expect Layout.new(0x8000_0000_0000_0001, 0, 0) fails :broken_mask(:red)
  expect Layout.new(0xf800, 0x07e0, 0x003f) fails :overlapping_masks(:green, :blue)
  expect Layout.new(0xf800, 0x07e0, 0x001f, 0x8000) fails :overlapping_masks(:red, :alpha)
  expect Layout.new(0xf800, 0x07e0, 0x001f, 0x1_0000, bits: 16) fails :mask_outside_pixel(:alpha)

  bits = each(Int.min_value(), -8, 0, 4, 15, 72, Int.max_value())
  expect Layout.new(1, 2, 4, bits: bits) fails :bad_pixel_bits(_)
}

test "a layout with several faults is refused for the first" {
  expect Layout.new(0, 0, 0, bits: 12) fails :no_channels
  expect Layout.new(5, 4, 0, bits: 12) fails :bad_pixel_bits(12)
  expect Layout.new(5, 4, 0) fails :broken_mask(:red)
  expect Layout.new(0xff, 0x180, 0, bits: 8) fails :mask_outside_pixel(:green)
}

test "a gray layout is sized like any other, and has no color" {
  expect Layout.new_gray(0xff).size == 1
  expect Layout.new_gray(0xff, bits: 32).size == 4

  ga88 = Layout.new_gray(0x00ff, 0xff00)
  expect ga88.is_gray() and ga88.size == 2
  expect (ga88.gray, ga88.alpha, ga88.red | ga88.green | ga88.blue) == (0x00ff, 0xff00, 0)
  expect not Layout.new(0xff, 0, 0).is_gray()
  expect Layout.new_gray(0, 0xff) == Layout.new(0, 0, 0, 0xff)
}

test "each kind of bad gray layout is refused, and gray is named" {
  expect Layout.new_gray(0x05) fails :broken_mask(:gray)
  expect Layout.new_gray(0x00ff, 0x0180) fails :overlapping_masks(:gray, :alpha)
  expect Layout.new_gray(0x01ff, bits: 8) fails :mask_outside_pixel(:gray)
  expect Layout.new_gray(0) fails :no_channels
  expect Layout.new_gray(0x0f, 0x50) fails :broken_mask(:alpha)
  expect Layout.new_gray(0xff, 0xff00, bits: 8) fails :mask_outside_pixel(:alpha)
  expect Layout.new_gray(0x0f, bits: 4) fails :bad_pixel_bits(4)
  expect Layout.new(0xff, 0xff, 0xff) fails :overlapping_masks(:red, :green)
}

test "a mask is accepted exactly when its ones are side by side" {
  for pattern in 1..256 {
    for shift in [0, 29, 56] {
      mask = u64(pattern) << shift
      if mask.to_radix(2).trim_chars("0").contains("0") {
        expect Layout.new(0, 0, mask) fails :broken_mask(:blue)
      } else {
        expect Layout.new(0, 0, mask).mask(:blue) == mask
      }
    }
  }
}

test "a refusal says what's wrong" {
  expect "{LayoutError.no_channels}" == "every mask is empty"
  expect "{LayoutError.broken_mask(:red)}" == "the red mask has a gap in it"
  expect "{LayoutError.broken_mask(:gray)}" == "the gray mask has a gap in it"
  expect "{LayoutError.overlapping_masks(:red, :blue)}" == "the red and blue masks overlap"
  expect "{LayoutError.mask_outside_pixel(:alpha)}" == "the alpha mask reaches outside the pixel"
  expect "{LayoutError.bad_pixel_bits(15)}"
    == "a pixel is 1 to 8 whole bytes, so it can't have 15 bits"
}
