// The README's example of reading a BMP, word for word.

import repack { Layout, Plan, Rows }

// Returns the picture in ARGB8888, with its top row first.
fn read_bmp(pixels: [u8], width: i32, height: i32) -> List<u8> {
  bmp = Layout.new(0xff_0000, 0xff00, 0xff)  // 24 bits, or else the header's masks and `bits`
  argb8888 = Layout.new(0xff_0000, 0xff00, 0xff, 0xff00_0000)
  rows = Rows {
    width,
    height: Int(height).abs(),
    source_stride: (Int(width) * bmp.size).round_up(4),
    flip: height > 0,
  }

  var picture = List.filled(rows.width * rows.height * argb8888.size, u8(0))
  Plan.new(bmp, argb8888).convert_rows(pixels, edit picture, rows)
  picture
}
