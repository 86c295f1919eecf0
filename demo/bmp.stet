// The README's example of reading a BMP, word for word.

import repack { Layout, Plan, Rows }

type BmpError = negative_width | too_few_pixels

// Returns the picture in ARGB8888, with its top row first.
fn read_bmp(pixels: [u8], width: i32, height: i32) -> List<u8> {
  bmp = Layout.new(0xff_0000, 0xff00, 0xff)  // 24 bits, or else the header's masks and `bits`
  argb8888 = Layout.new(0xff_0000, 0xff00, 0xff, 0xff00_0000)

  // A damaged header can say anything, so check it before setting any memory aside.
  if width < 0 { fail BmpError.negative_width }
  (row_size, row_count) = (Int(width) * bmp.size, Int(height).abs())
  stride = row_size.round_up(4)
  if i128(row_count - 1) * stride + row_size > pixels.size { fail BmpError.too_few_pixels }

  rows = Rows { width, height: row_count, source_stride: stride, flip: height > 0 }
  var picture = List.filled(rows.width * rows.height * argb8888.size, u8(0))
  Plan.new(bmp, argb8888).convert_rows(pixels, edit picture, rows)
  picture
}

// Whether the last pixel, if there is one, ends inside the file.
spec fn has_pixels(size: Int, width: Int, height: Int) -> Bool {
  stride = (3 * width + 3) / 4 * 4
  width >= 0 and (height == 0 or (height.abs() - 1) * stride + 3 * width <= size)
}

// What the example has to do with any header.
pub fn read_any_bmp(pixels: [u8], width: i32, height: i32) -> List<u8> {
  claim succeeds == has_pixels(pixels.size, width, height)
  claim if succeeds { result.size == 4 * Int(width) * Int(height).abs() }

  // A failure from `convert_rows` would come too late, once the picture's memory was set aside.
  claim if fails { fails BmpError }
  claim never panics
  claim terminates

  read_bmp(pixels, width, height)
}
