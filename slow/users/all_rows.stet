// Takes two pixels from gray to color and back, twice. Each call for rows flips them once.

import codec
import repack { Layout, Plan, Rows }

fn main() {
  (gray8, rgb565) = (Layout.new_gray(0xff), Layout.new(0xf800, 0x07e0, 0x001f))
  (to_color, to_gray) = (Plan.new(gray8, rgb565), Plan.new(rgb565, gray8))
  rows = Rows { width: 1, height: 2, flip: true }
  var bytes = [u8(0); 4]

  to_color.convert_rows([0xff, 0x00], edit bytes, rows)
  first = codec.hex(bytes)
  to_gray.convert_in_place(edit bytes, rows)
  second = codec.hex(bytes[..2])
  to_color.convert_rows_in_parallel([0x00, 0xff], edit bytes, rows)
  third = codec.hex(bytes)
  to_gray.convert_in_place_in_parallel(edit bytes, rows)
  Console.print("{first} {second} {third} {codec.hex(bytes[..2])}")
}
