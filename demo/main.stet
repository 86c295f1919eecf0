// Takes a small picture from a 16-bit display's layout to 32 bits and back, and then tries a layout
// that makes no sense.

import repack { Layout, Plan, Rows }

fn print_rows(title: Str, bytes: [u8], stride: Size) {
  Console.print(title)
  for row in bytes.chunks(stride) {
    Console.print("  {row.map(byte => Int(byte).hex(2)).join(" ")}")
  }
}

fn main() {
  rgb565 = Layout.new(0xf800, 0x07e0, 0x001f)
  argb8888 = Layout.new(0xff_0000, 0xff00, 0xff, 0xff00_0000)
  widen = Plan.new(rgb565, argb8888)
  Console.print("{widen.shift_groups()} shift groups, {widen.pixels_per_word()} pixels to a word")

  // Red, green and blue, and then white, gray and black. Each row ends in two bytes of padding.
  display: List<u8> = [
    0x00, 0xf8, 0xe0, 0x07, 0x1f, 0x00, 0xee, 0xee,
    0xff, 0xff, 0x10, 0x84, 0x00, 0x00, 0xee, 0xee,
  ]
  print_rows("RGB565:", display, 8)

  var picture = List.filled(3 * 2 * argb8888.size, u8(0))
  widen.convert_rows(display, edit picture, Rows { width: 3, height: 2, source_stride: 8 })
  print_rows("ARGB8888:", picture, 12)

  Plan.new(argb8888, rgb565).convert_in_place(edit picture, Rows { width: 3, height: 2 })
  picture.truncate(3 * 2 * rgb565.size)
  print_rows("RGB565 again, in place:", picture, 6)

  _ = Layout.new(0xf800, 0x0fe0, 0x001f) catch problem { Console.print("Refused: {problem}") }
}
