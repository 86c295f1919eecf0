// Makes a plan, and converts one pixel.

import repack { Layout, Plan }

fn main() {
  rgb565 = Layout.new(0xf800, 0x07e0, 0x001f)
  argb8888 = Layout.new(0xff_0000, 0xff00, 0xff, 0xff00_0000)
  Console.print(Plan.new(rgb565, argb8888).convert_pixel(0xf800).hex(8))
}
