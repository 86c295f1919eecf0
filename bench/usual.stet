// The conversions that a graphics program usually has.

import repack { Layout, Plan }

// Both ways between ARGB8888 and each of the others.
pub fn plans() -> List<Plan> {
  argb8888 = Layout.new(0xff_0000, 0xff00, 0xff, 0xff00_0000)
  others = [
    Layout.new(0xf800, 0x07e0, 0x001f),
    Layout.new(0x7c00, 0x03e0, 0x001f, 0x8000),
    Layout.new(0x0f00, 0x00f0, 0x000f, 0xf000),
    Layout.new(0xff_0000, 0xff00, 0xff),
    Layout.new(0xff, 0xff00, 0xff_0000, 0xff00_0000),
    Layout.new(0x3ff0_0000, 0xf_fc00, 0x3ff, 0xc000_0000),
    Layout.new(0xffff, 0xffff << 16, 0xffff << 32, 0xffff_0000_0000_0000),
  ]
  others.flat_map(other => [Plan.new(argb8888, other), Plan.new(other, argb8888)])
}
