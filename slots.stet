// Moves pixels between their own size and the size of a slot.

import ./layout { PixelSize }

// Copies pixels into slots, and fills the top of each slot with zeros.
pub simd fn spread(pixels: [u8], size: PixelSize, edit slots: [u8], slot: PixelSize) {
  // Each pair of sizes has its own loop, which is vectorized only because they're literals.
  match (size, slot) {
    (1, 2) => resize(pixels, 1, edit slots, 2)
    (1, 4) => resize(pixels, 1, edit slots, 4)
    (2, 4) => resize(pixels, 2, edit slots, 4)
    (3, 4) => resize(pixels, 3, edit slots, 4)
    (1, 8) => resize(pixels, 1, edit slots, 8)
    (2, 8) => resize(pixels, 2, edit slots, 8)
    (3, 8) => resize(pixels, 3, edit slots, 8)
    (4, 8) => resize(pixels, 4, edit slots, 8)
    (5, 8) => resize(pixels, 5, edit slots, 8)
    (6, 8) => resize(pixels, 6, edit slots, 8)
    (7, 8) => resize(pixels, 7, edit slots, 8)
    else => slots.copy_from(pixels)
  }
}

// Copies pixels out of the low bytes of their slots.
pub simd fn pack(slots: [u8], slot: PixelSize, edit pixels: [u8], size: PixelSize) {
  match (slot, size) {
    (2, 1) => resize(slots, 2, edit pixels, 1)
    (4, 1) => resize(slots, 4, edit pixels, 1)
    (4, 2) => resize(slots, 4, edit pixels, 2)
    (4, 3) => resize(slots, 4, edit pixels, 3)
    (8, 1) => resize(slots, 8, edit pixels, 1)
    (8, 2) => resize(slots, 8, edit pixels, 2)
    (8, 3) => resize(slots, 8, edit pixels, 3)
    (8, 4) => resize(slots, 8, edit pixels, 4)
    (8, 5) => resize(slots, 8, edit pixels, 5)
    (8, 6) => resize(slots, 8, edit pixels, 6)
    (8, 7) => resize(slots, 8, edit pixels, 7)
    else => pixels.copy_from(slots)
  }
}

inline fn resize(from: [u8], from_size: PixelSize, edit to: [u8], to_size: PixelSize) {
  count = from.size / from_size
  if to.size != count * to_size { panic("there's a slot for each pixel") }

  for i in 0..count {
    for byte in 0..to_size {
      to[i * to_size + byte] = if byte < from_size { from[i * from_size + byte] } else { 0 }
    }
  }
}
