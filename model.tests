// A slow, plain version of the rules, which the tests compare the package with.

pub fn full(width: Int) -> u64 { u64((i128(1) << width) - 1) }

// Returns the value of `to` bits whose brightness is nearest that of a value of `from` bits.
pub fn nearest(value: u64, from: Int, to: Int) -> u64 {
  u64((i128(value) * i128(full(to)) + i128(full(from)) / 2) / i128(full(from)))
}

test nearest {
  4, 8, 5       => 0
  5, 8, 5       => 1
  255, 8, 5     => 31
  0x807f, 16, 8 => 128
}
