// Why a picture that's converted with a flip and without has the same rows, in opposite orders.

part of proved

proof fn rows_are_opposite(
  plan: Plan,
  rows: Rows,
  source: [u8],
  before: [u8],
  plain: [u8],
  flipped: [u8],
) {
  require plan.has_converted(Rows { ..rows, flip: false }, source, before, plain)
  require plan.has_converted(Rows { ..rows, flip: true }, source, before, flipped)
  claim are_opposite(plan, rows, plain, flipped)

  size = plan.to.size
  stride = rows.target_stride else (rows.width * size)
  prove every y in 0..rows.height {
    every x in 0..rows.width {
      pixel_at(flipped, y * stride + x * size, size)
        == pixel_at(plain, (rows.height - 1 - y) * stride + x * size, size)
    }
  } by {
    prove plan.has_pixel(Rows { ..rows, flip: true }, source, flipped, x, y)
    prove plan.has_pixel(Rows { ..rows, flip: false }, source, plain, x, rows.height - 1 - y)
  }
}
