// Draws pictures for the tests, and compares what they become with the plain version.

import random { Rng }

import ../repack { Plan, Rows }
import ../scratch
import ./model
import ./samples

pub fn plan_between(edit rng: Rng, from_size: Int, to_size: Int) -> Plan {
  from = samples.layout_of_size(edit rng, from_size)
  to = samples.layout_of_size(edit rng, to_size)
  Plan.new(from, to)
}

fn any_stride(edit rng: Rng, row_size: Int) -> Size? {
  match rng.below(4) {
    0 => none
    1 => row_size + rng.below(9)
    else => row_size + rng.below(4 * row_size + 1)
  }
}

// Returns a picture of up to a few tiles, whose rows may be narrower or wider than one.
pub fn any_rows(edit rng: Rng, plan: Plan) -> Rows {
  capacity = scratch.capacity * plan.pixels_per_word() / 8
  widths = [rng.below(4), rng.below(70), capacity - 1 + rng.below(3), rng.below(2 * capacity + 9)]
  width = widths[rng.below(4)]
  height = rng.below(3 + 2 * capacity / max(width, 1))
  source_stride = any_stride(edit rng, width * plan.from.size)
  target_stride = any_stride(edit rng, width * plan.to.size)
  Rows { width, height, source_stride, target_stride }
}

// This and `expect_converted_in_place` try each picture with and without a flip.
pub fn expect_converted(edit rng: Rng, plan: Plan, rows: Rows) {
  source = rng.bytes(model.extent(rows, plan.from.size, rows.source_stride))
  spare = 9 * rng.below(2)
  before = rng.bytes(model.extent(rows, plan.to.size, rows.target_stride) + spare)
  for asked in [rows, Rows { ..rows, flip: true }] {
    var target = copy before
    plan.convert_rows(source, edit target, asked)
    expect target == model.converted_rows(source, before, asked, plan.from, plan.to)
  }
}

pub fn expect_converted_in_place(edit rng: Rng, plan: Plan, rows: Rows) {
  source_bytes = model.extent(rows, plan.from.size, rows.source_stride)
  before = rng.bytes(max(source_bytes, model.extent(rows, plan.to.size, rows.target_stride)))
  for asked in [rows, Rows { ..rows, flip: true }] {
    var bytes = copy before
    plan.convert_in_place(edit bytes, asked)
    expect bytes == model.converted_rows(before, before, asked, plan.from, plan.to)
  }
}
