// Which rows are refused, and why.

import ./repack { Plan }
import ./testing/calls { Call }
import ./testing/samples

test "rows that overlap or don't fit are refused, and nothing is written" {
  plan = Plan.new(samples.rgb565(), samples.argb8888())
  source = [u8(0); 12]
  var target = [u8(7); 24]
  rows = Rows { width: 3, height: 2 }
  expect plan.convert_rows(source, edit target, Rows {
    ..rows,
    source_stride: 5,
  }) fails :stride_too_short(:source)

  expect plan.convert_rows(source, edit target, Rows {
    ..rows,
    target_stride: 11,
  }) fails :stride_too_short(:target)

  expect plan.convert_rows(source[..11], edit target, rows) fails :buffer_too_short(:source)
  expect plan.convert_rows(source, edit target[..23], rows) fails :buffer_too_short(:target)
  expect plan.convert_rows(source, edit target, Rows {
    ..rows,
    target_stride: 13,
  }) fails :buffer_too_short(:target)

  expect target == [u8(7); 24]

  expect "{RowsError.stride_too_short(:source)}" == "the source stride is less than a row of pixels"
  expect "{RowsError.buffer_too_short(:target)}" == "the target rows don't fit in their buffer"
}

test "a picture that won't fit in place is refused, and left as it was" {
  var bytes = [u8(7); 23]
  rows = Rows { width: 3, height: 2 }
  (small, large) = (samples.rgb565(), samples.argb8888())
  expect Plan.new(small, large).convert_in_place(edit bytes, rows) fails :buffer_too_short(:target)
  expect Plan.new(large, small).convert_in_place(edit bytes, rows) fails :buffer_too_short(:source)
  expect bytes == [u8(7); 23]
}

// Returns why the call refuses rows from RGB565 to ARGB8888, in buffers that both have this size.
fn refusal(call: Call, rows: Rows, size: Size) -> RowsError? {
  plan = Plan.new(samples.rgb565(), samples.argb8888())
  var target = List.filled(size, u8(0xee))
  reason = call.run(plan, List.filled(size, u8(1)), edit target, rows)
  if reason is not none { expect target == List.filled(size, u8(0xee)) }
  reason
}

fn three_wide(height: Size, source_stride: Size, target_stride: Size) -> Rows {
  Rows { width: 3, height, source_stride, target_stride }
}

test "rows with several faults are refused for the first" {
  call = each(Call.all)
  expect refusal(call, three_wide(2, 5, 11), 4) == :stride_too_short(:source)
  expect refusal(call, three_wide(2, 6, 11), 4) == :buffer_too_short(:source)
  expect refusal(call, three_wide(2, 6, 11), 12) == :stride_too_short(:target)
  expect refusal(call, three_wide(2, 6, 12), 12) == :buffer_too_short(:target)
}

test "a short stride is refused even for one row, or none" {
  call = each(Call.all)
  expect refusal(call, three_wide(0, 5, 12), 0) == :stride_too_short(:source)
  expect refusal(call, three_wide(0, 6, 12), 0) is none
  expect refusal(call, three_wide(1, 6, 11), 12) == :stride_too_short(:target)
}

test "enormous sizes are refused unless the picture is empty" {
  plan = Plan.new(samples.argb16161616(), samples.argb16161616())
  huge = 1 << 56
  var target = [u8(0); 8]
  source = [u8(1); 8]
  expect plan.convert_rows(source, edit target, Rows {
    width: huge,
    height: huge,
  }) fails :buffer_too_short(:source)

  expect plan.convert_rows(source, edit target, Rows { width: huge, height: 0 }) succeeds
  no_rows = Rows { width: 64, height: 0, target_stride: 513 }
  expect plan.convert_rows(source, edit target, no_rows) succeeds
  expect plan.convert_rows(source, edit target, Rows {
    width: 0,
    height: huge,
    source_stride: huge,
  }) succeeds

  expect target == [u8(0); 8]

  plan.convert_rows(source, edit target, Rows {
    width: 1,
    height: 1,
    source_stride: huge,
    target_stride: huge,
  })

  expect target == source
}

test "the parallel calls accept enormous sizes that take few bytes or none" {
  plan = Plan.new(samples.argb16161616(), samples.argb8888())
  huge = 1 << 56
  rows = each([
    Rows { width: huge, height: 0 },
    Rows { width: 0, height: huge, source_stride: huge },
    Rows { width: 1, height: 1, source_stride: huge, target_stride: huge - 1 },
  ])

  var bytes = [u8(0); 8]
  expect plan.convert_rows_in_parallel([u8(0); 8], edit bytes, rows) succeeds
  expect plan.convert_in_place_in_parallel(edit bytes, rows) succeeds
}

test "no size or stride makes a call panic, and all four accept the same rows" (
  rows: Rows,
  size: u8,
) {
  plan = Plan.new(samples.rgb565(), samples.rgb888())
  source = List.filled(8 * Int(size), u8(0xff))
  var refusals = List<RowsError?>()
  for call in Call.all {
    var target = copy source
    refusals.push(call.run(plan, source, edit target, rows))
  }

  expect refusals.all(refusal => refusal == refusals[0])
}
