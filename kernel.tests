import ./layout { Layout }
import ./planner
import ./testing/samples

fn form_between(from: Layout, to: Layout) -> Form? {
  Kernel.new(planner.program_for(from, to)).unrolled?.form
}

test "a program takes the cheapest form that has room for it" {
  argb8888 = samples.argb8888()
  expect form_between(samples.rgb565(), argb8888) == :widen_3_2
  expect form_between(samples.argb4444(), argb8888) == :widen_4_1
  expect form_between(samples.argb1555(), argb8888) == :widen_4_4
  expect form_between(argb8888, samples.rgb565()) == :narrow_3
  expect form_between(argb8888, samples.argb1555()) == :narrow_4
  expect form_between(samples.argb2101010(), argb8888) == :mixed_4_0
  expect form_between(argb8888, samples.argb2101010()) == :mixed_4_1
}

test "groups are shuffled only if they all move whole bytes" {
  argb8888 = samples.argb8888()
  expect form_between(samples.rgb888(), argb8888) == :bytes_3_4
  expect form_between(argb8888, samples.rgb888()) == :bytes_4_3
  expect form_between(argb8888, samples.abgr8888()) == :bytes_4_4
  expect form_between(argb8888, samples.argb16161616()) == :bytes_4_8
  expect form_between(samples.argb16161616(), argb8888) == :bytes_8_4

  // This moves by a whole byte, but fills only part of one.
  expect form_between(argb8888, Layout.new(0xfe00_0000, 0, 0)) == :mixed_4_0
}

test "one group that splits a byte rules a shuffle out, whatever its kind" {
  (source, target) = each(samples.almost_whole_bytes)
  from = Layout.new(source, 0, 0, bits: 32)
  to = Layout.new(target, 0, 0, bits: 32)
  expect Shuffle.of(planner.program_for(from, to)) is none
}

test "a form serves channels in another order, where one group goes the other way" {
  expect form_between(samples.abgr8888(), samples.rgb565()) == :narrow_3
  expect form_between(samples.rgb565(), samples.abgr8888()) == :widen_3_2
  expect form_between(samples.argb2101010(), samples.abgr8888()) == :mixed_4_2
}

test "each form's sample runs in that form" {
  form = each(Form.all)
  (from, to) = samples.pair_for(form)
  expect form_between(from, to) == form
}

test "a program with two groups going each way has no form" {
  reversed = Layout.new(0x3f00, 0x3f_0000, 0x3f00_0000, 0x3f)
  expect form_between(Layout.new(0x3f_0000, 0x3f00, 0x3f, 0x3f00_0000), reversed) is none
}

test "a program with other sizes or too many steps has no form" {
  expect form_between(samples.rgb332(), samples.rgb565()) is none
  expect form_between(Layout.new(1, 0, 0, bits: 16), Layout.new(0xffff_ffff, 0, 0)) is none
}
