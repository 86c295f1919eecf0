import random

import ./testing/model
import ./testing/samples

fn group_count(from: Layout, to: Layout) -> Int { program_for(from, to).group_count() }

test "a narrow channel is doubled where that saves groups" {
  // One move and six repeats, where moves alone would take 64.
  expect group_count(Layout.new(1, 0, 0), Layout.new(u64.max_value(), 0, 0)) == 7

  // Four moves, and two repeats that all the channels share.
  expect group_count(samples.argb4444(), samples.argb16161616()) == 6

  // The longest search that there is.
  expect group_count(Layout.new(4, 2, 1, 8), samples.argb16161616()) == 8
}

test "a copy is moved from the source where it can join another channel's group" {
  // Blue's second copy doesn't move at all, and nor does green. A repeat would be a third group.
  expect group_count(Layout.new(0, 0xff00, 0x0f), Layout.new(0, 0xff00, 0xff)) == 2
}

test "channels share a rounding if they go between the same widths" {
  expect program_for(samples.argb8888(), samples.argb4444()).roundings.size == 1
  expect program_for(samples.argb8888(), samples.rgb565()).roundings.size == 2
  expect program_for(samples.rgb565(), samples.argb1555()).roundings.size == 0
}

test "a gray is rounded where it lies, unless its colors have different widths" {
  alike = program_for(samples.gray(16), samples.rgb888())
  expect (alike.roundings.size, alike.forks.size) == (1, 0)

  unlike = program_for(samples.gray(8), samples.rgb565())
  expect (unlike.roundings.size, unlike.forks.size, unlike.group_count()) == (0, 3, 3)
}

test "opacity travels with a color that goes the same distance from gray" {
  expect group_count(samples.ga88(), samples.argb8888()) == 3

  // Red and opacity both go 8 to the left, though only red is rounded.
  expect group_count(samples.ga88(), Layout.new(0xf800, 0x07e0, 0x001f, 0xff_0000)) == 3

  (from, to) = samples.opacity_in_two_forks()
  expect group_count(from, to) == 3
}

// Tries every route for each of the channels, on top of the groups that are there already.
fn fewest_groups(from: Layout, to: Layout, channels: [Channel], groups: Set<Text>) -> Int {
  [channel, ..] = channels else return groups.size
  (source, target) = (model.source_mask(from, channel), to.mask(channel))
  if source == 0 or target == 0 { return fewest_groups(from, to, channels[1..], groups) }

  var fewest = Int.max_value(), with_moves = copy groups
  for moved in 0..target.count_ones() by source.count_ones() {
    with_moves.add("move {source.leading_zeros() - target.leading_zeros() - moved}")
    var with_repeats = copy with_moves, filled = moved + source.count_ones()
    while filled < target.count_ones() {
      with_repeats.add("repeat {filled}")
      filled += filled
    }

    fewest = min(fewest, fewest_groups(from, to, channels[1..], with_repeats))
  }

  fewest
}

test "no combination of routes has fewer groups than the plan" (seed: Int) {
  var rng = random.new(seed)
  for _ in 0..5 {
    from = samples.any_layout(edit rng)
    to = samples.any_layout(edit rng)
    expect group_count(from, to) == fewest_groups(from, to, Channel.all, Set<Text>())
  }
}

test "no combination of routes has fewer groups than a plan from gray" (seed: Int) {
  var rng = random.new(seed)
  for _ in 0..5 {
    from = samples.any_gray(edit rng)
    to = if rng.below(4) == 0 { samples.any_gray(edit rng) } else { samples.any_layout(edit rng) }
    expect group_count(from, to) == fewest_groups(from, to, Channel.all, Set<Text>())
  }
}
