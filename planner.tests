import random

import ./testing/samples

fn group_count(from: Layout, to: Layout) -> Int { program_for(from, to).group_count() }

test "a narrow channel is doubled where that saves groups" {
  // One move and six repeats, where moves alone would take 64.
  expect group_count(Layout.new(1, 0, 0), Layout.new(u64.max_value(), 0, 0)) == 7

  // Four moves, and two repeats that all the channels share.
  expect group_count(samples.argb4444(), samples.argb16161616()) == 6

  // The longest search that there is.
  expect group_count(Layout.new(4, 2, 1, 8), samples.argb16161616()) == 8
}

test "a copy is moved from the source where it can join another channel's group" {
  // Blue's second copy doesn't move at all, and nor does green. A repeat would be a third group.
  expect group_count(Layout.new(0, 0xff00, 0x0f), Layout.new(0, 0xff00, 0xff)) == 2
}

test "channels share a rounding if they go between the same widths" {
  expect program_for(samples.argb8888(), samples.argb4444()).roundings.size == 1
  expect program_for(samples.argb8888(), samples.rgb565()).roundings.size == 2
  expect program_for(samples.rgb565(), samples.argb1555()).roundings.size == 0
}

// Tries every route for each of the channels, on top of the groups that are there already.
fn fewest_groups(from: Layout, to: Layout, channels: [Channel], groups: Set<Text>) -> Int {
  [channel, ..] = channels else return groups.size
  (source, target) = (from.mask(channel), to.mask(channel))
  if source == 0 or target == 0 { return fewest_groups(from, to, channels[1..], groups) }

  var fewest = Int.max_value(), with_moves = copy groups
  for moved in 0..target.count_ones() by source.count_ones() {
    with_moves.add("move {source.leading_zeros() - target.leading_zeros() - moved}")
    var with_repeats = copy with_moves, filled = moved + source.count_ones()
    while filled < target.count_ones() {
      with_repeats.add("repeat {filled}")
      filled += filled
    }

    fewest = min(fewest, fewest_groups(from, to, channels[1..], with_repeats))
  }

  fewest
}

test "no combination of routes has fewer groups than the plan" (seed: Int) {
  var rng = random.new(seed)
  for _ in 0..5 {
    from = samples.any_layout(edit rng)
    to = samples.any_layout(edit rng)
    expect group_count(from, to) == fewest_groups(from, to, Channel.all, Set<Text>())
  }
}
