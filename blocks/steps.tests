import ../rounding { Rounding }

test "a fork gives the same bits, whichever way its mask lets them go" (word: u64, mask: u64) {
  distance = each(0, 1, 20, 63)
  going_left = u64.max_value() <<% distance
  group = Group { distance, mask: mask & each(going_left, ~going_left, u64.max_value()) }
  fork = Fork { rounding: Rounding.new(16, 5, 1), group }
  var out: Block = [[0; lanes]; most_vectors]
  run_fork(fork, [[word; lanes]; most_vectors], edit out)
  expect out == [[fork.move(word); lanes]; most_vectors]
}
