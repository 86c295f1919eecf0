import random

import ./model
import ./planner
import ./samples

test "each slot of a block is converted as if it were alone" (seed: Int) {
  var rng = random.new(seed)
  largest = each(1, 2, 4, 8)
  (from_size, to_size) = (1 + rng.below(largest), 1 + rng.below(largest))
  from = samples.layout_of_size(edit rng, from_size)
  to = samples.layout_of_size(edit rng, to_size)
  program = planner.program_for(from, to)

  before = rng.bytes(2 * block_size)
  var after = copy before
  program.run_blocks(edit after)
  for at in 0..before.size by program.slot {
    source = before[at..at + program.slot].load_le64_padded()
    expect after[at..at + program.slot].load_le64_padded() == model.converted(source, from, to)
  }
}
