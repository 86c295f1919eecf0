import random

import ./testing/model
import ./planner
import ./testing/samples

test "each slot of a block is converted as if it were alone" (seed: Int) {
  var rng = random.new(seed)
  largest = each(1, 2, 4, 8)
  (from_size, to_size) = (1 + rng.below(largest), 1 + rng.below(largest))
  from = samples.layout_of_size(edit rng, from_size)
  to = samples.layout_of_size(edit rng, to_size)
  kernel = Kernel.new(planner.program_for(from, to))

  count = standard_width(kernel) + each(0, 1, standard_width(kernel))
  source = rng.bytes(count * from_size)
  var target = rng.bytes(count * to_size)
  convert(kernel, source, edit target, Picture {
    width: count,
    height: 1,
    source_stride: source.size,
    target_stride: target.size,
  })

  for i in 0..count {
    pixel = source.chunk(i, from_size).load_le64_padded()
    expect target.chunk(i, to_size).load_le64_padded() == model.converted(pixel, from, to)
  }
}
