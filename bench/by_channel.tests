import random

import /testing/model

// A rival whose rounding were only nearly right would seldom be caught by a race's random pixels.
test "with 64-bit numbers, narrowing is exact on both sides of where it rounds up" (seed: Int) {
  var rng = random.new(seed)
  for had in 2..=21 {
    for has in 1..had {
      scaler = scaler_for(model.full(had), model.full(has), 64)
      below = u64((2 * rng.below(Int(full(has))) + 1) * full(had) / (2 * full(has)))
      for value in [0, below, below + 1, model.full(had)] {
        expect scaler.apply(value) == model.nearest(value, had, has)
      }
    }
  }
}
