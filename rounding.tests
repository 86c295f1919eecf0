import random
import ./testing/model

fn rounded(value: u64, from: Width, to: Width) -> u64 {
  Rounding.new(from, to, 1).apply(value) >> (from - to)
}

test "every value of up to 12 bits is rounded to the nearest" {
  for from in 2..=12 {
    for to in 1..from {
      for value in 0..1 << from {
        expect rounded(u64(value), from, to) == model.nearest(u64(value), from, to)
      }
    }
  }
}

// Random values of a wide channel almost never fall where an inexact formula would be wrong.
test "at every pair of widths, the answer steps up at exactly the halfway point" (seed: Int) {
  var rng = random.new(seed)
  for from in 2..=64 {
    for to in 1..from {
      for below in [0, rng.next() % model.full(to), model.full(to) - 1] {
        scaled = i128(below) * i128(model.full(from)) + i128(model.full(from) / 2)
        last_below = u64(scaled / i128(model.full(to)))
        expect rounded(last_below, from, to) == below
        expect rounded(last_below + 1, from, to) == below + 1
      }

      expect rounded(0, from, to) == 0
      expect rounded(model.full(from), from, to) == model.full(to)
    }
  }
}

test "channels are rounded side by side, and leave their neighbors alone" (word: u64) {
  after = Rounding.new(10, 4, 1 | (1 << 10) | (1 << 54)).apply(word)
  for start in [0, 10, 54] {
    expect (after >> (start + 6)) & 15 == model.nearest((word >> start) & 1023, 10, 4)
  }

  expect after & bits.span(20, 54) == word & bits.span(20, 54)
}

test "rounding is needed exactly where the top bits aren't always the nearest value" {
  for from in 1..=10 {
    for to in 1..=from {
      values = List.filled_by(1 << from, value => u64(value))
      differs = values.any(value => value >> (from - to) != model.nearest(value, from, to))
      expect is_needed(from, to) == differs
    }
  }
}
