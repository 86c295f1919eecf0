// Arithmetic on several numbers that share a word. If each answer fits in its lane, then no carry
// leaves a lane, and the bits between the lanes stay as they were.

import ../bits { Distance, Width, bits_at }
import ./words

// `starts` has the lowest bit of each lane.
pub spec data Lanes { starts: u64, width: Width }

pub spec fn Lanes.lie_apart(self) -> Bool {
  every s in 0..64 {
    if has_bit(@starts, s) {
      s + @width <= 64 and every t in 0..s {
        if has_bit(@starts, t) { t + @width <= s }
      }
    }
  }
}

// Whether bit k is in no lane.
pub spec fn Lanes.miss(self, k: Int) -> Bool {
  every s in 0..64 {
    if has_bit(@starts, s) { not (s <= k < s + @width) }
  }
}

pub spec fn Lanes.agree_outside(self, a: u64, b: u64) -> Bool {
  every k in 0..64 {
    if @miss(k) { has_bit(a, k) == has_bit(b, k) }
  }
}

pub spec fn Lanes.hold_all_of(self, word: u64) -> Bool {
  every k in 0..64 {
    if @miss(k) { not has_bit(word, k) }
  }
}

pub spec fn Lanes.each_hold(self, word: u64, value: Int) -> Bool {
  @hold_all_of(word) and every s in 0..64 {
    if has_bit(@starts, s) { bits_at(word, s, @width) == value }
  }
}

spec fn Lanes.have_room(self, a: u64, b: u64) -> Bool {
  every s in 0..64 {
    if has_bit(@starts, s) { bits_at(a, s, @width) + bits_at(b, s, @width) < 1 << @width }
  }
}

// Whether adding the words carries into bit k.
spec fn carries(a: u64, b: u64, k: Int) -> Bool {
  opaque

  if k == 64 { a + b > u64.max_value() } else { has_bit((a +% b) ^ a ^ b, k) }
}

proof fn part_adds(a: u64, b: u64, low: Distance, width: Width) {
  require low + width <= 64, not carries(a, b, low)
  require bits_at(a, low, width) + bits_at(b, low, width) < 1 << width
  claim bits_at(a +% b, low, width) == bits_at(a, low, width) + bits_at(b, low, width) by bits
  claim not carries(a, b, low + width) by bits
}

proof fn no_carry_at_edge(lanes: Lanes, a: u64, b: u64, k: Int) {
  require lanes.lie_apart(), lanes.hold_all_of(b), lanes.have_room(a, b), 0 <= k <= 64
  require every s in 0..64 {
    if has_bit(lanes.starts, s) { not (s < k < s + lanes.width) }
  }

  decreases k
  claim not carries(a, b, k)

  if k == 0 {} else if k >= lanes.width and has_bit(lanes.starts, k - lanes.width) {
    no_carry_at_edge(lanes, a, b, k - lanes.width)
    part_adds(a, b, k - lanes.width, lanes.width)
  } else {
    prove lanes.miss(k - 1)
    no_carry_at_edge(lanes, a, b, k - 1)
  }
}

pub proof fn add(lanes: Lanes, a: u64, b: u64) {
  require lanes.lie_apart(), lanes.hold_all_of(b), lanes.have_room(a, b)
  claim a + b <= u64.max_value() by { no_carry_at_edge(lanes, a, b, 64) }

  claim every k in 0..64 {
    if lanes.miss(k) { has_bit(a +% b, k) == has_bit(a, k) }
  } by {
    no_carry_at_edge(lanes, a, b, k)
  }

  claim every s in 0..64 {
    if has_bit(lanes.starts, s) {
      bits_at(a +% b, s, lanes.width) == bits_at(a, s, lanes.width) + bits_at(b, s, lanes.width)
    }
  } by {
    no_carry_at_edge(lanes, a, b, s)
    part_adds(a, b, s, lanes.width)
  }
}

// Subtracting from a word is adding to its complement.
pub proof fn subtract(lanes: Lanes, a: u64, b: u64) {
  spec width = lanes.width

  require lanes.lie_apart(), lanes.hold_all_of(b)
  require every s in 0..64 {
    if has_bit(lanes.starts, s) { bits_at(b, s, width) <= bits_at(a, s, width) }
  }

  claim lanes.agree_outside(a -% b, a)
  claim every s in 0..64 {
    if has_bit(lanes.starts, s) {
      bits_at(a -% b, s, width) == bits_at(a, s, width) - bits_at(b, s, width)
    }
  }

  prove a -% b == ~(~a +% b) by bits
  prove every s in 0..64 {
    if has_bit(lanes.starts, s) {
      bits_at(~a, s, width) + bits_at(a, s, width) + 1 == 1 << width
        and bits_at(a -% b, s, width) + bits_at(~a +% b, s, width) + 1 == 1 << width
    }
  } by {
    words.part_flips(a, s, width)
  }

  add(lanes, ~a, b)
}

proof fn starts_hold_one(lanes: Lanes, s: Distance) {
  require lanes.lie_apart(), has_bit(lanes.starts, s)
  claim bits_at(lanes.starts, s, lanes.width) == 1

  words.same_bits(bits_at(lanes.starts, s, lanes.width), 1)
}

// Multiplying the starts by a value copies it to every lane.
pub proof fn multiply(lanes: Lanes, value: u64) {
  require lanes.lie_apart(), value < 1 << lanes.width
  decreases value
  claim lanes.starts * value <= u64.max_value()
    and lanes.each_hold(u64(lanes.starts * value), value)

  if value == 0 {} else {
    multiply(lanes, value - 1)
    prove every s in 0..64 {
      if has_bit(lanes.starts, s) { bits_at(lanes.starts, s, lanes.width) == 1 }
    } by {
      starts_hold_one(lanes, s)
    }

    fewer = u64(lanes.starts * (value - 1))
    add(lanes, fewer, lanes.starts)
  }
}
