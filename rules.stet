// What a converted pixel has to be. Only claims use these, and they share nothing with the code.

import ./bits { Width }

// The value of a channel at full brightness.
pub spec fn full(width: Width) -> Int { (1 << width) - 1 }

// Whether `scaled` out of `new_full` is less than half a step from `value` out of `old_full`.
pub spec fn is_nearest(value: Int, old_full: Int, scaled: Int, new_full: Int) -> Bool {
  -old_full < 2 * (scaled * old_full - value * new_full) < old_full
}
