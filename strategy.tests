// Every way gives the same pixels, so only these tests and the benchmarks see which is chosen.

import ./layout { Layout }
import ./picture { Rows }
import ./planner
import ./testing/samples

// The way that's chosen, and whether the rows are then swapped.
fn choice(from: Layout, to: Layout, rows: Rows, is_in_place: Bool) -> (Via, Bool) {
  kernel = Kernel.new(planner.program_for(from, to))
  picture = Picture.new(kernel.program, rows, 1 << 40, 1 << 40)
  chosen = if is_in_place {
    Strategy.in_place(kernel.program, picture)
  } else {
    Strategy.apart(kernel, picture)
  }

  (chosen.via, chosen.swaps_rows)
}

// From RGB565 to ARGB8888, a block is 16 pixels, and the scratch buffer holds 1024.
fn apart(width: Size, height: Size, padding: Size, flip: Bool) -> (Via, Bool) {
  rows = Rows { width, height, source_stride: 2 * width + padding, flip }
  choice(samples.rgb565(), samples.argb8888(), rows, false)
}

test apart {
  16, 200, 2, false => (:straight, false)
  16, 200, 2, true  => (:straight, false)
  8, 128, 2, false  => (:scratch, false)
  8, 128, 2, true   => (:scratch, false)
  8, 129, 2, false  => (:tiles, false)
  8, 129, 2, true   => (:tiles, true)
  8, 2, 0, false    => (:straight, false)
  8, 2, 0, true     => (:straight, true)
  5, 3, 0, true     => (:scratch, true)
}

fn in_place(width: Size, height: Size, padding: Size, flip: Bool) -> (Via, Bool) {
  rows = Rows { width, height, source_stride: 2 * width + padding, flip }
  choice(samples.rgb565(), samples.argb8888(), rows, true)
}

test in_place {
  32, 32, 2, false    => (:scratch, false)
  32, 32, 0, false    => (:straight, false)
  32, 32, 0, true     => (:scratch, false)
  512, 3, 2, false    => (:tiles, false)
  513, 3, 2, false    => (:straight, false)
  513, 3, 2, true     => (:straight, true)
  513, 3, 2000, false => (:tiles, false)
}

// A standard block of these is 16 pixels.
fn wide_apart(width: Size) -> Via {
  rows = Rows { width, height: 2, target_stride: 8 * width + 1 }
  choice(samples.gray(16), Layout.new(0xfff, 0x7ff << 16, 0x3ff << 32), rows, false).0
}

test wide_apart {
  28 => :scratch
  29 => :straight
  81 => :scratch
  97 => :straight
}
