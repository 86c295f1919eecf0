// Checks that a parallel call really hands rows to other threads, which no pixel shows. Threads
// stay once they've started, so each run checks just the case that its argument names.

import io
import repack { Plan, Rows }

import /testing/samples

// In place, rows are shared as bands if their stride stays the same, and otherwise in waves.
type Case = apart | flipped | same_stride | shrinking | growing

fn convert(case: Case, width: Size, height: Size) {
  plan = match case {
    :apart | :flipped | :growing => Plan.new(samples.rgb565(), samples.argb8888())
    :same_stride => Plan.new(samples.abgr8888(), samples.argb8888())
    :shrinking => Plan.new(samples.argb8888(), samples.rgb565())
  }

  source = List.filled(4 * width * height, u8(1))
  var bytes = copy source
  if case is :apart | :flipped {
    rows = Rows { width, height, flip: case == :flipped }
    plan.convert_rows_in_parallel(source, edit bytes, rows)
  } else {
    plan.convert_in_place_in_parallel(edit bytes, Rows { width, height })
  }
}

fn thread_count() -> Int { io.list_names("/proc/self/task").size }

fn main() {
  [name] = Env.args() else panic("the one argument is a case")
  case = Case.all.first_where(case => name == case.name) else panic("there's no such case")

  convert(case, 32, 32)
  convert(case, 100_000, 1)
  if thread_count() > 1 { panic("a small picture or a single row started threads") }

  convert(case, 128, 128)
  if thread_count() == 1 { panic("a large picture stayed on one thread") }
}
