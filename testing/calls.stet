// The four calls that convert rows, as one value, so that a test or a theorem can cover them all.

import ../repack { Plan, Rows, RowsError }

pub type Call = apart | apart_in_parallel | in_place | in_place_in_parallel

// A call in place takes its source from the target.
pub spec fn Call.input(self, source: [u8], target: [u8]) -> [u8] {
  if self is :apart | :apart_in_parallel { source } else { target }
}

// Makes one of the four calls, and returns why it was refused, if it was.
pub fn Call.run(self, plan: Plan, source: [u8], edit target: [u8], rows: Rows) -> RowsError? {
  claim if result is none {
    plan.has_converted(rows, @input(source, old target), old target, target)
  }

  match self {
    :apart => plan.convert_rows(source, edit target, rows) catch reason { return reason }
    :apart_in_parallel => plan.convert_rows_in_parallel(source, edit target, rows) catch reason {
      return reason
    }
    :in_place => plan.convert_in_place(edit target, rows) catch reason { return reason }
    :in_place_in_parallel => plan.convert_in_place_in_parallel(edit target, rows) catch reason {
      return reason
    }
  }

  none
}
