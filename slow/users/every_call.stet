// Makes every call that the package has, with claims of its own that rest on the package's. So its
// project has to prove, as an importer, all that any one of those calls needs.

must only panic explicitly

import repack { Layout, LayoutError, Plan, Rows, RowsError }

fn plan_to_gray(red: u64, green: u64, blue: u64, gray: u64) -> Plan fails LayoutError {
  claim if succeeds {
    result.from.mask(:red) == red and result.to.is_gray() == (gray != 0)
  }

  claim never panics
  claim terminates

  Plan.new(Layout.new(red, green, blue), Layout.new_gray(gray))
}

type Call = apart | in_place | apart_in_parallel | in_place_in_parallel

fn Call.make(self, plan: Plan, source: [u8], edit bytes: [u8], rows: Rows) fails RowsError {
  claim if fails or rows.height == 0 { bytes == old bytes }
  claim never panics
  claim terminates

  match self {
    :apart => plan.convert_rows(source, edit bytes, rows)
    :in_place => plan.convert_in_place(edit bytes, rows)
    :apart_in_parallel => plan.convert_rows_in_parallel(source, edit bytes, rows)
    :in_place_in_parallel => plan.convert_in_place_in_parallel(edit bytes, rows)
  }
}

fn main() {
  plan = plan_to_gray(0xf800, 0x07e0, 0x001f, 0xff) catch problem {
    return Console.print("{problem}")
  }

  Console.print("{plan.shift_groups()} {plan.pixels_per_word()} {plan.convert_pixel(0xffff)}")
  for call in Call.all {
    for width in [1, 2] {
      var bytes = [u8(0xff); 2]
      call.make(plan, [0xff, 0xff], edit bytes, Rows { width, height: 1 }) catch problem {
        Console.print("{problem}")
      }
    }
  }
}
