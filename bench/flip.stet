// Prints what a flip costs, beside the way to flip without one, which is a call for each row.

import ./pairs
import ./race { against }

fn main() {
  sizes = [(8, 8, 100), (16, 16, 100), (256, 256, 400), (1920, 1080, 30), (7680, 4320, 3)]
  for (width, height, rounds) in sizes {
    title = "{width} x {height}, ns a pixel".pad_end(26)
    Console.print("{title} no flip          flip  row at a time  in place          flip")
    for pair in pairs.in_color() + pairs.with_gray() {
      times = race.race_flips(pair, width, height, rounds)
      apart = "{against(times.flipped, times.plain)} {against(times.by_row, times.plain)}"
      in_place = "{times.in_place.to_fixed(2)}{against(times.flipped_in_place, times.in_place)}"
      Console.print("  {pair.name.pad_end(28)}{times.plain.to_fixed(2)}{apart}      {in_place}")
    }
  }
}
