// Prints how the package compares with unpacking each channel separately, on a picture that fits
// in the processor's cache and on two that don't.

import ./pairs
import ./race { against }

fn main() {
  for (width, height, rounds) in [(256, 256, 400), (1920, 1080, 30), (7680, 4320, 3)] {
    Console.print(
      "{"{width} x {height}, ns a pixel".pad_end(26)}  repack    by channel  with vectors"
    )
    for pair in pairs.in_color() + pairs.with_gray() {
      times = race.race(pair, width, height, rounds)
      plain = against(times.by_channel, times.planned)
      vector = times.by_channel_with_vectors.map(time => against(time, times.planned)) else ""
      Console.print("  {pair.name.pad_end(28)}{times.planned.to_fixed(2)}{plain}{vector}")
    }
  }
}
