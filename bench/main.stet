// Prints how the package compares with unpacking each channel separately, on a picture that fits
// in the processor's cache and on two that don't.

import ./pairs
import ./race

fn main() {
  for (width, height, rounds) in [(256, 256, 400), (1920, 1080, 30), (7680, 4320, 3)] {
    Console.print(
      "{"{width} x {height}, ns a pixel".pad_end(26)}  repack    by channel  with vectors"
    )
    for pair in pairs.in_color() + pairs.with_gray() {
      times = race.race(pair, width, height, rounds)
      plain = against(times.by_channel, times.planned)
      vector = against(times.by_channel_with_vectors, times.planned)
      Console.print("  {pair.name.pad_end(28)}{times.planned.to_fixed(2)}{plain}{vector}")
    }
  }
}

fn against(rival: F64, ours: F64) -> Text {
  "{rival.to_fixed(2)} {(rival / ours).to_fixed(1).pad_start(4)}x".pad_start(14)
}
