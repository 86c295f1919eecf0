// Checks that the package clearly outruns unpacking each channel separately, and agrees with it.

import ./race

// It's usually more than 7 times as fast. This leaves room for a busy machine.
const least_speedup = 3.0

fn main() -> u8 {
  var status = u8(0)
  for pair in race.pairs() {
    times = race.race(pair, 256, 256, 100)
    speedup = times.by_channel / times.planned
    Console.print("{pair.name}: {speedup.to_fixed(1)} times as fast")
    if speedup < least_speedup { status = 1 }
  }

  texture = race.race(race.pairs()[2], 4, 4, 100)
  texture_speedup = texture.by_channel / texture.in_place
  Console.print("A 4 x 4 texture of RGB565, in place: {texture_speedup.to_fixed(1)} times as fast")
  if texture_speedup < 1.0 { status = 1 }

  status
}
