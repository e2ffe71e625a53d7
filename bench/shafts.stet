// Times round shafts in their bores, and exits with 1 if any takes 10 seconds.

import swing { Obstacle, Swing }
import ../geometry/shapes { circle, half_rings, origin }

// The shaft's radius is 10, and its housing is two half rings.
fn time(corners: Size, bore: F64, gap: F64) -> Duration {
  housing = half_rings(bore, corners).map(ring => Obstacle { label: "housing", corners: ring, gap })

  start = Clock.monotonic()
  found = Swing(circle(10, corners), origin, housing)
  took = Clock.monotonic() - start
  free = if found.free is :ranges(ranges) { "in {ranges.size} ranges" } else { "everywhere" }
  Console.print("{corners} corners, bore {bore}, gap {gap}: {took.ms()} ms, free {free}")
  took
}

fn main() -> u8 {
  scenes: List<(Size, F64, F64)> = [
    (720, 10.5, 0.5),
    (720, 10.5, 0.6),
    (720, 10.5, 0.4999),
    (720, 10.5, 0.49995),
    (720, 10.0, 0.0),
    (1440, 10.0, 0.0),
    (1440, 10.00001, 0.0),
    (1440, 10.0, 0.1),
    (180, 10.0, 0.001),
    (180, 10.5001, 0.5),
  ]

  for (corners, bore, gap) in scenes {
    if time(corners, bore, gap) >= 10s { return 1 }
  }

  0
}
