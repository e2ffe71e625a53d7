// Input that was computed, or saved with fewer digits. Nothing can tell its rounding from a real
// overlap, so each test has one of README.md's warnings, and shows that the advice there works.

import swing { Point, Swing }
import ../geometry/shapes { box, door, turned }
import ./helpers { full, swing_of }

fn slanted_door(obstacle: [Point], degree: Int, saved: fn(F64) -> F64) -> Swing {
  [shape, fixed] = [door, copy obstacle].map(polygon => {
    turned(polygon, F64(degree).to_radians()).map(at => Point(saved(at.x), saved(at.y)))
  }) else never

  swing_of(shape, [fixed])
}

test "a hinge that rounding has put in its wall can't turn, unless the wall is drawn back" {
  expect slanted_door(box(-1.3, -0.1, 2, 0), 30, x => x).free == :ranges([])
  for degree in 0..360 {
    expect slanted_door(box(-1.3, -0.1, 2, -1e-9), degree, x => x).turn(1.0) == full(1.0)
  }
}

test "a closed door that was saved to six places may be refused, unless its jamb is drawn back" {
  expect slanted_door(box(0.5, -0.1, 2, 0), 2, x => x.round_to(6))
    .turn(1.0) fails :starts_in_overlap
  for degree in 0..360 {
    expect slanted_door(box(0.5, -0.1, 2, -0.00001), degree, x => x.round_to(6)).turn(1.0)
      == full(1.0)
  }
}
