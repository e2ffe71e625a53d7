// Input that was computed, or saved with fewer digits. Nothing can tell its rounding from a real
// overlap, so each test has one of README.md's warnings, and shows that the advice there works.

import math { tau }
import swing { Point, Swing }
import ../geometry/shapes { box, circle, door, lever, polar, turned }
import ./helpers { full, swing_of }

fn slanted_door(obstacle: [Point], degree: Int, saved: fn(F64) -> F64) -> Swing {
  [shape, fixed] = [door, copy obstacle].map(polygon => {
    turned(polygon, F64(degree).to_radians()).map(at => Point(saved(at.x), saved(at.y)))
  }) else never

  swing_of(shape, [fixed])
}

test "a hinge that rounding has put in its wall can't turn, unless the wall is drawn back" {
  expect slanted_door(box(-1.3, -0.1, 2, 0), 30, x => x).free == :ranges([])
  for degree in 0..360 {
    expect slanted_door(box(-1.3, -0.1, 2, -1e-9), degree, x => x).turn(1.0) == full(1.0)
  }
}

test "a closed door that was saved to six places may be refused, unless its jamb is drawn back" {
  expect slanted_door(box(0.5, -0.1, 2, 0), 2, x => x.round_to(6))
    .turn(1.0) fails :starts_in_overlap
  for degree in 0..360 {
    expect slanted_door(box(0.5, -0.1, 2, -0.00001), degree, x => x.round_to(6)).turn(1.0)
      == full(1.0)
  }
}

test "a computed wheel that rests on a floor may not spin, unless the floor is drawn back" {
  expect swing_of(circle(1, 360), [box(-2, -2, 2, -1)]).turn(1.0).angle.is_near(0.0, 1e-6)
  for count in 8..=360 by 4 {
    expect swing_of(circle(1, count), [box(-2, -2, 2, -1.000000001)]).free is :everywhere
  }
}

test "a stop's angle may be refused as a start if it was kept in an F32, but not in an F64" {
  found = swing_of(lever, [box(-9, 2, 9, 5)])
  stop = found.turn(1.0).angle
  expect found.turn(-0.1, start: F64(F32(stop))) fails :starts_in_overlap
  expect found.turn(-0.1, start: stop) == full(stop - 0.1)
}

// Its last point is worked out a full turn after its first.
fn computed_ring(degree: Int) -> List<Point> {
  List.filled_by(37, i => polar(3, F64(degree).to_radians() + tau * F64(i) / 36.0))
}

test "a computed ring may be refused, unless its last point is left out or is its first" {
  expect swing_of(computed_ring(3), []) fails :shape(:edges_meet(0, 35))
  for degree in 0..360 {
    ring = computed_ring(degree)
    expect swing_of(ring[..36], []).free is :everywhere
    expect swing_of(ring[..36] + [ring[0]], []).free is :everywhere
  }
}
