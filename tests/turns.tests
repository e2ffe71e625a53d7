// First stops, and turns from a start that's free.

import math { pi, tau }
import ../geometry/shapes { box, lever }
import ./helpers { corridor, degrees, full, outcome, pawl, swing_of }

test "the first stop is found either way" {
  found = swing_of(lever, corridor)
  expect found.first_stop(:counterclockwise).map(stop => degrees(stop.angle)) == 30.0
  expect found.first_stop(:clockwise).map(stop => degrees(stop.angle)) == -30.0
  expect found.first_stop(:clockwise, start: pi).map(stop => degrees(stop.angle)) == 150.0
}

test "a shape that only grazes spins forever" {
  found = swing_of(lever, [box(-9, 4, 9, 9)])
  expect found.first_stop(each(:clockwise, :counterclockwise)) is none
  expect found.turn(100.0, start: 1.0) == full(101.0)
}

test "a turn that ends just in contact is made in full" {
  found = swing_of(lever, corridor)
  limit = found.turn(1.0).angle
  expect outcome(found.turn(limit)) == "30"
  expect outcome(found.turn(limit.nextafter(1.0))) == "30 on a"
}

test "a shape that starts in contact turns away, but not further in" {
  found = swing_of(lever, [box(1, -9, 9, 0)])
  expect outcome(found.turn(pi / 2.0)) == "90"
  expect outcome(found.turn(0.0)) == "0"
  expect outcome(found.turn(-1e-300)) == "0 on a on a"  // It lies flat.
}

test "a turn can start where the last one was stopped" {
  found = swing_of(lever, corridor)
  limit = found.turn(2.0).angle
  expect outcome(found.turn(0.1, start: limit)) == "30 on a"
  expect outcome(found.turn(-pi / 4.0, start: limit)) == "-15"
  expect outcome(found.turn(-pi, start: limit)) == "-30 on b"
}

test "a hair stops a needle, however large the turn" {
  // The two overlap for about 1e-300 radians, which is far less than a float near 90 degrees shows.
  found = swing_of(box(1, 0, 4, 1e-300), [box(-1e-300, 2, 0, 3), box(0, -3, 1e-300, -2)])
  amount = each(2.0, tau, 1e6 * tau, F64.max_value())
  ahead = found.turn(amount)
  expect outcome(ahead) == "90 on a"
  expect outcome(found.turn(amount, start: ahead.angle)) == "90 on a"
  expect outcome(found.turn(-amount)) == "-90 on b"

  // A needle that reaches the hair from the far side stays on that side.
  behind = found.turn(-amount, start: pi)
  expect outcome(found.turn(-amount, start: behind.angle)) == "90 on a"
  expect outcome(found.turn(amount + 2.0, start: behind.angle)) == "270 on b"
}

test "one hair leaves the needle a full turn, and no more" {
  found = swing_of(box(1, 0, 4, 1e-300), [box(2, -1e-300, 3, 0)])
  around = found.turn(7.0)
  expect outcome(around) == "360 on a"
  expect outcome(found.turn(1.0, start: around.angle)) == "360 on a"
  expect outcome(found.turn(-7.0, start: around.angle)) == "0 on a on a"  // It lies flat.
}

test "a full turn is stopped by an overlap that's too thin for floats to show" {
  found = swing_of(lever, [pawl])
  (behind, ahead) = (found.turn(-7.0), found.turn(7.0))
  expect found.turn(tau, start: behind.angle) == ahead
  expect found.turn(-tau, start: ahead.angle) == behind
}
