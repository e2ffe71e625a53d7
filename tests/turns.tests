import math { pi, tau }
import swing { Point, Turn }
import ../geometry/shapes { box, corners, lever, polar }
import ./helpers { degrees, full, named, stopped, swing_of }

const corridor = [box(-9, 2, 9, 9), box(-9, -9, 9, -2)]

fn outcome(turn: Turn) -> Text {
  "{degrees(turn.angle)}" + turn.stopped_by.map(contact => " on {contact.label}").join("")
}

test "the first stop is found either way" {
  found = swing_of(lever, corridor)
  expect found.first_stop(:counterclockwise).map(stop => degrees(stop.angle)) == 30.0
  expect found.first_stop(:clockwise).map(stop => degrees(stop.angle)) == -30.0
  expect found.first_stop(:clockwise, start: pi).map(stop => degrees(stop.angle)) == 150.0
}

test "a shape that only grazes spins forever" {
  found = swing_of(lever, [box(-9, 4, 9, 9)])
  expect found.first_stop(each(:clockwise, :counterclockwise)) is none
  expect found.turn(100.0, start: 1.0) == full(101.0)
}

test "a turn that ends just in contact is made in full" {
  found = swing_of(lever, corridor)
  limit = found.turn(1.0).angle
  expect outcome(found.turn(limit)) == "30"
  expect outcome(found.turn(limit.nextafter(1.0))) == "30 on a"
}

test "a shape that starts in contact turns away, but not further in" {
  found = swing_of(lever, [box(1, -9, 9, 0)])
  expect outcome(found.turn(pi / 2.0)) == "90"
  expect outcome(found.turn(0.0)) == "0"
  expect outcome(found.turn(-1e-300)) == "0 on a on a"  // It lies flat.
}

test "a turn can start where the last one was stopped" {
  found = swing_of(lever, corridor)
  limit = found.turn(2.0).angle
  expect outcome(found.turn(0.1, start: limit)) == "30 on a"
  expect outcome(found.turn(-pi / 4.0, start: limit)) == "-15"
  expect outcome(found.turn(-pi, start: limit)) == "-30 on b"
}

test "a hair stops a needle, however large the turn" {
  // The two overlap for about 1e-300 radians, which is far less than a float near 90 degrees shows.
  found = swing_of(box(1, 0, 4, 1e-300), [box(-1e-300, 2, 0, 3), box(0, -3, 1e-300, -2)])
  amount = each(2.0, tau, 1e6 * tau, F64.max_value())
  ahead = found.turn(amount)
  expect outcome(ahead) == "90 on a"
  expect outcome(found.turn(amount, start: ahead.angle)) == "90 on a"
  expect outcome(found.turn(-amount)) == "-90 on b"

  // A needle that reaches the hair from the far side stays on that side.
  behind = found.turn(-amount, start: pi)
  expect outcome(found.turn(-amount, start: behind.angle)) == "90 on a"
  expect outcome(found.turn(amount + 2.0, start: behind.angle)) == "270 on b"
}

test "one hair leaves the needle a full turn, and no more" {
  found = swing_of(box(1, 0, 4, 1e-300), [box(2, -1e-300, 3, 0)])
  around = found.turn(7.0)
  expect outcome(around) == "360 on a"
  expect outcome(found.turn(1.0, start: around.angle)) == "360 on a"
  expect outcome(found.turn(-7.0, start: around.angle)) == "0 on a on a"  // It lies flat.
}

test "a start may be whole turns away from its range" {
  found = swing_of(lever, corridor)
  laps = each(-3.0, -1.0, 1.0, 50.0) * tau
  expect outcome(found.turn(-pi / 18.0, start: laps - pi / 18.0)) == "-20"
  expect outcome(found.turn(1.0, start: laps + pi)) == "210 on b"
}

test "a turn from an overlap is refused, if it's too deep to be rounding" {
  expect swing_of(lever, corridor).turn(0.0, start: 1.0) fails :starts_in_overlap
  found = swing_of(box(0, 0, 4, 1), [each(box(2, -1, 3, 1e-8), box(2, 0.99999999, 3, 2))])
  expect found.overlapping == [named(0, "a")]
  expect found.turn(each(-1.0, 1.0)) fails :starts_in_overlap
  expect found.first_stop(:clockwise) fails :starts_in_overlap
}

test "the slightest overlap is named, but the shape can turn out of it" {
  (obstacle, away) = each((box(2, -1, 3, 1e-300), 1.0), (box(2, 0.9999999999999999, 3, 2), -1.0))
  found = swing_of(box(0, 0, 4, 1), [obstacle])
  expect found.overlapping == [named(0, "a")]
  expect outcome(found.turn(away)) == if away > 0.0 { "57.3" } else { "-57.3" }
  expect found.turn(-away).stopped_by[0].label == "a"
  expect found.turn(-away).angle == found.turn(0.0).angle
}

test "an angle that isn't finite is refused" {
  found = swing_of(lever, corridor[..each(0, 2)])
  bad = each(F64.nan(), F64.infinity(), -F64.infinity())
  expect found.turn(bad) fails :angle_not_finite
  expect found.turn(1.0, start: bad) fails :angle_not_finite
  expect found.first_stop(:clockwise, start: bad) fails :angle_not_finite
}

test "a start that's one float outside its range counts as the stop" {
  resting = swing_of(box(0, 0, 4, 1), [box(-9, -9, 9, 0)])
  expect resting.turn(1.0, start: each(-5e-324, -1e-17)) == full(1.0)

  found = swing_of(lever, [box(-9, -9, 9, each(-0.1, -1.0, -2.0, -3.0))])
  stop = found.turn(-2.0).angle
  expect found.turn(1.0, start: stop.nextafter(-9.0)) == full(stop + 1.0)
}

test "a start that's just behind a hair doesn't jump over it" {
  found = swing_of(box(1, 0, 4, 1e-300), [box(2, -1e-300, 3, 0)])
  expect outcome(found.turn(1.0, start: -1e-17)) == "360 on a"
  expect outcome(found.turn(-1.0, start: -1e-17)) == "302.7"
}

// This pawl was computed to meet the lever's tip at 5 degrees, and rounding has left it in the
// tip's way by about 1e-16.
const pawl = corners([(3.984778792366982, 0.34862297099063266), (6, 0), (6, 1)])

test "a full turn is stopped by an overlap that's too thin for floats to show" {
  found = swing_of(lever, [pawl])
  (behind, ahead) = (found.turn(-7.0), found.turn(7.0))
  expect found.turn(tau, start: behind.angle) == ahead
  expect found.turn(-tau, start: ahead.angle) == behind
}

test "a stop's angle, moved by a whole turn, isn't on the far side of what stopped it" {
  found = swing_of(lever, [pawl])
  behind = found.turn(-7.0)
  expect found.turn(-1.0, start: behind.angle + tau) == behind
}

// Callers often keep an angle from 0 to tau, or from -pi to pi.
fn wrapped(angle: F64, least: F64) -> F64 {
  if angle < least { angle + tau } else if angle >= least + tau { angle - tau } else { angle }
}

// Rounding decides whether the lever's tip misses this pawl, or overlaps it by about a float.
fn pawl_at(angle: F64) -> List<Point> {
  [polar(4, angle), polar(6, angle - 0.1), polar(6, angle + 0.1)]
}

test "a caller who wraps angles never gets past a stop" {
  (least, pawl_count) = (each(0.0, -pi), each(1, 2))
  var stops = 0
  for degree in 0..360 {
    pawls = List.filled_by(pawl_count, i => pawl_at(F64(degree + 100 * i).to_radians()))
    found = swing_of(lever, pawls)
    :ranges(ranges) = found.free else continue
    for range in ranges {
      for (stop, push) in [(range.low, -1.0), (range.high, 1.0)] {
        expect found.turn(push, start: wrapped(stop.angle, least)) == stopped(stop)
        stops += 1
      }
    }
  }

  expect stops >= 300
}

test "a start that's just past a hair doesn't jump back over it" {
  found = swing_of(box(1, -1e-300, 4, 0), [box(2, 0, 3, 1e-300)])
  expect outcome(found.turn(-1.0, start: 1e-17)) == "-360 on a"
  expect outcome(found.turn(1.0, start: 1e-17)) == "-302.7"
}
