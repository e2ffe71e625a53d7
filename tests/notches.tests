// Turns that settle into a notch.

import math { tau }
import swing { Obstacle, Point, Swing, Turn }
import ../geometry/shapes { box, door, lever, origin, turned }
import ./helpers { full, names, swing_of }

fn alone() -> Swing { swing_of(lever, []) }

// With no gap, it's free from -210 to 30 degrees.
fn under_shelf(gap: F64 = 0.0) -> Swing {
  Swing(lever, origin, [Obstacle { label: "shelf", corners: box(-9, 2, 9, 3), gap }])
}

fn radians(degrees: F64) -> F64 { degrees.to_radians() }

fn is_at(turn: Turn, degrees: F64) -> Bool { turn.angle.is_near(radians(degrees), 1e-14) }

test "a shape that's free everywhere settles into the nearest notch, and keeps its whole turns" {
  (notches, amount, expected) = each(
    (12, 10.0, 0.0),
    (12, 40.0, 30.0),
    (12, 50.0, 60.0),
    (12, -50.0, -60.0),
    (12, 740.0, 750.0),
    (1, 200.0, 360.0),
  )

  turn = alone().turn_to_notch(radians(amount), notches)
  expect is_at(turn, expected) and turn.stopped_by.is_empty()
}

expect alone().turn_to_notch(1.0, notches: 1_000_000).angle.is_near(1.0000003575641672, 1e-15)

test "a turn that ends halfway falls back the way it came" {
  (found, halfway) = (alone(), radians(45))
  expect is_at(found.turn_to_notch(halfway, 12), 30)
  expect is_at(found.turn_to_notch(halfway + 5e-10, 12), 30)
  expect is_at(found.turn_to_notch(halfway + 2e-9, 12), 60)
  expect is_at(found.turn_to_notch(-halfway, 12, start: radians(90)), 60)
  expect is_at(found.turn_to_notch(0.0, 12, start: halfway), 30)
}

test "a start that's a whole turn from its range settles in that range's angles" {
  turn = under_shelf().turn_to_notch(radians(-100), 12)
  expect is_at(turn, -90) and turn.stopped_by.is_empty()
  expect under_shelf().turn_to_notch(0.0, 12, start: radians(260)) == turn
}

test "a stopped turn settles, and keeps its contacts as they were at the stop" {
  found = under_shelf()
  turn = found.turn_to_notch(1000.0, 13)
  expect turn.angle.is_near(0.483321946706122, 1e-15)
  expect turn.stopped_by == found.turn(1000.0).stopped_by
  expect names(turn.stopped_by) == ["corner 1 of the shape on edge 0 of shelf"]
  Point { x, y } = turn.stopped_by[0].point
  expect x.round_to(6) == 3.464102 and y == 2.0
  expect found.turn_to_notch(0.0, 13, start: turn.angle) == full(turn.angle)
}

test "a turn that's stopped by a gap settles too" {
  (amount, expected) = each((720.0, 10.0), (-720.0, -190.0))
  turn = under_shelf(gap: 1).turn_to_notch(radians(amount), 36)
  expect is_at(turn, expected)
  expect names(turn.stopped_by) == ["corner 1 of the shape near edge 0 of shelf"]
}

test "steps never drift" {
  found = alone()
  var angle = 0.0
  for _ in 0..3600 {
    angle = found.turn_to_notch(radians(1), 360, start: angle).angle
  }

  expect angle == found.turn_to_notch(radians(3600), 360).angle and angle == 10.0 * tau
  for _ in 0..3600 {
    angle = found.turn_to_notch(radians(-1), 360, start: angle).angle
  }

  expect angle.bits() == 0
}

test "a turn with notches has the refusals of one without" {
  expect under_shelf().turn_to_notch(0.0, 13, start: radians(35)) fails :starts_in_overlap
  expect under_shelf().turn_to_notch(F64.nan(), 13) fails :angle_not_finite
  expect alone().turn_to_notch(1e308, 13, start: 1e308) fails :angle_not_finite
}

test "a shape doesn't settle into an obstacle, or into its gap" {
  // The nearest notches are at 36, -216 and 20 degrees.
  (gap, notches, amount, expected) = each(
    (0.0, 10, 720.0, 0.0),
    (0.0, 10, 29.0, 0.0),
    (0.0, 10, -720.0, -180.0),
    (1.0, 18, 720.0, 0.0),
  )
  found = under_shelf(gap)
  turn = found.turn_to_notch(radians(amount), notches)
  expect is_at(turn, expected) and turn.stopped_by == found.turn(radians(amount)).stopped_by
  expect found.turn_to_notch(0.0, notches, start: turn.angle).angle == turn.angle
}

test "a shape doesn't settle through a thin obstacle, into a notch that's free" {
  found = swing_of(box(1, 0, 4, 1e-300), [box(0.5, 3, 0.5000001, 3.0000001)])
  expect is_at(found.turn(0.0, start: radians(90)), -270)  // The long way around, it's free.
  turn = found.turn_to_notch(2.0, 4)
  expect turn.angle == 0.0 and not turn.stopped_by.is_empty()
}

test "a shape whose range has no notch stays where the turn ended" {
  // It's free from -30 to 30 degrees, and from 150 to 210.
  found = swing_of(lever, [box(-9, 2, 9, 3), box(-9, -3, 9, -2)])
  (amount, notches) = (each(-9.0, 0.0, 0.1, 9.0), each(1, 3))
  expect found.turn_to_notch(amount, notches, start: 3.0) == found.turn(amount, start: 3.0)
}

test "a shape in a tight fit stays there, whether or not that's a notch" {
  found = swing_of(box(-1, -1, 1, 1), [box(-9, 1, 9, 9), box(-9, -9, 9, -1)])
  (amount, ties) = each((1.0, 2), (-1.0, 2), (0.0, 0))
  turn = found.turn_to_notch(amount, notches: each(3, 4), start: tau / 4.0)
  expect turn.angle == tau / 4.0 and turn.stopped_by.size == ties
}

test "a handle keeps the notch at its end stop, whichever way rounding went" {
  side = each(-1.0, 1.0)
  var moved = 0
  for degree in 1..300 {
    wall = turned(box(2, 0, 3, side), radians(side * F64(degree)))
    found = swing_of(box(1, 0, 4, -0.1 * side), [wall])
    pushed = found.turn_to_notch(9.0 * side, 360)
    expect is_at(pushed, side * F64(degree))
    expect found.turn_to_notch(radians(side * (F64(degree) - 0.3)), 360).angle == pushed.angle
    expect found.turn_to_notch(0.0, 360, start: pushed.angle).angle == pushed.angle
    if pushed.angle != alone().turn_to_notch(pushed.angle, 360).angle { moved += 1 }
  }

  expect moved >= 30
}

test "the lever has a notch at both ends of its range" {
  expect is_at(under_shelf().turn_to_notch(9.0, 12), 30)
  expect is_at(under_shelf().turn_to_notch(-9.0, 12), -210)
}

test "a notch counts as a stop that's within 1e-9, and not as one that's farther" {
  near = swing_of(door, [box(0.78, -0.1, 2, 0.7e-9)])
  expect near.turn_to_notch(-9.0, 12, start: 1.0) == near.turn(-9.0, start: 1.0)
  far = swing_of(door, [box(0.78, -0.1, 2, 0.9e-9)])
  expect is_at(far.turn_to_notch(-9.0, 12, start: 1.0), 30)
}

test "a notch at a hair belongs to one side of it at most" {
  // The needle meets the hair just before 90 degrees, and is clear of it by 90 or just after.
  (left, from_above) = each((1e-12, 90.0), (-1e-12, 120.0))
  found = swing_of(box(1, 0, 4, 1e-300), [box(left, 2, 2e-12, 3), box(-1, -3, 1, -2)])
  expect is_at(found.turn_to_notch(9.0, 12), 60)
  expect is_at(found.turn_to_notch(-9.0, 12, start: 3.0), from_above)
}
