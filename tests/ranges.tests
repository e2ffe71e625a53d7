// The ranges of free angles, and the obstacles that a shape overlaps as it's given.

import math { pi, tau }
import swing { Obstacle, Point, Swing }
import ../geometry/shapes { box, corners, lever, origin }
import ./helpers { free_degrees, labeled, named, ranges_of, swing_of }

fn free_of(shape: [Point], obstacles: [List<Point>]) -> Text {
  free_degrees(swing_of(shape, obstacles))
}

test "with nothing in reach, every angle is free" {
  expect free_of(lever, []) == "everywhere"
  expect free_of(lever, [box(5, 5, 6, 6)]) == "everywhere"
}

test "the range around angle 0 is in one piece, and may pass half a turn" {
  expect free_of(lever, [box(-9, 2, 9, 9)]) == "-210 to 30"
  expect free_of(lever, [box(-9, -9, 9, -2)]) == "-30 to 210"
}

test "a range that the shape can't turn to is listed too" {
  expect free_of(lever, [box(-9, 2, 9, 9), box(-9, -9, 9, -2)]) == "-30 to 30, 150 to 210"
}

test "a graze doesn't end a range, but the least overlap does" {
  expect free_of(lever, [box(-9, 4, 9, 9)]) == "everywhere"
  expect free_of(lever, [box(2.4, 3.2, 9, 9)]) == "everywhere"
  expect free_of(lever, [box(-9, 3.9999999999999996, 9, 9)]) == "-270 to 90"
}

test "a graze on paper is a graze, though 0.4 - 0.1 and 0.3 are different floats" {
  hand = corners([(0.4, 0), (0.1, 0.1), (0.1, 0)])
  expect Swing(hand, Point(0.1, 0), labeled([box(-1, 0.3, 1, 1)])).free is :everywhere
}

test "a door may be hinged on a wall, or on its corner" {
  expect free_of(box(0, 0, 4, 1), [box(-9, -9, 9, 0)]) == "0 to 90"
  expect free_of(box(0, 0, 4, 1), [box(0, -9, 9, 0)]) == "0 to 180"
}

test "a square between two walls fits at just four angles" {
  walls = [box(-9, 1, 9, 9), box(-9, -9, 9, -1)]
  expect free_of(box(-1, -1, 1, 1), walls) == "0 to 0, 90 to 90, 180 to 180, 270 to 270"
}

test "a plank that's pivoted on the floor can't tip" {
  expect free_of(box(-2, 0, 2, 1), [box(-9, -9, 9, 0)]) == "0 to 0"
}

test "a fork swings as far as the pin between its prongs" {
  fork = corners([(0, -4), (9, -4), (9, -3), (1, -3), (1, 3), (9, 3), (9, 4), (0, 4)])
  pin = corners([(6, 0), (5, 0.1), (5, -0.1)])
  expect free_of(fork, [pin]) == "-30 to 30, 54.26 to 305.74"
}

test "a shape isn't free while it's wholly inside an obstacle, or around one" {
  chip = corners([(4, 0), (5, 0), (4, 1)])
  expect free_of(chip, [box(-9, -9, 9, 0)]) == "0 to 165.96"
  expect free_of(box(-9, -9, 9, 0), [chip]) == "-165.96 to 0"
}

test "a shape that starts in overlap is told with what, and where it would be free" {
  found = swing_of(lever, [box(3, -9, 9, 9), box(20, 0, 21, 1), box(2, -9, 9, 9)])
  expect found.overlapping == [named(0, "a"), named(2, "c")]
  expect free_degrees(found) == "60 to 300"
  expect swing_of(lever, [lever]).overlapping == [named(0, "a")]
  expect free_of(lever, [box(-9, -9, 9, 9)]) == ""
}

test "the answer is the same at any scale" {
  unit = each(1e-310, 1e-9, 1e9, 1e307)
  shape = lever.map(point => Point(point.x * unit, point.y * unit))
  expect free_of(shape, [box(-9.0 * unit, 2.0 * unit, 9.0 * unit, 9.0 * unit)]) == "-210 to 30"
}

test "an overlap says which of two obstacles with one label is meant" {
  walls = [box(-9, 2, 9, 3), box(2, -1, 3, 1)].map(at => Obstacle { label: "wall", corners: at })
  expect Swing(lever, origin, walls).overlapping == [named(1, "wall")]
}

test "ranges that no float could tell apart are listed one float after another" {
  // The needle fits between the three hairs, all within 1e-298 of a quarter turn.
  hairs = [box(0, 2, 1e-300, 3), box(1e-299, 2, 2e-299, 3), box(8e-299, 2, 9e-299, 3)]
  ranges = ranges_of(swing_of(box(1, 0, 4, 1e-301), hairs))
  expect ranges.map(range => range.high.contacts[0].label) == ["c", "b", "a"]
  expect ranges.map(range => range.low.contacts[0].label) == ["a", "c", "b"]
  expect ranges[0].high.angle == pi / 2.0
  for i in 1..3 {
    expect ranges[i].low.angle == ranges[i - 1].high.angle.nextafter(9.0)
    expect ranges[i].high.angle == ranges[i].low.angle
  }
}

test "ranges that crowd the end of the turn stop short of it" {
  hairs = [box(2, -2e-300, 3, -1e-300), box(2, -2e-299, 3, -1e-299), box(2, -9e-299, 3, -8e-299)]
  ranges = ranges_of(swing_of(box(1, 0, 4, 1e-302), hairs))
  expect ranges.map(range => range.high.contacts[0].label) == ["c", "b", "a"]
  expect ranges.map(range => Int(tau.bits() - range.high.angle.bits())) == [3, 2, 1]
  expect ranges[0].has(0.0)
}
