// The corners and edges that a stop names.

import swing { Obstacle, Point, Swing }
import ../geometry/shapes { box, corners, lever, origin }
import ./helpers { labeled, names, ranges_of, swing_of }

test "the shape's corner meets a wall's edge" {
  range = ranges_of(swing_of(lever, [box(20, 0, 21, 1), box(-9, -9, 9, -2)]))[0]
  expect names(range.low.contacts) == ["corner 1 of the shape on edge 2 of b"]
  expect range.low.contacts[0].point == Point(F64(12).sqrt(), -2)
  expect range.high.contacts[0].point == Point(-F64(12).sqrt(), -2)
}

test "a post that no corner of the shape would hit still stops it" {
  range =
    ranges_of(Swing(box(10, 20, 19, 21), Point(10, 20), labeled([box(12, 23, 12.1, 23.1)])))[0]
  expect names(range.high.contacts) == ["corner 1 of a on edge 2 of the shape"]
  expect names(range.low.contacts) == ["corner 3 of a on edge 0 of the shape"]
  expect range.high.contacts[0].point == Point(12.1, 23)
}

test "numbers follow the caller's order, with clockwise polygons and repeated points" {
  shape = corners([(0, 0), (0, 1), (4, 0), (4, 0), (0, 0)])
  wall = corners([(-9, 2), (-9, 9), (9, 9), (9, 2), (9, 2)])
  expect names(ranges_of(swing_of(shape, [wall]))[0].high.contacts)
    == ["corner 2 of the shape on edge 4 of a"]
}

test "both ends of a seesaw tie, unless one wall is the least bit nearer" {
  // Both tips reach their walls at the angle whose sine is 1/3.
  seesaw = corners([(3, 0), (0, 0.5), (-6, 0), (0, -0.5)])
  tied = ranges_of(swing_of(seesaw, [box(-9, 1, 9, 9), box(-9, -9, 9, -2)]))[0]
  expect names(tied.high.contacts)
    == ["corner 0 of the shape on edge 0 of a", "corner 2 of the shape on edge 2 of b"]

  tilted = corners([(-1e30, -3), (0, -1e30), (1e30, -1)])
  untied = ranges_of(swing_of(seesaw, [box(-9, 1, 9, 9), tilted]))[0]
  expect names(untied.high.contacts) == ["corner 0 of the shape on edge 0 of a"]
}

test "an edge that lands flat is stopped at both ends" {
  expect names(ranges_of(swing_of(lever, [box(-9, -9, 0, -2)]))[0].low.contacts)
    == ["corner 1 of the shape on edge 1 of a", "corner 2 of a on edge 0 of the shape"]
}

test "where two corners meet, each is on both of the other's edges" {
  // Both are numbered 0, so they join a last edge to a first.
  (shape, wedge) = (lever[1..] + [lever[0]], corners([(4, 0), (3, -2), (5, -2)]))
  expect names(ranges_of(swing_of(shape, [wedge]))[0].low.contacts) == [
    "corner 0 of the shape on edge 0 of a",
    "corner 0 of the shape on edge 2 of a",
    "corner 0 of a on edge 0 of the shape",
    "corner 0 of a on edge 2 of the shape",
  ]
}

test "a graze at the angle of a stop isn't listed, and nor is the hinge" {
  range = ranges_of(swing_of(lever, [box(4, -9, 9, 9), box(-9, -9, 9, 0)]))[0]
  expect range.low.angle == 0.0
  expect names(range.low.contacts) == ["corner 1 of the shape on edge 2 of b"]
}

test "obstacles that share a label are told apart by their places" {
  wall = Obstacle { label: "wall", corners: box(-9, 2, 9, 9) }
  stop = ranges_of(Swing(lever, origin, [wall, wall]))[0].high
  expect stop.contacts.map(contact => contact.obstacle) == [0, 1]
}
