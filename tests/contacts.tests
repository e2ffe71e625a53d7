import swing { Obstacle, Point, Range, Stop, Swing }
import ../geometry/shapes { box, corners, origin }
import ./helpers { labeled, pointer, swing_of }

fn first_range(found: Swing) -> Range {
  :ranges(ranges) = found.free else panic("something stops the shape")
  ranges[0]
}

fn names(stop: Stop) -> List<Text> { stop.contacts.map(contact => "{contact}") }

test "the shape's corner meets a wall's edge" {
  range = first_range(swing_of(pointer, [box(20, 0, 21, 1), box(-9, -9, 9, -2)]))
  expect names(range.low) == ["corner 0 of the shape on edge 2 of b"]
  expect range.low.contacts[0].point == Point(F64(12).sqrt(), -2)
  expect range.high.contacts[0].point == Point(-F64(12).sqrt(), -2)
}

test "a post that no corner of the shape would hit still stops it" {
  range = first_range(Swing(box(10, 20, 19, 21), Point(10, 20), labeled([box(12, 23, 12.1, 23.1)])))
  expect names(range.high) == ["corner 1 of a on edge 2 of the shape"]
  expect names(range.low) == ["corner 3 of a on edge 0 of the shape"]
  expect range.high.contacts[0].point == Point(12.1, 23)
}

test "numbers follow the caller's order, with clockwise polygons and repeated points" {
  shape = corners([(0, 0), (0, 1), (4, 0), (4, 0), (0, 0)])
  wall = corners([(-9, 2), (-9, 9), (9, 9), (9, 2), (9, 2)])
  expect names(first_range(swing_of(shape, [wall])).high)
    == ["corner 2 of the shape on edge 4 of a"]
}

test "both ends of a lever tie, unless one wall is the least bit nearer" {
  // Both tips reach their walls at the angle whose sine is 1/3.
  lever = corners([(3, 0), (0, 0.5), (-6, 0), (0, -0.5)])
  tied = first_range(swing_of(lever, [box(-9, 1, 9, 9), box(-9, -9, 9, -2)]))
  expect names(tied.high)
    == ["corner 0 of the shape on edge 0 of a", "corner 2 of the shape on edge 2 of b"]

  tilted = corners([(-1e30, -3), (0, -1e30), (1e30, -1)])
  untied = first_range(swing_of(lever, [box(-9, 1, 9, 9), tilted]))
  expect names(untied.high) == ["corner 0 of the shape on edge 0 of a"]
}

test "an edge that lands flat is stopped at both ends" {
  expect names(first_range(swing_of(pointer, [box(-9, -9, 0, -2)])).low)
    == ["corner 0 of the shape on edge 1 of a", "corner 2 of a on edge 2 of the shape"]
}

test "where two corners meet, each is on both of the other's edges" {
  expect names(first_range(swing_of(pointer, [corners([(4, 0), (3, -2), (5, -2)])])).low) == [
    "corner 0 of the shape on edge 0 of a",
    "corner 0 of the shape on edge 2 of a",
    "corner 0 of a on edge 0 of the shape",
    "corner 0 of a on edge 2 of the shape",
  ]
}

test "a graze at the angle of a stop isn't listed, and nor is the hinge" {
  range = first_range(swing_of(pointer, [box(4, -9, 9, 9), box(-9, -9, 9, 0)]))
  expect range.low.angle == 0.0
  expect names(range.low) == ["corner 0 of the shape on edge 2 of b"]
}

test "obstacles that share a label are told apart by their places" {
  wall = Obstacle { label: "wall", corners: box(-9, 2, 9, 9) }
  stop = first_range(Swing(pointer, origin, [wall, wall])).high
  expect stop.contacts.map(contact => contact.obstacle) == [0, 1]
}
