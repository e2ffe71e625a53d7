import ./shapes { box, corners, origin }

// Returns each vertex's corner and edge.
fn numbers(points: [Point]) -> List<(Int, Int)> {
  vertices(points, Grid(origin, points)).map(vertex => (Int(vertex.corner), Int(vertex.edge)))
}

expect numbers(box(0, 0, 2, 1)) == [(0, 0), (1, 1), (2, 2), (3, 3)]

test "a clockwise polygon is reversed, and keeps its numbers" {
  expect numbers(corners([(0, 0), (0, 1), (1, 0)])) == [(2, 1), (1, 0), (0, 2)]
}

test "a repeated point is one corner" {
  expect numbers(corners([(0, 0), (1, 0), (1, 0), (0, 1), (0, 0)])) == [(0, 0), (1, 2), (3, 3)]
}

test "a polygon may be concave, and have corners in a straight line" {
  expect numbers(corners([(0, 0), (2, 0), (4, 0), (4, 4), (2, 1), (0, 4)])).size == 6
}

test "a polygon with no area is refused" {
  expect numbers([]) fails :too_few_corners
  expect numbers(box(1, 1, 1, 1)) fails :too_few_corners
  expect numbers(box(0, 1, 5, 1)) fails :too_few_corners
  expect numbers(corners([(0, 0), (0.1, 0.3), (0.3, 0.9)])) fails :edges_meet(0, 2)
}

test "a polygon that crosses or touches itself is refused" {
  expect numbers(corners([(0, 0), (2, 2), (2, 0), (0, 2)])) fails :edges_meet(0, 2)
  expect numbers(corners([(0, 0), (4, 0), (4, 4), (2, 0), (0, 4)])) fails :edges_meet(0, 3)
}
