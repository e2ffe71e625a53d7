// Large scenes with few touches. Work that grows with the square of a scene's size would take these
// far past a test's limit.

import swing { Obstacle, Point, Swing }
import ../geometry/shapes { box, circle, gear, moved, origin, rounded }

const size = 40_000

// The corners are whole numbers, which keeps the arithmetic cheap.
fn star(inner: F64, outer: F64) -> List<Point> { rounded(gear(inner, outer, size), 0) }

fn posts(radius: F64) -> List<Obstacle> {
  rounded(circle(radius, size), 0).map(at => {
    Obstacle { label: "post", corners: moved(box(0, 0, 1, 1), at.x, at.y) }
  })
}

test "a star with many long spikes is quick to check" {
  expect Swing(star(1e6, 9e6), origin, []).free is :everywhere
}

test "obstacles that are out of reach cost little, however many corners the shape has" {
  expect Swing(star(1e7, 1e7), origin, posts(2e7)).free is :everywhere
}

// Its teeth are long and close together, and lie along the direction (x, y).
fn comb(x: F64, y: F64) -> List<Point> {
  var outline = List<(Int, Int)>()
  for row in 0..size / 2 by 2 {
    outline += [(1, row), (size, row), (size, row + 1), (1, row + 1)]
  }

  outline += [(0, size / 2), (0, 0)]
  outline.map(((along, across)) => {
    Point(x * F64(along) - y * F64(across), y * F64(along) + x * F64(across))
  })
}

test "a polygon's edges may crowd each other in any direction" {
  (x, y) = each((1.0, 0.0), (0.0, 1.0), (1.0, 1.0), (-1.0, 2.0))
  expect Swing(comb(x, y), origin, []).free is :everywhere
}

test "each of many obstacles only costs as much as the part of the shape that can meet it" {
  wheel = star(1e7, 1e7)
  far_wheel = moved(wheel, 9e7, 0)
  spiked_wheel = [Point(3e7, 0)] + wheel[1..]

  // The posts are inside the shape, nearer to the pivot than it is, or met by just two edges.
  (shape, radius, is_free) =
    each((wheel, 5e6, false), (far_wheel, 5e6, true), (spiked_wheel, 2e7, false))
  found = Swing(shape, origin, posts(radius))
  expect (found.free is :everywhere) == is_free
  expect found.overlapping.size == if is_free { 0 } else if radius < 1e7 { size } else { 1 }
}

test "gaps cost little where the shape never comes near, however narrowly" {
  // The posts are just outside the wheel, or between the pivot and the wheel.
  wheel = star(1e7, 1e7)
  (shape, radius) = each((wheel, 1e7 + 4.0), (moved(wheel, 9e7, 0), 5e6))
  obstacles = posts(radius).map(post => Obstacle { ..post, gap: 1.0 / 3.0 })
  expect Swing(shape, origin, obstacles).free is :everywhere
}

test "a gap that takes in the whole shape is quick to find too close" {
  far_wheel = moved(star(1e7, 1e7), 9e7, 0)
  found = Swing(star(1e7, 1e7), origin, [Obstacle { label: "wheel", corners: far_wheel, gap: 1e9 }])
  expect found.free == :ranges([]) and found.too_close.size == 1
}
