// Large scenes with few touches. Work that grows with the square of a scene's size would take these
// far past a test's limit.

import math { tau }
import swing { Obstacle, Point, Swing }
import ../geometry/shapes { box, origin }

const size = 40_000

// The corners are whole numbers, which keeps the arithmetic cheap.
fn around(radius: F64, step: Int) -> Point {
  angle = tau * F64(step) / F64(size)
  Point((radius * angle.cos()).round(), (radius * angle.sin()).round())
}

fn star(inner: F64, outer: F64) -> List<Point> {
  List.filled_by(size, i => around(if i % 2 == 0 { outer } else { inner }, i))
}

fn posts(radius: F64) -> List<Obstacle> {
  List.filled_by(size, i => {
    Point { x, y } = around(radius, i)
    Obstacle { label: "post", corners: box(x, y, x + 1.0, y + 1.0) }
  })
}

test "a star with many long spikes is quick to check" {
  expect Swing(star(1e6, 9e6), origin, []).free is :everywhere
}

test "obstacles that are out of reach cost little, however many corners the shape has" {
  expect Swing(star(1e7, 1e7), origin, posts(2e7)).free is :everywhere
}
