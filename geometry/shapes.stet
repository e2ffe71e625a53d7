// Polygons for the tests and for bench/. The package itself never imports this, but it can't be a
// .tests file, since the benchmarks are programs.

import math { tau }
import ../exact/grid { Point }

pub const origin = Point { x: 0.0, y: 0.0 }

pub fn corners(pairs: [(F64, F64)]) -> List<Point> { pairs.map(((x, y)) => Point { x, y }) }

// Corner 0 is at the bottom left. Edges 0 to 3 are the bottom, the right, the top and the left.
pub fn box(left: F64, bottom: F64, right: F64, top: F64) -> List<Point> {
  corners([(left, bottom), (right, bottom), (right, top), (left, top)])
}

// Its tip is corner 1, at (4, 0). Edge 0 runs there from the pivot.
pub const lever = corners([(0, 0), (4, 0), (0, 1)])

// It's hinged at the origin, and measured in meters.
pub const door = box(0, 0, 0.8, 0.04)

pub fn polar(radius: F64, angle: F64) -> Point { Point(radius * angle.cos(), radius * angle.sin()) }

// The corners are evenly spaced about the origin, from the angle `phase`. The first is on the outer
// radius, and every second one is on the inner.
pub fn gear(inner: F64, outer: F64, count: Size, phase: F64 = 0.0) -> List<Point> {
  List.filled_by(count, i => {
    polar(if i % 2 == 0 { outer } else { inner }, tau * F64(i) / F64(count) + phase)
  })
}

pub fn circle(radius: F64, count: Size, phase: F64 = 0.0) -> List<Point> {
  gear(radius, radius, count, phase)
}

// A shaft's housing: the upper half of a ring, and then the lower. `count` is how many corners the
// bore has to a full turn, and has to be even.
pub fn half_rings(bore: F64, count: Size, rim: F64 = 12.0) -> List<List<Point>> {
  (inside, outside, half) = (circle(bore, count), circle(rim, count), count / 2)
  [
    inside[..half + 1] + outside[..half + 1].reversed(),
    inside[half..] + [inside[0], outside[0]] + outside[half..].reversed(),
  ]
}

// Turns a polygon about the origin by sine and cosine, so its corners are rounded.
pub fn turned(polygon: [Point], angle: F64) -> List<Point> {
  (cos, sin) = (angle.cos(), angle.sin())
  polygon.map(point => Point(cos * point.x - sin * point.y, sin * point.x + cos * point.y))
}

pub fn moved(polygon: [Point], x: F64, y: F64) -> List<Point> {
  polygon.map(point => Point(point.x + x, point.y + y))
}

pub fn rounded(polygon: [Point], places: Int) -> List<Point> {
  polygon.map(point => Point(point.x.round_to(places), point.y.round_to(places)))
}
