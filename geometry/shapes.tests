// Polygons for tests.

import ../exact/grid { Point }

pub fn corners(pairs: [(F64, F64)]) -> List<Point> { pairs.map(((x, y)) => Point { x, y }) }

// Corner 0 is at the bottom left. Edges 0 to 3 are the bottom, the right, the top and the left.
pub fn box(left: F64, bottom: F64, right: F64, top: F64) -> List<Point> {
  corners([(left, bottom), (right, bottom), (right, top), (left, top)])
}

pub const origin = Point { x: 0.0, y: 0.0 }
