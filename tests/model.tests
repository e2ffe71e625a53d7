// A slow, plain model that shares no code with the package, and knows nothing of circles. It cuts
// polygons into triangles, turns them to one angle, and looks for two that no line separates.
// The polygons have small whole coordinates, and the pivot is the origin.

pub data Dot { x: Int, y: Int }
pub type Polygon = List<Dot>

// The angle 2 * atan(rise / run), whose sine and cosine are exact fractions.
pub data Angle { rise: Int, run: Int }

pub fn Angle.radians(self) -> F64 { 2.0 * F64(@rise).atan2(F64(@run)) }

// The result is within 1e-7 of the given angle.
pub fn Angle.near(radians: F64) -> Angle {
  Angle { rise: fixed_point((radians / 2.0).sin()), run: fixed_point((radians / 2.0).cos()) }
}

fn fixed_point(x: F64) -> Int { (x * 1e8).round().to_int() else panic("an angle is finite") }

// This is positive if c is to the left of the line from a to b.
fn side(a: Dot, b: Dot, c: Dot) -> i128 {
  i128(b.x - a.x) * (c.y - a.y) - i128(b.y - a.y) * (c.x - a.x)
}

fn is_on(dot: Dot, a: Dot, b: Dot) -> Bool {
  side(a, b, dot) == 0 and (dot.x - a.x) * (dot.x - b.x) + (dot.y - a.y) * (dot.y - b.y) <= 0
}

// Whether no corner lies on an edge other than its own two, and no edges cross.
pub fn is_simple(polygon: Polygon) -> Bool {
  for i, a in polygon {
    b = polygon[(i + 1) % polygon.size]
    for j, c in polygon {
      d = polygon[(j + 1) % polygon.size]
      if j != i and j != (i + 1) % polygon.size and is_on(c, a, b) { return false }
      if side(a, b, c) * side(a, b, d) < 0 and side(c, d, a) * side(c, d, b) < 0 { return false }
    }
  }

  polygon.size >= 3
}

// Whether two edges cross, or one has a corner of the other that doesn't just join them.
pub fn edges_meet(polygon: Polygon, one: Int, other: Int) -> Bool {
  (one_end, other_end) = ((one + 1) % polygon.size, (other + 1) % polygon.size)
  (a, b, c, d) = (polygon[one], polygon[one_end], polygon[other], polygon[other_end])
  (side(a, b, c) * side(a, b, d) < 0 and side(c, d, a) * side(c, d, b) < 0)
    or (one_end != other and (is_on(b, c, d) or is_on(c, a, b)))
    or (other_end != one and (is_on(a, c, d) or is_on(d, a, b)))
}

// Clips one ear after another from a counterclockwise ring of corners. `sign` gives the sign of
// `side` for three of them.
pub fn ears(take rest: List<Int>, sign: fn(Int, Int, Int) -> Int) -> List<List<Int>> {
  var found = List<List<Int>>()
  while rest.size >= 3 {
    (a, b, c) = (rest[0], rest[1], rest[2])
    is_empty = rest[3..].all(i => sign(a, b, i) < 0 or sign(b, c, i) < 0 or sign(c, a, i) < 0)
    if sign(a, b, c) > 0 and is_empty {
      found.push([a, rest.remove(1), c])
    } else {
      rest = rest[1..] + [a]
    }
  }

  found
}

// Each triangle is counterclockwise.
fn triangles(polygon: Polygon) -> List<Polygon> {
  var area: i128 = 0
  for i in 2..polygon.size { area += side(polygon[0], polygon[i - 1], polygon[i]) }
  ring = if area > 0 { polygon } else { polygon.reversed() }
  ears(List.filled_by(ring.size, i => i), (a, b, c) => Int(side(ring[a], ring[b], ring[c])).sign())
    .map(ear => ear.map(i => ring[i]))
}

fn has_separating_edge(triangle: Polygon, other: Polygon) -> Bool {
  any i in 0..3 {
    other.all(dot => side(triangle[i], triangle[(i + 1) % 3], dot) <= 0)
  }
}

fn triangles_overlap(moving: Polygon, fixed: Polygon, angle: Angle) -> Bool {
  Angle { rise, run } = angle
  (cos, sin, scale) = (run * run - rise * rise, 2 * rise * run, run * run + rise * rise)
  a = moving.map(dot => Dot { x: dot.x * cos - dot.y * sin, y: dot.x * sin + dot.y * cos })
  b = fixed.map(dot => Dot { x: dot.x * scale, y: dot.y * scale })
  not has_separating_edge(a, b) and not has_separating_edge(b, a)
}

fn overlapping_triangles(
  shape: Polygon,
  obstacle: Polygon,
  angle: Angle,
) -> List<(Polygon, Polygon)> {
  pieces = triangles(obstacle)
  triangles(shape).flat_map(moving => {
    pieces.filter(fixed => triangles_overlap(moving, fixed, angle)).map(fixed => (moving, fixed))
  })
}

pub fn overlaps(shape: Polygon, obstacle: Polygon, angle: Angle) -> Bool {
  not overlapping_triangles(shape, obstacle, angle).is_empty()
}

// A stop's angle isn't one of the model's, so contacts are measured in floats.
pub data Spot { x: F64, y: F64 }
pub Spot is vector

pub fn turned(polygon: Polygon, radians: F64) -> List<Spot> {
  along = Spot { x: radians.cos(), y: radians.sin() }
  polygon.map(dot => along * F64(dot.x) + Spot { x: -along.y, y: along.x } * F64(dot.y))
}

fn height(a: Spot, b: Spot, c: Spot) -> F64 {
  (b.x - a.x) * (c.y - a.y) - (b.y - a.y) * (c.x - a.x)
}

pub fn Spot.is_on_edge(self, polygon: [Spot], edge: Int) -> Bool {
  (a, b) = (polygon[edge], polygon[(edge + 1) % polygon.size])
  height(a, b, self).abs() < 1e-12 and (@x - a.x) * (@x - b.x) + (@y - a.y) * (@y - b.y) < 1e-12
}

// Returns the shortest distance from a corner to an opposing edge.
pub fn distance(shape: Polygon, obstacle: Polygon, radians: F64) -> F64 {
  (moving, fixed) = (turned(shape, radians), turned(obstacle, 0.0))
  var least = F64.infinity()
  for (own, other) in [(moving, fixed), (fixed, moving)] {
    for edge, a in other {
      along = other[(edge + 1) % other.size] - a
      for spot in own {
        ahead = (spot.x - a.x) * along.x + (spot.y - a.y) * along.y
        across =
          spot - a - along * (ahead / (along.x * along.x + along.y * along.y)).clamp(0.0, 1.0)
        least = min(least, across.x.hypot(across.y))
      }
    }
  }

  least
}

// Whether some of the overlap is in a small triangle around the spot.
pub fn overlaps_near(spot: Spot, shape: Polygon, obstacle: Polygon, angle: Angle) -> Bool {
  window = [(-2e-3, -1e-3), (2e-3, -1e-3), (0.0, 2e-3)].map(((x, y)) => spot + Spot { x, y })
  overlapping_triangles(shape, obstacle, angle).any(((moving, fixed)) => {
    not clipped(clipped(window, turned(moving, angle.radians())), turned(fixed, 0.0)).is_empty()
  })
}

fn clipped(take polygon: List<Spot>, triangle: [Spot]) -> List<Spot> {
  for i, a in triangle {
    b = triangle[(i + 1) % 3]
    var kept = List<Spot>()
    for j, start in polygon {
      end = polygon[(j + 1) % polygon.size]
      (above, next_above) = (height(a, b, start), height(a, b, end))
      if above >= 0.0 { kept.push(start) }
      if above * next_above < 0.0 {
        kept.push(start + (end - start) * (above / (above - next_above)))
      }
    }

    polygon = kept
  }

  polygon
}
