// Checks a caller's polygon, and puts it in one standard form.

import big { Integer }
import ../exact/grid { Grid, Point, Vector }

// Why a polygon has no clear inside. The numbers are those of its corners and edges.
pub type Flaw = corner_not_finite(Size) | too_few_corners | edges_meet(Size, Size)

pub Flaw is Shown {
  fn text(self) -> Text {
    match self {
      :corner_not_finite(corner) => "corner {corner} isn't finite"
      :too_few_corners => "it has fewer than three different corners"
      :edges_meet(first, second) => "edges {first} and {second} cross, touch or overlap"
    }
  }
}

// A corner, with the caller's numbers for it and for the edge to the next vertex.
pub data Vertex { at: Vector, corner: Size, edge: Size }

// Returns a simple polygon's vertices in counterclockwise order, without repeats.
pub fn vertices(points: [Point], grid: Grid) -> List<Vertex> fails Flaw {
  proved require every point in points { not point.is_finite() or grid.fits(point) }

  claim if succeeds { result.size >= 3 }

  if points.find_where(point => not point.is_finite()) is some(i) { fail :corner_not_finite(i) }
  ring = without_repeats(points, grid)
  if ring.size < 3 { fail :too_few_corners }
  check_simple(ring, points)
  if is_counterclockwise(ring) { ring } else { reversed(ring) }
}

// A point that's repeated is one corner, which has the lowest of its numbers.
fn without_repeats(points: [Point], grid: Grid) -> List<Vertex> {
  proved require every point in points { grid.fits(point) }

  claim every vertex in result { vertex.corner < points.size }

  var ring = List<Vertex>(), corner = 0
  for edge, point in points {
    if point == points[(edge + 1) % points.size] { continue }
    ring.push(Vertex { at: grid.place(point), corner, edge })
    corner = edge + 1
  }

  ring
}

fn is_counterclockwise(ring: [Vertex]) -> Bool {
  var twice_area = Integer.from_int(0)
  for i, vertex in ring {
    twice_area = twice_area.add(vertex.at.cross(ring[(i + 1) % ring.size].at))
  }

  twice_area.sign() > 0
}

fn reversed(ring: [Vertex]) -> List<Vertex> {
  var backward = List<Vertex>()
  for i, vertex in reverse ring {
    backward.push(Vertex { ..vertex, edge: ring[(i - 1).floor_mod(ring.size)].edge })
  }

  backward
}

// The box around the edge that starts at a vertex. Floats are in the same order as their decimals.
data Bounds { vertex: Size, left: F64, right: F64, bottom: F64, top: F64 }

// Goes from left to right, and tests the pairs of edges whose boxes meet.
fn check_simple(ring: [Vertex], points: [Point]) fails Flaw {
  proved require every vertex in ring { vertex.corner < points.size }

  var boxes = List.filled_by(ring.size, vertex => {
    (a, b) = (points[ring[vertex].corner], points[ring[(vertex + 1) % ring.size].corner])
    Bounds {
      vertex,
      left: min(a.x, b.x),
      right: max(a.x, b.x),
      bottom: min(a.y, b.y),
      top: max(a.y, b.y),
    }
  })

  boxes.sort_by(box => box.left)

  for i, box in boxes {
    for other in boxes[i + 1..] {
      if other.left > box.right { break }
      if other.bottom > box.top or other.top < box.bottom { continue }
      if edges_meet(ring, box.vertex, other.vertex) {
        (first, second) = (ring[box.vertex].edge, ring[other.vertex].edge)
        fail :edges_meet(min(first, second), max(first, second))
      }
    }
  }
}

// Whether two edges, whose boxes meet, share any point but a corner that joins them.
fn edges_meet(ring: [Vertex], first: Size, second: Size) -> Bool {
  require first < ring.size and second < ring.size

  (first_end, second_end) = ((first + 1) % ring.size, (second + 1) % ring.size)
  a = ring[first].at
  b = ring[first_end].at
  c = ring[second].at
  d = ring[second_end].at
  if first_end == second or second_end == first { return are_opposite(b.sub(a), d.sub(c)) }
  meets_line(a, b, c, d) and meets_line(c, d, a, b)
}

fn are_opposite(u: Vector, v: Vector) -> Bool { u.cross(v).is_zero() and u.dot(v).negative }

// Whether the segment from a to b meets the line through c and d.
fn meets_line(a: Vector, b: Vector, c: Vector, d: Vector) -> Bool {
  along = d.sub(c)
  along.cross(a.sub(c)).sign() * along.cross(b.sub(c)).sign() <= 0
}
