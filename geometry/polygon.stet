// Checks a caller's polygon, and puts it in one standard form.

import big { Integer }
import ../exact/grid { Grid, Point, Vector }
import ./simple

// Why a polygon has no clear inside. The numbers are those of its corners and edges.
pub type Flaw = corner_not_finite(Size) | too_few_corners | edges_meet(Size, Size)

pub Flaw is Shown {
  fn text(self) -> Text {
    match self {
      :corner_not_finite(corner) => "corner {corner} isn't finite"
      :too_few_corners => "it has fewer than three different corners"
      :edges_meet(first, second) => "edges {first} and {second} cross, touch or overlap"
    }
  }
}

// A corner, with the caller's numbers for it and for the edge to the next vertex.
pub data Vertex { at: Vector, corner: Size, edge: Size }

// Returns a simple polygon's vertices in counterclockwise order, without repeats.
pub fn vertices(points: [Point], grid: Grid) -> List<Vertex> fails Flaw {
  proved require every point in points { not point.is_finite() or grid.fits(point) }

  claim if succeeds { result.size >= 3 }

  if points.find_where(point => not point.is_finite()) is some(i) { fail :corner_not_finite(i) }
  ring = without_repeats(points, grid)
  if ring.size < 3 { fail :too_few_corners }
  if simple.edges_that_meet(ring.map(vertex => vertex.at)) is some((one, other)) {
    fail :edges_meet(min(ring[one].edge, ring[other].edge), max(ring[one].edge, ring[other].edge))
  }

  if is_counterclockwise(ring) { ring } else { reversed(ring) }
}

// A point that's repeated is one corner, which has the lowest of its numbers.
fn without_repeats(points: [Point], grid: Grid) -> List<Vertex> {
  proved require every point in points { grid.fits(point) }

  var ring = List<Vertex>(), corner = 0
  for edge, point in points {
    if point == points[(edge + 1) % points.size] { continue }
    ring.push(Vertex { at: grid.place(point), corner, edge })
    corner = edge + 1
  }

  ring
}

fn is_counterclockwise(ring: [Vertex]) -> Bool {
  var twice_area = Integer.from_int(0)
  for i, vertex in ring {
    twice_area = twice_area.add(vertex.at.cross(ring[(i + 1) % ring.size].at))
  }

  twice_area.sign() > 0
}

fn reversed(ring: [Vertex]) -> List<Vertex> {
  var backward = List<Vertex>()
  for i, vertex in reverse ring {
    backward.push(Vertex { ..vertex, edge: ring[(i - 1).floor_mod(ring.size)].edge })
  }

  backward
}
