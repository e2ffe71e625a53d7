// Finds out whether a ring of corners crosses or touches itself, by Shamos and Hoey's sweep.
//
// A line passes over the corners from left to right, and up each column. Until two edges meet, the
// ones that the line cuts stay in one order. So a corner's place among them can be found by
// halving, and only edges that become neighbors have to be tested for crossing.

import ../exact/grid { Vector }

// An edge, from the end that the line reaches first.
data Segment { left: Vector, right: Vector, along: Vector }

// Returns two edges that share a point other than a corner that joins them, or none if no two do.
// Edge i runs from corner i to the next, which has to be a different point.
pub fn edges_that_meet(corners: [Vector]) -> (Size, Size)? {
  claim if result is some((one, other)) { one < corners.size and other < corners.size }

  segments = List.filled_by(corners.size, i => segment(corners[i], corners[(i + 1) % corners.size]))
  var order = List.filled_by(corners.size, i => Size(i))
  order.sort_with((a, b) => is_before(corners[a], corners[b]))

  // These are the edges that the line cuts, from the bottom up.
  var cut = List<Size>()
  for step, corner in order {
    at = corners[corner]
    if step > 0 and at == corners[order[step - 1]] { return (order[step - 1], corner) }

    // The only edges that may run through a corner are its own, which end there.
    own: [Size; 2] = [(corner - 1).floor_mod(corners.size), corner]
    place = cut.partition_point(edge => segments[edge].side(at) > 0)
    while place < cut.size and segments[cut[place]].side(at) == 0 {
      edge = cut.remove(place)
      if not own.has(edge) { return (edge, corner) }
    }

    var starting = own.filter(edge => segments[edge].left == at)
    if starting is [lower, upper] {
      side = segments[lower].side(segments[upper].right)
      if side == 0 { return (lower, upper) }
      if side < 0 { starting.reverse() }
    }

    for edge in reverse starting { cut.insert(place, edge) }

    for above in [place, place + starting.size] {
      if 0 < above < cut.size and segments[cut[above - 1]].crosses(segments[cut[above]]) {
        return (cut[above - 1], cut[above])
      }
    }
  }

  none
}

fn is_before(a: Vector, b: Vector) -> Bool {
  if a.x == b.x { a.y.compare(b.y) < 0 } else { a.x.compare(b.x) < 0 }
}

fn segment(a: Vector, b: Vector) -> Segment {
  (left, right) = if is_before(a, b) { (a, b) } else { (b, a) }
  Segment { left, right, along: right.sub(left) }
}

// Returns 1 for a point above the segment's line, 0 for one on it and -1 for one below.
fn Segment.side(self, point: Vector) -> Int { @along.cross(point.sub(@left)).sign() }

// Whether the two cross at a point that's between the ends of both.
fn Segment.crosses(self, other: Segment) -> Bool { @divides(other) and other.divides(self) }

fn Segment.divides(self, other: Segment) -> Bool { @side(other.left) * @side(other.right) < 0 }
