// The angles at which a corner of one polygon comes within a gap of the other's edge.
//
// Two polygons that don't overlap are nearest at a corner of one of them. So they're too close just
// if some corner is too close to some opposing edge, and each such pair can be followed by itself.

import ../exact/angle { Angle }
import ../exact/grid { Length }
import ../exact/position { Position }
import ../free { Body }
import ./candidates { Candidate, Sifting }
import ./margin { Entry, Margin }
import ./meeting { Direction }
import ./outline { Outline }
import ./sieve { Estimate }

// A corner and an opposing edge are exactly the gap apart, and a turn brings them closer.
pub data Approach { corner_of: Body, corner: Size, edge: Size, entry: Entry }

// Whether the least turn would bring the two closer than the gap.
pub fn Approach.blocks(self, direction: Direction) -> Bool {
  // As the shape sees it, the obstacle's corners move the other way.
  if (direction is :counterclockwise) == (@corner_of is :shape) {
    @entry.counterclockwise
  } else {
    @entry.clockwise
  }
}

// The shape, with an obstacle whose gap isn't 0.
pub data Spacing { shape: read Outline, obstacle: read Outline, gap: read Length }

// Returns every approach in a full turn that matters, or none if it finds a corner that's too close
// to an edge all the way. Those may be left out that are at angles where the two surely overlap.
pub fn Spacing.approaches(self, overlapped: [Estimate], sifting: Sifting) -> List<Approach>? {
  claim if result is some(found) {
    every approach in found { @has(approach) }
  }

  var approaches = List<Approach>()
  for corner_of in Body.all {
    (own, other) = @outlines(corner_of)
    as_seen = overlapped.map(one => if corner_of is :shape { one } else { one.mirrored() })
    for Candidate { corner, edge } in candidates.near(own, other, @gap, as_seen, sifting) {
      around = @margin(other, edge)
      entries = around.entries(own.edges[corner].start_radius)
      if entries.is_empty() and around.has(own.edges[corner].start.at) { return none }
      for entry in entries { approaches.push(Approach { corner_of, corner, edge, entry }) }
    }
  }

  approaches
}

// Returns how far the shape has turned when the approach happens.
pub fn Spacing.angle(self, approach: Approach) -> Angle {
  proved require @has(approach)

  (own, other) = @outlines(approach.corner_of)
  corner = own.edges[approach.corner]
  at = @margin(other, approach.edge).locate(approach.entry.spot, corner.start_radius)
  turn = at.rotation_from(corner.start.at)
  :nested(if approach.corner_of is :shape { turn } else { turn.mirrored() })
}

// Returns the ends of the gap at an approach: on the obstacle, and then on the turned shape.
pub fn Spacing.ends(self, approach: Approach) -> (Position, Position) {
  proved require @has(approach)

  (own, other) = @outlines(approach.corner_of)
  (corner, spot) = (own.edges[approach.corner], approach.entry.spot)
  around = @margin(other, approach.edge)
  match approach.corner_of {
    :shape => (around.nearest(spot, corner.start_radius), around.locate(spot, corner.start_radius))
    :obstacle => (Position.at(corner.start.at), around.nearest_when_at(spot, corner.start.at))
  }
}

// Returns one body's outline, and then the other's.
pub fn Spacing.outlines(self, body: Body) -> (read Outline, read Outline) {
  if body is :shape { (@shape, @obstacle) } else { (@obstacle, @shape) }
}

fn Spacing.margin(self, outline: Outline, edge: Size) -> Margin {
  proved require edge < outline.edges.size

  Margin(
    outline.edges[edge].start.at,
    outline.edges[(edge + 1) % outline.edges.size].start.at,
    @gap,
  )
}

// The claims' own terms.

pub spec fn Spacing.has(self, approach: Approach) -> Bool {
  match approach.corner_of {
    :shape => approach.corner < @shape.edges.size and approach.edge < @obstacle.edges.size
    :obstacle => approach.corner < @obstacle.edges.size and approach.edge < @shape.edges.size
  }
}
