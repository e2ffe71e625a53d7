// A polygon's boundary as it's seen from the pivot: where each circle about the pivot meets it.
// Every radius here is squared, which keeps it an integer.

import big { Integer }
import ../exact/grid { Vector }
import ../exact/rotation { Rotation }
import ./polygon { Vertex }

// Where a direction leads from a point: along the point's circle, out of it or into it. The cases
// are in counterclockwise order around the point. Turning about the pivot never changes a heading.
pub type Heading = clockwise | outward | counterclockwise | inward

pub table opposite(heading: Heading) -> Heading {
  :clockwise        => :counterclockwise
  :outward          => :inward
  :counterclockwise => :clockwise
  :inward           => :outward
}

fn heading_at(point: Vector, direction: Vector) -> Heading {
  match (point.dot(direction).sign(), point.cross(direction).sign()) {
    (-1, _) => :inward
    (0, -1) => :clockwise
    (0, 1) => :counterclockwise
    else => :outward
  }
}

pub data Edge {
  start: Vertex,
  along: Vector,
  start_radius: Integer,
  end_radius: Integer,
  // The edge's heading as it leaves each of its ends.
  from_start: Heading,
  from_end: Heading,
}

fn Edge.new(start: Vertex, end: Vector) -> Edge {
  along = end.sub(start.at)
  Edge {
    start,
    along,
    start_radius: start.at.dot(start.at),
    end_radius: end.dot(end),
    from_start: heading_at(start.at, along),
    from_end: heading_at(end, start.at.sub(end)),
  }
}

// Whether the edge is nearest to the pivot somewhere between its ends.
pub fn Edge.dips(self) -> Bool { @from_start is :inward and @from_end is :inward }

// The least and the greatest integer radius whose circle meets an edge.
data Reach { near: Integer, far: Integer }

fn Edge.reach(self) -> Reach {
  (near, far) = if @start_radius.compare(@end_radius) < 0 {
    (@start_radius, @end_radius)
  } else {
    (@end_radius, @start_radius)
  }

  if not @dips() { return Reach { near, far } }
  nearest = @moment().pow(2).div_rounded(@along.dot(@along), :ceiling)
  Reach { near: nearest else panic("an edge has some length"), far }
}

// The edge's length, times the signed distance of its line from the pivot.
fn Edge.moment(self) -> Integer { @start.at.cross(@along) }

// The square of p.dot(along), for a point p where the circle meets the edge's line.
fn Edge.discriminant(self, radius: Integer) -> Integer {
  moment = @moment()
  radius.mul(@along.dot(@along)).sub(moment.mul(moment))
}

// A place where a circle meets an outline: the corner that starts an edge, or a point inside an
// edge. A circle can meet an edge twice, and the edge's heading there tells the two apart.
pub type Spot = corner(Size) | edge(Size, Heading)

// The point (whole + factor * sqrt(radicand)) / divisor.
pub data Location { whole: Vector, factor: Vector, radicand: Integer, divisor: Integer }
  where not radicand.negative

// Returns the rotation that brings a corner here. The corner has to be on the same circle.
pub fn Location.rotation_from(self, corner: Vector) -> Rotation {
  Rotation {
    whole: Vector { x: corner.dot(@whole), y: corner.cross(@whole) },
    factor: Vector { x: corner.dot(@factor), y: corner.cross(@factor) },
    radicand: @radicand,
    length: corner.dot(corner).mul(@divisor),
  }
}

// The edges run counterclockwise, so the polygon is on the left of each.
pub type Outline {
  pub readonly edges: List<Edge>,
  reaches: List<Reach>,
  corners_by_radius: List<Size>,
}

pub fn Outline.new(ring: [Vertex]) -> Outline {
  edges = List.filled_by(ring.size, i => Edge(ring[i], ring[(i + 1) % ring.size].at))
  var corners_by_radius = List.filled_by(ring.size, i => Size(i))
  corners_by_radius.sort_with((a, b) => edges[a].start_radius.compare(edges[b].start_radius) < 0)
  Outline { edges, reaches: edges.map(edge => edge.reach()), corners_by_radius }
}

// Returns each corner of other, with each spot where its circle meets this outline. A corner on
// the pivot has no circle, and is left out.
pub fn Outline.spots_met_by(self, other: Outline) -> List<(Size, Spot)> {
  var found = List<(Size, Spot)>()
  for index, edge in @edges {
    for corner in other.corners_in(@reaches[index]) {
      radius = other.edges[corner].start_radius
      if radius.is_zero() { continue }
      if radius == edge.start_radius { found.push((corner, :corner(index))) }
      for heading in edge.headings_at(radius) { found.push((corner, :edge(index, heading))) }
    }
  }

  found
}

fn Outline.corners_in(self, reach: Reach) -> [Size] {
  first = @corners_by_radius.partition_point(i => @edges[i].start_radius.compare(reach.near) < 0)
  end = @corners_by_radius.partition_point(i => @edges[i].start_radius.compare(reach.far) <= 0)
  @corners_by_radius[first..end]
}

// Returns the edge's heading wherever a circle in its reach meets it between its ends.
fn Edge.headings_at(self, radius: Integer) -> List<Heading> {
  if @dips() and @discriminant(radius).is_zero() {
    return [if @moment().negative { :clockwise } else { :counterclockwise }]
  }

  var headings = List<Heading>()
  (to_start, to_end) = (radius.compare(@start_radius), radius.compare(@end_radius))
  if to_start < 0 and (to_end > 0 or @dips()) { headings.push(:inward) }
  if to_end < 0 and (to_start > 0 or @dips()) { headings.push(:outward) }
  headings
}

// Returns where a spot is, given the radius of the circle that it's on.
pub fn Outline.locate(self, spot: Spot, radius: Integer) -> Location {
  match spot {
    :corner(index) => {
      zero = Integer.from_int(0)
      Location {
        whole: @edges[index].start.at,
        factor: Vector { x: zero, y: zero },
        radicand: zero,
        divisor: Integer.from_int(1),
      }
    }
    :edge(index, heading) => {
      // This starts at the line's nearest point to the pivot, and goes along it by the root.
      edge = @edges[index]
      moment = edge.moment()
      side = if heading is :inward { -1 } else { 1 }
      Location {
        whole: Vector { x: moment.mul(edge.along.y), y: moment.mul(edge.along.x).neg() },
        factor: Vector { x: edge.along.x.mul_int(side), y: edge.along.y.mul_int(side) },
        radicand: edge.discriminant(radius),
        divisor: edge.along.dot(edge.along),
      }
    }
  }
}

// Whether one polygon holds the other, given that their outlines touch at no angle. A circle about
// the pivot then separates them, and the outer polygon holds either all of that circle or none of
// it.
pub fn Outline.nests_with(self, other: Outline) -> Bool {
  outer = if @outer_radius().compare(other.outer_radius()) > 0 { self } else { other }
  outer.surrounds_pivot()
}

// The radius of the corner that's farthest from the pivot.
fn Outline.outer_radius(self) -> Integer {
  @edges[@corners_by_radius[@edges.size - 1]].start_radius
}

// Whether the pivot is inside. It mustn't be on the outline itself.
fn Outline.surrounds_pivot(self) -> Bool {
  // This counts the edges that cross the positive x axis.
  crossings = @edges.count(edge => {
    starts_below = edge.start.at.y.negative
    ends_below = edge.start.at.y.add(edge.along.y).negative
    starts_below != ends_below and edge.moment().negative == ends_below
  })

  crossings % 2 == 1
}
