// A polygon's boundary as it's seen from the pivot: where each circle about the pivot meets it.
// Every radius here is squared, which keeps it an integer.

import big { Integer }
import ../exact/grid { Length, Vector }
import ../exact/location { Location }
import ./polygon { Vertex }
import ./reach { Reach, Runs }

// Where a direction leads from a point: along the point's circle, out of it or into it. The cases
// are in counterclockwise order around the point. Turning about the pivot never changes a heading.
pub type Heading = clockwise | outward | counterclockwise | inward

pub table opposite(heading: Heading) -> Heading {
  :clockwise        => :counterclockwise
  :outward          => :inward
  :counterclockwise => :clockwise
  :inward           => :outward
}

fn heading_at(point: Vector, direction: Vector) -> Heading {
  claim (result is :inward) == (dot(point, direction) < 0)

  match (point.dot(direction).sign(), point.cross(direction).sign()) {
    (-1, _) => :inward
    (0, -1) => :clockwise
    (0, 1) => :counterclockwise
    else => :outward
  }
}

pub type Edge {
  pub readonly start: Vertex,
  pub readonly along: Vector,
  pub readonly start_radius: Integer,
  end_radius: Integer,
  // The edge's heading as it leaves each of its ends.
  pub readonly from_start: Heading,
  pub readonly from_end: Heading,
}
  // The circles through an edge's ends meet its line.
  claim @line_meets(@start_radius) and @line_meets(@end_radius)
  claim @from_start is not :inward or @squared_length() > 0

fn Edge.new(start: Vertex, end: Vector) -> Edge {
  along = end.sub(start.at)
  proof lagrange(start.at, along)
  proof lagrange(end, along)
  Edge {
    start,
    along,
    start_radius: start.at.dot(start.at),
    end_radius: end.dot(end),
    from_start: heading_at(start.at, along),
    from_end: heading_at(end, start.at.sub(end)),
  }
}

// Whether the edge is nearest to the pivot somewhere between its ends.
pub fn Edge.dips(self) -> Bool { @from_start is :inward and @from_end is :inward }

fn Edge.reach(self) -> Reach {
  claim @line_meets(result.near)

  (near, far) = if @start_radius.compare(@end_radius) < 0 {
    (@start_radius, @end_radius)
  } else {
    (@end_radius, @start_radius)
  }

  if not @dips() { return Reach { near, far } }
  nearest = @moment().pow(2).div_rounded(@along.dot(@along), :ceiling)
  Reach { near: nearest else never, far }
}

// The edge's length, times the signed distance of its line from the pivot.
fn Edge.moment(self) -> Integer { @start.at.cross(@along) }

// The square of p.dot(along), for a point p where the circle meets the edge's line.
fn Edge.discriminant(self, radius: Integer) -> Integer {
  claim result.negative != @line_meets(radius) by { sign_by_value(result) }

  moment = @moment()
  radius.mul(@along.dot(@along)).sub(moment.mul(moment))
}

// A place where a circle meets an outline: the corner that starts an edge, or a point inside an
// edge. A circle can meet an edge twice, and the edge's heading there tells the two apart.
pub type Spot = corner(Size) | edge(Size, Heading)

// The edges run counterclockwise, so the polygon is on the left of each.
pub type Outline {
  pub readonly edges: List<Edge>,
  reaches: List<Reach>,
  runs: Runs,
  corners_by_radius: List<Size>,
  // This means nothing if the pivot is on the outline.
  surrounds_pivot: Bool,
}
  claim @edges.size > 0 and @edges.size == @reaches.size == @corners_by_radius.size
  claim @runs.edge_count == @edges.size
  claim every corner in @corners_by_radius { corner < @edges.size }
  claim every i in 0..@edges.size { @edges[i].line_meets(@reaches[i].near) }
  claim is_by_radius(@corners_by_radius, @edges)

pub fn Outline.new(ring: [Vertex]) -> Outline {
  proved require ring.size > 0

  edges = List.filled_by(ring.size, i => Edge(ring[i], ring[(i + 1) % ring.size].at))
  var corners_by_radius = List.filled_by(ring.size, i => Size(i))
  corners_by_radius.sort_with((a, b) => edges[a].start_radius.compare(edges[b].start_radius) < 0)
  reaches = edges.map(edge => edge.reach())
  Outline {
    runs: Runs(reaches),
    surrounds_pivot: surround_pivot(edges),
    edges,
    reaches,
    corners_by_radius,
  }
}

// Returns each spot where a circle meets an edge, or the corner that starts it. A corner on the
// pivot has no circle, and gets none.
pub fn Outline.spots_on(self, index: Size, radius: Integer) -> List<Spot> {
  proved require index < @edges.size

  claim every spot in result { @has_spot(spot, radius) }

  if radius.is_zero() or radius.compare(@reaches[index].near) < 0 { return [] }
  edge = @edges[index]
  prove edge.line_meets(radius)
  var spots = List<Spot>()
  if radius == edge.start_radius { spots.push(:corner(index)) }
  for heading in edge.headings_at(radius) { spots.push(:edge(index, heading)) }
  spots
}

// An edge, with the corners of another outline that can reach it.
pub data Reached { edge: Size, corners: [Size] }

// Returns each edge that the circles of other's corners meet. With a gap, it's each that they may
// come within the gap of.
pub fn Outline.edges_reached_by(self, other: Outline, gap: read Length? = none) -> List<Reached> {
  claim are_reached(result, self, other)

  var found = List<Reached>()
  for edge in @runs.edges_where(run => not other.corners_near(run, gap).is_empty()) {
    corners = other.corners_near(@reaches[edge], gap)
    if not corners.is_empty() { found.push(Reached { edge, corners }) }
  }

  found
}

fn Outline.corners_near(self, reach: Reach, gap: read Length?) -> [Size] {
  from self
  claim every corner in result { corner < @edges.size }

  if gap is some(length) { @corners_in(reach.widened(length)) } else { @corners_in(reach) }
}

fn Outline.corners_in(self, reach: Reach) -> [Size] {
  from self
  claim every corner in result {
    corner < @edges.size and @edges[corner].start_radius.value() >= reach.near.value()
  }

  first = @corners_by_radius.partition_point(i => @edges[i].start_radius.compare(reach.near) < 0)
  rest = @corners_by_radius[first..]
  rest[..rest.partition_point(i => @edges[i].start_radius.compare(reach.far) <= 0)]
}

// Returns the edge's heading wherever a circle meets it between its ends. The circle mustn't fall
// short of its reach.
fn Edge.headings_at(self, radius: Integer) -> List<Heading> {
  if @dips() and @discriminant(radius).is_zero() {
    return [if @moment().negative { :clockwise } else { :counterclockwise }]
  }

  var headings = List<Heading>()
  (to_start, to_end) = (radius.compare(@start_radius), radius.compare(@end_radius))
  if to_start < 0 and (to_end > 0 or @dips()) { headings.push(:inward) }
  if to_end < 0 and (to_start > 0 or @dips()) { headings.push(:outward) }
  headings
}

// Returns where a spot is, given the radius of the circle that it's on.
pub fn Outline.locate(self, spot: Spot, radius: Integer) -> Location {
  proved require @has_spot(spot, radius)

  match spot {
    :corner(index) => {
      zero = Integer.from_int(0)
      Location {
        whole: @edges[index].start.at,
        factor: Vector { x: zero, y: zero },
        radicand: zero,
        divisor: Integer.from_int(1),
      }
    }
    :edge(index, heading) => {
      // This starts at the line's nearest point to the pivot, and goes along it by the root.
      edge = @edges[index]
      moment = edge.moment()
      side = if heading is :inward { -1 } else { 1 }
      Location {
        whole: Vector { x: moment.mul(edge.along.y), y: moment.mul(edge.along.x).neg() },
        factor: Vector { x: edge.along.x.mul_int(side), y: edge.along.y.mul_int(side) },
        radicand: edge.discriminant(radius),
        divisor: edge.along.dot(edge.along),
      }
    }
  }
}

// Whether one polygon holds the other, given that their outlines touch at no angle. A circle about
// the pivot then separates them, and the outer polygon holds either all of that circle or none of
// it.
pub fn Outline.nests_with(self, other: Outline) -> Bool {
  outer = if @outer_radius().compare(other.outer_radius()) > 0 { self } else { other }
  outer.surrounds_pivot
}

// The radius of the corner that's farthest from the pivot.
pub fn Outline.outer_radius(self) -> Integer {
  @edges[@corners_by_radius[@edges.size - 1]].start_radius
}

fn surround_pivot(edges: [Edge]) -> Bool {
  // This counts the edges that cross the positive x axis.
  crossings = edges.count(edge => {
    starts_below = edge.start.at.y.negative
    ends_below = edge.start.at.y.add(edge.along.y).negative
    starts_below != ends_below and edge.moment().negative == ends_below
  })

  crossings % 2 == 1
}

// The claims' own terms.

spec fn are_reached(reached: [Reached], outline: Outline, other: Outline) -> Bool {
  every one in reached {
    one.edge < outline.edges.size and every corner in one.corners { corner < other.edges.size }
  }
}

// The spot is on this outline, and on the circle of a corner that the other outline has.
pub spec fn Outline.is_met(self, spot: Spot, other: Outline, corner: Int) -> Bool {
  0 <= corner < other.edges.size and @has_spot(spot, other.edges[corner].start_radius)
}

pub spec fn Outline.has_spot(self, spot: Spot, radius: Integer) -> Bool {
  match spot {
    :corner(index) => index < @edges.size
    :edge(index, _) => index < @edges.size and @edges[index].line_meets(radius)
  }
}

spec fn Edge.line_meets(self, radius: Integer) -> Bool {
  moment = cross(@start.at, @along)
  radius.value() * @squared_length() >= moment * moment
}

spec fn Edge.squared_length(self) -> Int { dot(@along, @along) }

spec fn is_by_radius(corners: [Size], edges: [Edge]) -> Bool {
  every later in 0..corners.size {
    every earlier in 0..later {
      corners[earlier] < edges.size
        and corners[later] < edges.size
        and edges[corners[earlier]].start_radius.value()
          <= edges[corners[later]].start_radius.value()
    }
  }
}

spec fn dot(u: Vector, v: Vector) -> Int { u.x.value() * v.x.value() + u.y.value() * v.y.value() }

spec fn cross(u: Vector, v: Vector) -> Int { u.x.value() * v.y.value() - u.y.value() * v.x.value() }

proof fn lagrange(u: Vector, v: Vector) {
  claim dot(u, u) * dot(v, v) >= cross(u, v) * cross(u, v)
  claim dot(u, v) == 0 or dot(v, v) > 0

  prove dot(u, u) * dot(v, v) == cross(u, v) * cross(u, v) + dot(u, v) * dot(u, v)
}

proof fn sign_by_value(number: Integer) {
  claim number.negative == (number.value() < 0)

  prove number.is_zero() == (number.value() == 0)
}
