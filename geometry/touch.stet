// The angles at which a corner of one polygon lies on the other's outline.

import ../exact/grid { Vector }
import ../exact/location { Location }
import ../exact/rotation { Rotation }
import ../exact/surd { Sign }
import ./candidates { Candidate, Touching }
import ./meeting { Meeting, Ray, Wedge, inside_circle }
import ./outline { Heading, Outline, Spot, opposite }

// Two spots on one circle, at least one of which is a corner.
pub data Touch { shape: Spot, obstacle: Spot }

// The shape, with one of the obstacles.
pub data Pair { shape: read Outline, obstacle: read Outline }

// Returns every touch that the candidates have in a full turn, once.
pub fn Pair.touches(self, chosen: Touching) -> List<Touch> {
  proved require chosen.is_in(@shape, @obstacle)

  claim every touch in result { @has(touch) }

  var touches = List<Touch>()
  for Candidate { corner, edge } in chosen.of_shape {
    for spot in @obstacle.spots_on(edge, @shape.edges[corner].start_radius) {
      touches.push(Touch { shape: :corner(corner), obstacle: spot })
    }
  }

  // As the shape sees it, the obstacle's corners move in circles too.
  for Candidate { corner, edge } in chosen.of_obstacle {
    for spot in @shape.spots_on(edge, @obstacle.edges[corner].start_radius) {
      if spot is :edge(_, _) {
        touches.push(Touch { shape: spot, obstacle: :corner(corner) })
      }
    }
  }

  touches
}

// Returns how far the shape has turned when the touch happens.
pub fn Pair.rotation(self, touch: Touch) -> Rotation {
  proved require @has(touch)

  match (touch.shape, touch.obstacle) {
    (:corner(corner), spot) => rotation_onto(@obstacle, spot, @shape, corner)
    (spot, :corner(corner)) => rotation_onto(@shape, spot, @obstacle, corner).inverse()
    else => never
  }
}

// Returns where the touch happens. The obstacle stays still, so that's its spot.
pub fn Pair.location(self, touch: Touch) -> Location {
  proved require @has(touch)

  radius = match (touch.shape, touch.obstacle) {
    (:corner(corner), _) => @shape.edges[corner].start_radius
    (_, :corner(corner)) => @obstacle.edges[corner].start_radius
    else => never
  }

  @obstacle.locate(touch.obstacle, radius)
}

fn rotation_onto(fixed: Outline, spot: Spot, moving: Outline, corner: Size) -> Rotation {
  proved require fixed.is_met(spot, moving, corner)

  edge = moving.edges[corner]
  Rotation.between(edge.start.at, fixed.locate(spot, edge.start_radius))
}

// Puts the four rays at a touch in order. The rotation has to be the touch's own.
pub fn Pair.meeting(self, touch: Touch, rotation: Rotation) -> Meeting {
  proved require @has(touch)

  claim is_on(result.shape, @shape) and is_on(result.obstacle, @obstacle)

  (a, b) = branches_at(@shape, touch.shape)
  (c, d) = branches_at(@obstacle, touch.obstacle)
  branches = [a, b, c, d]

  // Each branch's rank is the number of branches that come before it.
  var ranks = [0; 4]
  for i in 0..4 {
    for j in i + 1..4 {
      order = branches[i].compare(branches[j], (u, v) => {
        if i < 2 <= j { rotation.cross_sign(u, v) } else { u.cross(v).sign() }
      })

      if order < 0 { ranks[j] += 1 }
      if order > 0 { ranks[i] += 1 }
    }
  }

  Meeting {
    shape: wedge(a.ray(ranks[0]), b.ray(ranks[1])),
    obstacle: wedge(c.ray(ranks[2]), d.ray(ranks[3])),
  }
}

fn wedge(first: Ray, last: Ray) -> Wedge {
  if first.bearing == last.bearing { panic("a simple polygon never doubles back on itself") }
  Wedge { first, last }
}

// One of the two ways along an outline from a spot. Its sense is 1 if it runs the same way as its
// edge, and -1 if not.
data Branch { outline: read Outline, edge: Size, sense: Sign, heading: Heading }
  where edge < outline.edges.size

// Returns the branch that goes forward, and the one that goes back.
fn branches_at(outline: Outline, spot: Spot) -> (Branch, Branch) {
  proved require match spot {
    :corner(edge) | :edge(edge, _) => edge < outline.edges.size
  }

  match spot {
    :corner(edge) => {
      previous = (edge - 1).floor_mod(outline.edges.size)
      (
        Branch { outline, edge, sense: 1, heading: outline.edges[edge].from_start },
        Branch { outline, edge: previous, sense: -1, heading: outline.edges[previous].from_end },
      )
    }
    :edge(edge, heading) => (
      Branch { outline, edge, sense: 1, heading },
      Branch { outline, edge, sense: -1, heading: opposite(heading) },
    )
  }
}

// The result is negative if self comes first, counterclockwise from the heading :clockwise.
fn Branch.compare(self, other: Branch, cross_sign: fn(Vector, Vector) -> Sign) -> Int {
  if @heading != other.heading { return Int(@heading) - Int(other.heading) }
  -@sense * other.sense
    * cross_sign(@outline.edges[@edge].along, other.outline.edges[other.edge].along)
}

fn Branch.ray(self, rank: Int) -> Ray {
  require 0 <= rank < 4

  side = if @heading is :inward { inside_circle } else { 0 }
  Ray { bearing: side + 1 + rank, edge: @edge, dips: @outline.edges[@edge].dips() }
}

// The claims' own terms.

pub spec fn Pair.has(self, touch: Touch) -> Bool {
  match (touch.shape, touch.obstacle) {
    (:corner(corner), spot) => @obstacle.is_met(spot, @shape, corner)
    (spot, :corner(corner)) => @shape.is_met(spot, @obstacle, corner)
    else => false
  }
}

pub spec fn is_on(wedge: Wedge, outline: Outline) -> Bool {
  wedge.first.edge < outline.edges.size and wedge.last.edge < outline.edges.size
}
