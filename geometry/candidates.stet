// Chooses the corners and opposing edges that are worth working out exactly.
//
// Usually that's all those in reach of each other. But in a close fit of many short edges, nearly
// everything is in reach, and nearly all of it meets deep inside an overlap. So where pairs are
// crowded they're sifted first. What's kept blocks just the same angles as all of them do, and has
// every pair that takes part at an angle that isn't blocked.

import ../exact/grid { Length }
import ./meeting { Meeting }
import ./outline { Outline }
import ./sieve { Estimate, Parts, Sieve }
import ./sketch { Ruler, Stroke }

// Which outlines have their pairs sifted. That changes no answer, so the package only ever sifts
// crowded ones. The other two cases are for the tests that check this.
pub type Sifting = crowded | all | off

// Pairs are crowded if there are at least this many for each edge of the two outlines. With fewer,
// sketching the outlines could cost more than it saves.
const crowd = 4.0

fn Sifting.applies(self, pairs: F64, one: Outline, other: Outline) -> Bool {
  match self {
    :crowded => pairs >= crowd * F64(one.edges.size + other.edges.size)
    :all => true
    :off => false
  }
}

// One outline's corner, and the other's edge.
pub data Candidate { corner: Size, edge: Size }

pub data Touching {
  // Each body's corners, with the other's edges that they may touch.
  of_shape: List<Candidate>,
  of_obstacle: List<Candidate>,
  // If they were sifted, these are the shape's and the obstacle's edges whose touches are all kept,
  followed: Set<Parts>? = none,
  // and the angles at which some of those surely cross.
  overlapped: List<Estimate> = [],
}

pub fn touching(shape: Outline, obstacle: Outline, sifting: Sifting) -> Touching {
  claim result.is_in(shape, obstacle)

  (by_shape, by_obstacle) = (obstacle.edges_met_by(shape), shape.edges_met_by(obstacle))
  if not sifting.applies(count(by_shape) + count(by_obstacle), shape, obstacle) {
    return Touching { of_shape: listed(by_shape), of_obstacle: listed(by_obstacle) }
  }

  // If two edges ever meet, the far end of one of them is in the other's reach.
  ruler = Ruler(shape, obstacle)
  (moving, fixed) = (ruler.sketch(shape), ruler.sketch(obstacle))
  var sieve = Sieve()
  for (edge, reaching) in by_shape {
    invariant keeps_only(sieve, shape, obstacle)

    if sieve.is_full() { break }
    for own in farthest_at(reaching, moving) {
      for estimate in moving[own].crossings(fixed[edge]) { sieve.add((own, edge), estimate) }
    }
  }

  for (edge, reaching) in by_obstacle {
    invariant keeps_only(sieve, shape, obstacle)

    if sieve.is_full() { break }
    for own in farthest_at(reaching, fixed) {
      for estimate in moving[edge].crossings(fixed[own]) { sieve.add((edge, own), estimate) }
    }
  }

  (followed, overlapped) = sieve.finish()
  Touching {
    of_shape: ends_on(followed.keys(), shape, obstacle),
    of_obstacle: ends_on(followed.keys().map(((one, other)) => (other, one)), obstacle, shape),
    followed,
    overlapped,
  }
}

// Returns the pairs of edges at a meeting that aren't followed.
pub fn Touching.sifted_out(self, met: Meeting) -> List<Parts> {
  followed = @followed else return []
  met.ray_pairs()
    .map(((moving, fixed)) => (moving.edge, fixed.edge))
    .filter(edges => not followed.has(edges))
}

// Returns the edges whose far ends are among the corners.
fn farthest_at(corners: [Size], strokes: [Stroke]) -> List<Size> {
  proved require every corner in corners { corner < strokes.size }

  claim every edge in result { edge < strokes.size }

  var edges = List<Size>()
  for corner in corners {
    previous = (corner - 1).floor_mod(strokes.size)
    if strokes[corner].is_farthest_at_start() { edges.push(corner) }
    if strokes[previous].is_farthest_at_end() { edges.push(previous) }
  }

  edges
}

// Returns the candidates for an end of own's edge to touch the other's edge, for each such pair. A
// corner goes with the edge that it starts, so that takes the other's next edge too.
fn ends_on(pairs: [Parts], own: Outline, other: Outline) -> List<Candidate> {
  proved require every pair in pairs { pair.0 < own.edges.size and pair.1 < other.edges.size }

  claim are_in(result, own, other)

  var found = Set<Candidate>()
  for (one, opposing) in pairs {
    for corner in [one, (one + 1) % own.edges.size] {
      for edge in [opposing, (opposing + 1) % other.edges.size] {
        found.add(Candidate { corner, edge })
      }
    }
  }

  found.keys()
}

// Returns own's corners, with the other's edges that they may come within the gap of. Being too
// close adds nothing at the angles of own's turn where the two are known to overlap.
pub fn near(
  own: Outline,
  other: Outline,
  gap: Length,
  overlapped: [Estimate],
  sifting: Sifting,
) -> List<Candidate> {
  claim are_in(result, own, other)

  in_reach = other.edges_near(own, gap)
  if not sifting.applies(count(in_reach), own, other) { return listed(in_reach) }

  ruler = Ruler(own, other)
  (corners, edges, width) = (ruler.sketch(own), ruler.sketch(other), ruler.gap(gap))
  var sieve = Sieve()
  for estimate in overlapped { sieve.add(none, estimate) }
  for (edge, reaching) in in_reach {
    invariant keeps_only(sieve, own, other)

    if sieve.is_full() { break }
    for corner in reaching {
      for estimate in corners[corner].too_near(edges[edge], width) {
        sieve.add((corner, edge), estimate)
      }
    }
  }

  sieve.finish().0.keys().map(((corner, edge)) => Candidate { corner, edge })
}

fn count(in_reach: [(Size, [Size])]) -> F64 { in_reach.sum(pair => F64(pair.1.size)) }

fn listed(in_reach: [(Size, [Size])]) -> List<Candidate> {
  in_reach.flat_map(((edge, corners)) => corners.map(corner => Candidate { corner, edge }))
}

// The claims' own terms.

pub spec fn Touching.is_in(self, shape: Outline, obstacle: Outline) -> Bool {
  are_in(@of_shape, shape, obstacle) and are_in(@of_obstacle, obstacle, shape)
}

spec fn keeps_only(sieve: Sieve, one: Outline, other: Outline) -> Bool {
  every parts: Parts {
    not sieve.keeps(parts) or (parts.0 < one.edges.size and parts.1 < other.edges.size)
  }
}

pub spec fn are_in(candidates: [Candidate], own: Outline, other: Outline) -> Bool {
  every one in candidates { one.corner < own.edges.size and one.edge < other.edges.size }
}
