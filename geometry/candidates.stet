// Chooses the corners and opposing edges that are worth working out exactly.
//
// Usually that's all those in reach of each other. But in a close fit of many short edges, nearly
// everything is in reach, and nearly all of it meets deep inside an overlap. So where pairs are
// crowded they're sifted first. What's kept blocks just the same angles as all of them do, and has
// every pair that takes part at an angle that isn't blocked.

import ../exact/grid { Length }
import ../free { Body }
import ./meeting { EdgePair, Meeting, edges_of }
import ./outline { Outline, Reached }
import ./sieve { Estimate, Sieve }
import ./sketch { Ruler, Stroke }

// Which outlines have their pairs sifted. That changes no answer, so the package only ever sifts
// crowded ones. The other two cases are for the tests that check this.
pub type Sifting = crowded | all | off

// Pairs are crowded if there are at least this many for each edge of the two outlines. With fewer,
// sketching the outlines could cost more than it saves.
const crowd = 4.0

fn Sifting.applies(self, pairs: F64, one: Outline, other: Outline) -> Bool {
  match self {
    :crowded => pairs >= crowd * F64(one.edges.size + other.edges.size)
    :all => true
    :off => false
  }
}

// One outline's corner, and the other's edge.
pub data Candidate { corner: Size, edge: Size }

// The pairs of edges whose touches are all kept, so that their crossings can be followed.
pub type Followed = every_pair | only(Set<EdgePair>)

pub data Touching {
  // Each body's corners, with the other's edges that they may touch.
  of_shape: List<Candidate>,
  of_obstacle: List<Candidate>,
  followed: Followed,
  // The angles at which sifting found that two followed edges surely cross.
  overlapped: List<Estimate>,
}

pub fn touching(shape: Outline, obstacle: Outline, sifting: Sifting) -> Touching {
  claim result.is_in(shape, obstacle)

  (by_shape, by_obstacle) = (obstacle.edges_reached_by(shape), shape.edges_reached_by(obstacle))
  if not sifting.applies(count(by_shape) + count(by_obstacle), shape, obstacle) {
    return Touching {
      of_shape: listed(by_shape),
      of_obstacle: listed(by_obstacle),
      followed: :every_pair,
      overlapped: [],
    }
  }

  ruler = Ruler(shape, obstacle)
  (moving, fixed) = (ruler.sketch(shape), ruler.sketch(obstacle))
  var sieve = Sieve<EdgePair>()
  for corner_of in Body.all {
    invariant keeps_only_edges_of(sieve, shape, obstacle)

    (in_reach, strokes) = if corner_of is :shape {
      (by_shape[..], moving[..])
    } else {
      (by_obstacle[..], fixed[..])
    }

    for Reached { edge, corners } in in_reach {
      if sieve.is_full() { break }

      // If two edges ever meet, the far end of one of them is in the other's reach.
      for own in farthest_at(corners, strokes) {
        pair = match corner_of {
          :shape => EdgePair { shape: own, obstacle: edge }
          :obstacle => EdgePair { shape: edge, obstacle: own }
        }

        for estimate in moving[pair.shape].crossings(fixed[pair.obstacle]) {
          sieve.add(pair, estimate)
        }
      }
    }
  }

  (followed, overlapped) = sieve.finish()
  Touching {
    of_shape: ends_on(followed.keys(), :shape, shape, obstacle),
    of_obstacle: ends_on(followed.keys(), :obstacle, shape, obstacle),
    followed: :only(followed),
    overlapped,
  }
}

// Returns the pairs of edges at a meeting that aren't followed.
pub fn Touching.sifted_out(self, met: Meeting) -> List<EdgePair> {
  :only(followed) = @followed else return []
  met.ray_pairs()
    .map(((moving, fixed)) => edges_of(moving, fixed))
    .filter(edges => not followed.has(edges))
}

// Returns the edges whose far ends are among the corners.
fn farthest_at(corners: [Size], strokes: [Stroke]) -> List<Size> {
  proved require every corner in corners { corner < strokes.size }

  claim every edge in result { edge < strokes.size }

  var edges = List<Size>()
  for corner in corners {
    previous = (corner - 1).floor_mod(strokes.size)
    if strokes[corner].is_farthest_at_start() { edges.push(corner) }
    if strokes[previous].is_farthest_at_end() { edges.push(previous) }
  }

  edges
}

// Returns the candidates for an end of one body's edge to touch the other's edge, for each pair. A
// corner goes with the edge that it starts, so that takes the other's next edge too.
fn ends_on(
  pairs: [EdgePair],
  corner_of: Body,
  shape: Outline,
  obstacle: Outline,
) -> List<Candidate> {
  proved require every pair in pairs { are_edges_of(pair, shape, obstacle) }

  claim if corner_of is :shape {
    are_in(result, shape, obstacle)
  } else {
    are_in(result, obstacle, shape)
  }

  var found = Set<Candidate>()
  for pair in pairs {
    moving = [pair.shape, (pair.shape + 1) % shape.edges.size]
    fixed = [pair.obstacle, (pair.obstacle + 1) % obstacle.edges.size]
    (corners, edges) = if corner_of is :shape { (moving, fixed) } else { (fixed, moving) }
    for corner in corners {
      for edge in edges { found.add(Candidate { corner, edge }) }
    }
  }

  found.keys()
}

// Returns own's corners, with the other's edges that they may come within the gap of. Being too
// close adds nothing at the angles of own's turn where the two are known to overlap.
pub fn near(
  own: Outline,
  other: Outline,
  gap: Length,
  overlapped: [Estimate],
  sifting: Sifting,
) -> List<Candidate> {
  claim are_in(result, own, other)

  in_reach = other.edges_reached_by(own, gap)
  if not sifting.applies(count(in_reach), own, other) { return listed(in_reach) }

  ruler = Ruler(own, other)
  (moving, fixed, width) = (ruler.sketch(own), ruler.sketch(other), ruler.gap(gap))
  var sieve = Sieve<Candidate>()
  for estimate in overlapped { sieve.add(none, estimate) }
  for Reached { edge, corners } in in_reach {
    invariant keeps_only_candidates_of(sieve, own, other)

    if sieve.is_full() { break }
    for corner in corners {
      for estimate in moving[corner].too_near(fixed[edge], width) {
        sieve.add(Candidate { corner, edge }, estimate)
      }
    }
  }

  sieve.finish().0.keys()
}

fn count(in_reach: [Reached]) -> F64 { in_reach.sum(one => F64(one.corners.size)) }

fn listed(in_reach: [Reached]) -> List<Candidate> {
  in_reach.flat_map(one => one.corners.map(corner => Candidate { corner, edge: one.edge }))
}

// The claims' own terms.

pub spec fn Touching.is_in(self, shape: Outline, obstacle: Outline) -> Bool {
  are_in(@of_shape, shape, obstacle) and are_in(@of_obstacle, obstacle, shape)
}

spec fn are_edges_of(pair: EdgePair, shape: Outline, obstacle: Outline) -> Bool {
  pair.shape < shape.edges.size and pair.obstacle < obstacle.edges.size
}

spec fn keeps_only_edges_of(sieve: Sieve<EdgePair>, shape: Outline, obstacle: Outline) -> Bool {
  every pair: EdgePair { not sieve.keeps(pair) or are_edges_of(pair, shape, obstacle) }
}

spec fn keeps_only_candidates_of(sieve: Sieve<Candidate>, own: Outline, other: Outline) -> Bool {
  every one: Candidate {
    not sieve.keeps(one) or (one.corner < own.edges.size and one.edge < other.edges.size)
  }
}

pub spec fn are_in(candidates: [Candidate], own: Outline, other: Outline) -> Bool {
  every one in candidates { one.corner < own.edges.size and one.edge < other.edges.size }
}
