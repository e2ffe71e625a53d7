// Chooses the corners and opposing edges that are worth working out exactly.
//
// Usually that's all those in reach of each other. But in a close fit of many short edges, nearly
// everything is in reach, and nearly all of it meets deep inside an overlap. So where pairs are
// crowded they're sifted first. What's kept blocks just the same angles as all of them do, and has
// every pair that takes part at an angle that isn't blocked.

import ../exact/grid { Length }
import ./outline { Outline }
import ./sieve { Sieve }
import ./sketch { Ruler }

// Pairs are crowded if there are at least this many for each edge of the two outlines. With fewer,
// sketching the outlines could cost more than it saves.
pub const usual_crowd = 4

// One outline's corner, and the other's edge.
pub data Candidate { corner: Size, edge: Size }

// Returns own's corners, with the other's edges that they may come within the gap of.
pub fn near(own: Outline, other: Outline, gap: Length, crowd: u32) -> List<Candidate> {
  claim are_in(result, own, other)

  in_reach = other.edges_near(own, gap)
  if not is_crowded(in_reach.sum(near => near.1.size), own, other, crowd) {
    return listed(in_reach)
  }

  ruler = Ruler(own, other)
  (corners, edges, width) = (ruler.sketch(own), ruler.sketch(other), ruler.gap(gap))
  var sieve = Sieve()
  for (edge, reaching) in in_reach {
    if sieve.is_full() { break }
    for corner in reaching {
      for run in corners[corner].too_near(edges[edge], width) { sieve.add((corner, edge), run) }
    }
  }

  sieve.finish().keys().map(((corner, edge)) => Candidate { corner, edge })
}

fn is_crowded(pairs: Int, one: Outline, other: Outline, crowd: u32) -> Bool {
  pairs / (one.edges.size + other.edges.size) >= crowd
}

fn listed(in_reach: [(Size, [Size])]) -> List<Candidate> {
  in_reach.flat_map(((edge, corners)) => corners.map(corner => Candidate { corner, edge }))
}

// The claims' own terms.

pub spec fn are_in(candidates: [Candidate], own: Outline, other: Outline) -> Bool {
  every one in candidates { one.corner < own.edges.size and one.edge < other.edges.size }
}
