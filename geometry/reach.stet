// Finds the few edges of a large outline that some circles meet, without trying them all.

import big { Integer }
import ../exact/grid { Length }

// The least and the greatest integer radius whose circle meets an edge, or a run of edges. A run is
// unbroken, so every circle in between meets it too.
pub data Reach { near: Integer, far: Integer }

// Returns a reach that has every radius whose circle comes within the gap, and hardly any others.
// Radii are squared, so its ends are (sqrt(near) - gap)² and (sqrt(far) + gap)².
pub fn Reach.widened(self, gap: Length) -> Reach {
  (scale, gap_squared) = (gap.scale.mul(gap.scale), gap.units.mul(gap.units))

  // An edge's least radius may have been rounded up.
  (near, far) = (@near.sub_int(1).mul(scale), @far.mul(scale))
  nearest = if near.compare(gap_squared) > 0 {
    near.add(gap_squared).sub(twice_root(near.mul(gap_squared)))
  } else {
    Integer.from_int(0)
  }

  farthest = far.add(gap_squared).add(twice_root(far.mul(gap_squared)))
  Reach {
    near: nearest.div_rounded(scale, :ceiling) else never,
    far: farthest.div_rounded(scale, :floor) else never,
  }
}

// This is rounded down.
fn twice_root(square: Integer) -> Integer { square.magnitude.shl(2).sqrt().to_integer() }

// The reaches of runs of 2 edges, then of 4, and so on, until two runs cover the outline.
pub type Runs { pub readonly edge_count: Size, levels: List<List<Reach>> }

pub fn Runs.new(edges: [Reach]) -> Runs {
  claim result.edge_count == edges.size

  var levels = List<List<Reach>>(), count = edges.size
  while count > 2 {
    level = if levels.last() is some(below) { in_pairs(below) } else { in_pairs(edges) }
    count = (count + 1) / 2
    levels.push(level)
  }

  Runs { edge_count: edges.size, levels }
}

// Returns edges in order, leaving out every run that isn't met.
pub fn Runs.edges_where(self, is_met: fn(Reach) -> Bool) -> List<Size> {
  claim every edge in result { edge < @edge_count }

  var parts: List<Int> = [0, 1]
  for level in reverse @levels {
    var halves = List<Int>()
    for run in parts {
      if run < level.size and is_met(level[run]) { halves += [2 * run, 2 * run + 1] }
    }

    parts = halves
  }

  parts.filter(edge => edge < @edge_count).map(edge => Size(edge))
}

fn in_pairs(reaches: [Reach]) -> List<Reach> {
  List.filled_by((reaches.size + 1) / 2, i => {
    (first, last) = (reaches[2 * i], reaches[min(2 * i + 1, reaches.size - 1)])
    Reach {
      near: if first.near.compare(last.near) < 0 { first.near } else { last.near },
      far: if first.far.compare(last.far) > 0 { first.far } else { last.far },
    }
  })
}
