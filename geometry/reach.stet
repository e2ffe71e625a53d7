// Finds the few edges of a large outline that some circles meet, without trying them all.

import big { Integer }

// The least and the greatest integer radius whose circle meets an edge, or a run of edges. A run is
// unbroken, so every circle in between meets it too.
pub data Reach { near: Integer, far: Integer }

// The reaches of runs of 2 edges, then of 4, and so on, until two runs cover the outline.
pub type Runs { pub readonly edge_count: Size, levels: List<List<Reach>> }

pub fn Runs.new(edges: [Reach]) -> Runs {
  claim result.edge_count == edges.size

  var levels = List<List<Reach>>(), count = edges.size
  while count > 2 {
    level = if levels.last() is some(below) { in_pairs(below) } else { in_pairs(edges) }
    count = (count + 1) / 2
    levels.push(level)
  }

  Runs { edge_count: edges.size, levels }
}

// Returns edges in order, leaving out every run that isn't met.
pub fn Runs.edges_where(self, is_met: fn(Reach) -> Bool) -> List<Size> {
  claim every edge in result { edge < @edge_count }

  var parts: List<Int> = [0, 1]
  for level in reverse @levels {
    var halves = List<Int>()
    for run in parts {
      if run < level.size and is_met(level[run]) { halves += [2 * run, 2 * run + 1] }
    }

    parts = halves
  }

  parts.filter(edge => edge < @edge_count).map(edge => Size(edge))
}

fn in_pairs(reaches: [Reach]) -> List<Reach> {
  List.filled_by((reaches.size + 1) / 2, i => {
    (first, last) = (reaches[2 * i], reaches[min(2 * i + 1, reaches.size - 1)])
    Reach {
      near: if first.near.compare(last.near) < 0 { first.near } else { last.near },
      far: if first.far.compare(last.far) > 0 { first.far } else { last.far },
    }
  })
}
