// Puts the sweep's steps together: from a scene's marks to its overlaps, the arcs between those,
// and the ranges that a caller sees.

part of swing

// This is `internal` for the tests of sifting, which choose how the marks are found.
internal fn Swing.from_marks(scene: Scene, marks: [Mark]) -> Swing {
  proved require scene.has_marks(marks)

  // However thin an overlap is, it keeps the shape from spinning, and no range has it.
  claim (result.free is :everywhere)
    == every position in 0..2 * marks.size { not overlaps.is_overlapped(scene, marks, position) }
  claim if result.free is :ranges(listed) {
    any free_arcs: List<Arc> {
      are_free(free_arcs, scene, marks) and any rounded: List<Range> {
        ranges.are_rounded(rounded, free_arcs, scene, marks) and any trimmed: List<Range> {
          seam.are_trimmed(trimmed, rounded) and starts.has_range_of_zero_first(listed, trimmed)
        }
      }
    }
  }

  claim (result.overlapping.is_empty() and result.too_close.is_empty())
    != overlaps.is_overlapped(scene, marks, 0)

  found = overlaps.find(scene, marks)
  blocked = found.map(overlap => overlap.span)
  prove are_overlaps(blocked, scene, marks)
  between = arcs.between(blocked, marks.size)
  at_start = found.filter(overlap => overlap.span.has(0)).map(overlap => overlap.cause)
  overlapped =
    Set.of(at_start.filter(cause => overlaps.is_real(cause.reason)).map(cause => cause.obstacle))
  only_near = Set.of(at_start.map(cause => cause.obstacle)).difference(overlapped)
  Swing {
    free: if between is some(listed) {
      trimmed = seam.trimmed_to_one_turn(ranges.from_arcs(scene, marks, listed))
      :ranges(starts.with_range_of_zero_first(trimmed))
    } else {
      :everywhere
    },
    overlapping: names_of(overlapped, scene),
    too_close: names_of(only_near, scene),
  }
}

fn names_of(obstacles: Set<Size>, scene: Scene) -> List<ObstacleName> {
  proved require every obstacle in obstacles { obstacle < scene.labels.size }

  obstacles.keys()
    .sorted()
    .map(obstacle => ObstacleName { obstacle, label: scene.labels[obstacle] })
}

// The claims' own terms.

spec fn are_free(free_arcs: [Arc], scene: Scene, marks: [Mark]) -> Bool {
  any blocked: List<Span> {
    are_overlaps(blocked, scene, marks) and arcs.are_left_by(free_arcs, blocked, 2 * marks.size)
  }
}

spec fn are_overlaps(blocked: [Span], scene: Scene, marks: [Mark]) -> Bool {
  every position in 0..2 * marks.size {
    covers(blocked, position) == overlaps.is_overlapped(scene, marks, position)
  }
}
