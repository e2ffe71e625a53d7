// Finds the arcs that no overlap covers, going around the circle.

import ./spans { Span, covers }

// The marks from first to last, with all the angles between them. An arc whose first mark is after
// its last one passes through angle 0.
pub data Arc { first: Size, last: Size }

// Returns the arcs that the spans leave free, or none if they leave the whole turn free.
pub fn between(overlaps: [Span], mark_count: Size) -> List<Arc>? {
  proved require 0 < mark_count <= Size.max_items()
  proved require every span in overlaps { span.start < 2 * mark_count and span.end % 2 == 0 }

  claim (result is none) == every position in 0..2 * mark_count { not covers(overlaps, position) }
  claim if result is some(arcs) { are_in_order(arcs, mark_count) }
  claim if result is some(arcs) { are_left_by(arcs, overlaps, 2 * mark_count) }
  claim if result is some(arcs) { has_zero(arcs) != covers(overlaps, 0) }

  full_turn = 2 * mark_count
  openings = spans.uncovered(overlaps, full_turn)
  if openings == [Span { start: 0, end: full_turn }] { return none }

  // An opening that reaches the end of the turn carries on as the first opening.
  wraps = openings.last() is some(last) and last.end == full_turn
  count = if wraps { openings.size - 1 } else { openings.size }
  arcs = List.filled_by(count, i => {
    start = if wraps and openings[i].start == 0 { openings[count].start } else { openings[i].start }
    Arc { first: start / 2, last: (openings[i].end - 1) / 2 }
  })

  // Overlaps end at marks, so each opening starts at one. If they have room, each ends just after
  // one.
  prove every opening in openings { opening.start % 2 == 0 }
  prove every i in 0..count { openings[i].end < full_turn }
  prove if has_room(overlaps, full_turn) {
    are_complete(arcs, overlaps, full_turn) and are_longest(arcs, overlaps, full_turn)
  } by {
    prove every i in 0..count { openings[i].end % 2 == 1 }
    prove wraps != covers(overlaps, full_turn - 1)
    prove not wraps or not covers(overlaps, 0)
    prove not wraps or (openings[0].start == 0 and count > 0 and arcs[0].first > arcs[0].last)
    prove every i, opening in openings {
      every position in opening.start..opening.end {
        arcs[if i < count { i } else { 0 }].has(position)
      }
    }

    prove are_complete(arcs, overlaps, full_turn)
  }

  arcs
}

// The claims' own terms.

spec fn Arc.has(self, position: Int) -> Bool {
  if @first <= @last {
    2 * @first <= position <= 2 * @last
  } else {
    position <= 2 * @last or position >= 2 * @first
  }
}

pub spec fn has_zero(arcs: [Arc]) -> Bool { arcs.size > 0 and arcs[0].has(0) }

// Only the first arc may have angle 0, and each starts after the one before it has ended.
pub spec fn are_in_order(arcs: [Arc], mark_count: Int) -> Bool {
  (every arc in arcs { arc.first < mark_count and arc.last < mark_count })
    and every i in 1..arcs.size { arcs[i - 1].last < arcs[i].first <= arcs[i].last }
}

// No arc has any overlap in it. If the overlaps have room, as real ones do, the arcs also have
// every position that's free, and each runs from one overlap to the next.
pub spec fn are_left_by(arcs: [Arc], overlaps: [Span], full_turn: Int) -> Bool {
  are_free = every arc in arcs {
    every position in 0..full_turn { not (arc.has(position) and covers(overlaps, position)) }
  }

  are_free
    and (not has_room(overlaps, full_turn)
      or (are_complete(arcs, overlaps, full_turn) and are_longest(arcs, overlaps, full_turn)))
}

// An overlap at a mark was there just before the mark too.
spec fn has_room(overlaps: [Span], full_turn: Int) -> Bool {
  every position in 0..full_turn {
    position % 2 == 1
      or not covers(overlaps, position)
      or covers(overlaps, before(position, full_turn))
  }
}

spec fn are_complete(arcs: [Arc], overlaps: [Span], full_turn: Int) -> Bool {
  every position in 0..full_turn {
    covers(overlaps, position) or any arc in arcs { arc.has(position) }
  }
}

spec fn are_longest(arcs: [Arc], overlaps: [Span], full_turn: Int) -> Bool {
  every arc in arcs {
    covers(overlaps, before(2 * arc.first, full_turn)) and covers(overlaps, 2 * arc.last + 1)
  }
}

spec fn before(position: Int, full_turn: Int) -> Int {
  if position == 0 { full_turn - 1 } else { position - 1 }
}
