// Goes once around the marks, and finds where each obstacle overlaps the shape. From here on,
// being too close counts as an overlap.
//
// Nothing changes between one mark and the next, so a full turn is a row of positions: 2 * i is
// mark i, and 2 * i + 1 is all the angles between it and the next mark.
//
// Two polygons overlap if two of their edges cross. If none do, and the outlines touch, they
// overlap just if the wedges at some touch do. That overlap lasts until the two next touch.
//
// A corner is too close to an edge from one of their approaches to the next.
//
// Where pairs were sifted, a touch is only missing if two edges that were kept cross at its angle.
// So the touch at which an overlap ends is always there.

part proofs/overlaps

import ../free { Body }
import ../geometry/approach { Approach }
import ../geometry/meeting { EdgePair, Ray, Wedge, edges_of, will_cross }
import ./events { Event, Mark, Scene }
import ./spans { Span }

// `near` has one body's corner, and then the other's edge.
pub type Reason = crossing(EdgePair) | wedges | nesting | near(Body, Size, Size) | always_near
pub data Cause { obstacle: Size, reason: Reason }
pub data Overlap { cause: Cause, span: Span }

// Whether the polygons really overlap, and aren't only too close.
pub table is_real(reason: Reason) -> Bool {
  :crossing(_) or :wedges or :nesting => true
  :near(_, _, _) or :always_near      => false
}

// `open` has the position where each overlap that hasn't ended yet began.
type Tracker { open: Map<Cause, Size> = Map(), ended: List<Overlap> = [] }

// The spans may cover each other, and are in no particular order.
pub fn find(scene: Scene, marks: [Mark]) -> List<Overlap> {
  proved require scene.has_marks(marks)

  // A position is in some span just if an overlap has begun and no touch has ended it since.
  claim every position in 0..2 * marks.size {
    (any overlap in result { overlap.span.has(position) }) == is_overlapped(scene, marks, position)
  }

  claim every overlap in result { fits(overlap.span, 2 * marks.size) }
  claim every overlap in result {
    not overlap.span.has(0) or overlap.cause.obstacle < scene.obstacles.size
  }

  prove every cause: Cause {
    not is_in_force(marks, cause, 0) or cause.obstacle < scene.obstacles.size
  }

  whole_turn = Span { start: 0, end: 2 * marks.size }
  followed(marks) + always_overlapping(scene, marks).map(obstacle => {
    Overlap { cause: Cause { obstacle, reason: :nesting }, span: whole_turn }
  })
}

fn followed(marks: [Mark]) -> List<Overlap> {
  proved require marks.size > 0

  // Each overlap lasts from the touch that begins it to the next that ends it, and no longer.
  claim every cause: Cause {
    every position in 0..2 * marks.size {
      lists(result, cause, position) == is_in_force(marks, cause, position)
    }
  }

  claim every overlap in result { fits(overlap.span, 2 * marks.size) }

  // What's still open after one lap carries on past angle 0.
  Tracker { open, ended } = lap(marks, lap(marks, []).open.keys())
  ended + open.map((cause, start) => Overlap { cause, span: Span { start, end: 2 * marks.size } })
}

// Goes around once, from just before angle 0, where the carried overlaps are open.
fn lap(marks: [Mark], carried: [Cause]) -> Tracker {
  proved require marks.size > 0

  claim result.is_within(2 * marks.size, 2 * marks.size)
  claim every cause: Cause {
    result.open.has(cause) == holds(marks, cause, 2 * marks.size - 1, carried.has(cause))
  }

  claim every cause: Cause {
    every position in 0..2 * marks.size {
      result.has(cause, position) == holds(marks, cause, position, carried.has(cause))
    }
  }

  var tracker = Tracker { open: Map.of(carried, cause => (cause, Size(0))) }
  for i, mark in marks {
    // Nothing that's recorded begins or ends after this mark, so passing it can't change the past.
    invariant tracker.is_within(2 * i, 2 * marks.size)
    invariant every cause: Cause {
      tracker.open.has(cause) == holds(marks, cause, 2 * i - 1, carried.has(cause))
    }

    invariant every cause: Cause {
      every position in 0..2 * i {
        tracker.has(cause, position) == holds(marks, cause, position, carried.has(cause))
      }
    }

    tracker.pass(mark, 2 * i, proof_only(2 * marks.size))
  }

  tracker
}

// Moves past the mark at a position, and the angles after it.
fn Tracker.pass(edit self, mark: Mark, at: Size, full_turn: ProofOnly<Int>) {
  proved require at % 2 == 0
    and at + 1 < full_turn <= 2 * Size.max_items()
    and @is_within(at, full_turn)

  claim @is_within(at + 2, full_turn)
  claim every cause: Cause {
    @open.has(cause) == (mark_begins(mark, cause) or (old self).outlasts(mark, cause))
  }

  claim every cause: Cause {
    every position: Size {
      @has(cause, position)
        == if position < at {
          (old self).has(cause, position)
        } else {
          (mark_begins(mark, cause) and position >= at + delay(cause))
            or (old self).outlasts(mark, cause)
        }
    }
  }

  @end(ended_by(mark), at)
  @begin(begun_by(mark), at)
}

// Edges that touch don't cross, and what's exactly the gap away isn't too close. So an event ends
// every overlap that it has a part in.
fn ended_by(mark: Mark) -> List<Cause> {
  claim every cause: Cause { result.has(cause) == mark_ends(mark, cause) }

  var causes = List<Cause>()
  for event in mark {
    match event.kind {
      :touch(_, met) => {
        causes.push(Cause { obstacle: event.obstacle, reason: :wedges })
        for (moving, fixed) in met.ray_pairs() { causes.push(crossing(event, moving, fixed)) }
      }
      :approach(near) => causes.push(nearness(event, near))
      :always_near => causes.push(Cause { obstacle: event.obstacle, reason: :always_near })
    }
  }

  causes
}

fn Tracker.end(edit self, causes: [Cause], end: Size) {
  claim @has_ended(old self, causes, end)

  for i, cause in causes {
    invariant @has_ended(old self, causes[..i], end)

    start = @open.swap_remove(cause) else continue
    @ended.push(Overlap { cause, span: Span { start, end } })
  }
}

fn begun_by(mark: Mark) -> List<Cause> {
  claim every cause: Cause { result.has(cause) == mark_begins(mark, cause) }

  var causes = List<Cause>()
  for i, event in mark {
    invariant every cause: Cause { causes.has(cause) == mark_begins(mark[..i], cause) }

    match event.kind {
      :touch(_, met) => {
        if met.overlaps() {
          causes.push(Cause { obstacle: event.obstacle, reason: :wedges })
        }

        for (moving, fixed) in met.ray_pairs() {
          if will_cross(moving, fixed) and not event.sifted_out.has(edges_of(moving, fixed)) {
            causes.push(crossing(event, moving, fixed))
          }
        }
      }
      :approach(near) => if near.blocks(:counterclockwise) { causes.push(nearness(event, near)) }
      :always_near => causes.push(Cause { obstacle: event.obstacle, reason: :always_near })
    }
  }

  causes
}

fn Tracker.begin(edit self, causes: [Cause], at: Size) {
  proved require at < 2 * Size.max_items()

  claim @ended == old @ended
  claim every cause: Cause {
    if causes.has(cause) {
      @open.get(cause) is some(start) and start == at + delay(cause)
    } else {
      @open.get(cause) == (old @open).get(cause)
    }
  }

  for cause in causes {
    @open[cause] = if cause.reason is :wedges | :always_near { at } else { at + 1 }
  }
}

fn crossing(event: Event, moving: Ray, fixed: Ray) -> Cause {
  Cause { obstacle: event.obstacle, reason: :crossing(edges_of(moving, fixed)) }
}

fn nearness(event: Event, near: Approach) -> Cause {
  Cause { obstacle: event.obstacle, reason: :near(near.corner_of, near.corner, near.edge) }
}

fn always_overlapping(scene: Scene, marks: [Mark]) -> List<Size> {
  proved require scene.has_marks(marks)

  claim every obstacle: Size {
    result.has(obstacle) == is_always_nested(scene, marks, obstacle)
  }

  var is_touched = List.filled(scene.obstacles.size, false)
  for mark in marks {
    for event in mark {
      if event.kind is :touch(_, _) { is_touched[event.obstacle] = true }
    }
  }

  prove every obstacle, flag in is_touched {
    flag == any mark in marks {
      any event in mark { event.obstacle == obstacle and event.kind is :touch(_, _) }
    }
  }

  var found = List<Size>()
  for index, obstacle in scene.obstacles {
    if not is_touched[index] and scene.shape.nests_with(obstacle) { found.push(index) }
  }

  found
}

// The claims' own terms.

pub spec fn is_overlapped(scene: Scene, marks: [Mark], position: Int) -> Bool {
  (any cause: Cause { is_in_force(marks, cause, position) })
    or any obstacle: Size { is_always_nested(scene, marks, obstacle) }
}

spec fn is_always_nested(scene: Scene, marks: [Mark], obstacle: Int) -> Bool {
  0 <= obstacle < scene.obstacles.size
    and (every mark in marks {
      every event in mark { event.obstacle != obstacle or event.kind is not :touch(_, _) }
    })
    and scene.shape.nests_with(scene.obstacles[obstacle])
}

// Whether a cause of overlap is in force at a position, given that the turn is a circle.
spec fn is_in_force(marks: [Mark], cause: Cause, position: Int) -> Bool {
  holds(marks, cause, position, holds(marks, cause, 2 * marks.size - 1, false))
}

spec fn holds(marks: [Mark], cause: Cause, position: Int, before_zero: Bool) -> Bool {
  decreases max(position + 1, 0)

  if not 0 <= position < 2 * marks.size { return before_zero }
  mark = marks[position / 2]
  if position % 2 == delay(cause) and mark_begins(mark, cause) { return true }
  if position % 2 == 0 and mark_ends(mark, cause) { return false }
  holds(marks, cause, position - 1, before_zero)
}

// Wedges overlap at their mark, but edges only cross after theirs, and a corner only gets too
// close after its approach.
spec fn delay(cause: Cause) -> Int {
  if cause.reason is :wedges | :always_near { 0 } else { 1 }
}

spec fn mark_begins(mark: [Event], cause: Cause) -> Bool {
  any event in mark { begins(event, cause) }
}

spec fn mark_ends(mark: [Event], cause: Cause) -> Bool {
  any event in mark { ends(event, cause) }
}

spec fn begins(event: Event, cause: Cause) -> Bool {
  event.obstacle == cause.obstacle and match cause.reason {
    :wedges => event.kind is :touch(_, met) and met.overlaps()
    :crossing(edges) => event.kind is :touch(_, met)
      and not event.sifted_out.has(edges)
      and ((met.shape.first.edge == edges.shape
          and will_cross_edge(met.shape.first, met.obstacle, edges.obstacle))
        or (met.shape.last.edge == edges.shape
          and will_cross_edge(met.shape.last, met.obstacle, edges.obstacle)))
    :nesting => false
    :near(_, _, _) =>
      ends(event, cause) and event.kind is :approach(near) and near.blocks(:counterclockwise)
    :always_near => event.kind is :always_near
  }
}

spec fn will_cross_edge(moving: Ray, fixed: Wedge, edge: Int) -> Bool {
  (fixed.first.edge == edge and will_cross(moving, fixed.first))
    or (fixed.last.edge == edge and will_cross(moving, fixed.last))
}

spec fn ends(event: Event, cause: Cause) -> Bool {
  event.obstacle == cause.obstacle and match cause.reason {
    :wedges => event.kind is :touch(_, _)
    :crossing(edges) => event.kind is :touch(_, met)
      and has_edge(met.shape, edges.shape)
      and has_edge(met.obstacle, edges.obstacle)
    :near(body, corner, edge) => event.kind is :approach(near)
      and near.corner_of == body
      and near.corner == corner
      and near.edge == edge
    :nesting => false
    :always_near => event.kind is :always_near
  }
}

spec fn has_edge(wedge: Wedge, edge: Int) -> Bool {
  wedge.first.edge == edge or wedge.last.edge == edge
}

spec fn lists(overlaps: [Overlap], cause: Cause, position: Int) -> Bool {
  any overlap in overlaps {
    overlap.cause == cause and overlap.span.start <= position < overlap.span.end
  }
}

// An overlap only ever ends at a mark.
pub spec fn fits(span: Span, full_turn: Int) -> Bool {
  span.start < full_turn and span.end % 2 == 0
}
