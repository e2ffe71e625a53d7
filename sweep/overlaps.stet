// Goes once around the marks, and finds where each obstacle overlaps the shape.
//
// Nothing changes between one mark and the next, so a full turn is a row of positions: 2 * i is
// mark i, and 2 * i + 1 is all the angles between it and the next mark.
//
// Two polygons overlap if two of their edges cross. If none do, and the outlines touch, they
// overlap just if the wedges at some touch do. That overlap lasts until the two next touch.

import ../geometry/meeting { Ray, will_cross }
import ./events { Event, Mark, Scene }
import ./spans { Span }

pub data Overlap { obstacle: Size, span: Span }

// A crossing has the shape's edge, and then the obstacle's.
type Reason = crossing(Size, Size) | wedges
data Cause { obstacle: Size, reason: Reason }

// `open` has the position where each overlap that hasn't ended yet began.
type Tracker { open: Map<Cause, Size> = Map(), ended: List<Overlap> = [] }

// The spans may cover each other, and are in no particular order.
pub fn find(scene: Scene, marks: [Mark]) -> List<Overlap> {
  full_turn = 2 * marks.size
  var tracker = Tracker {}
  for i, mark in marks {
    for event in mark { tracker.end_overlaps(event, 2 * i) }
    for event in mark { tracker.begin_overlaps(event, 2 * i) }
  }

  // What's still open carries on past angle 0, and ends on a second lap.
  for cause, edit start in tracker.open {
    tracker.ended.push(Overlap { obstacle: cause.obstacle, span: Span { start, end: full_turn } })
    start = 0
  }

  for i, mark in marks {
    for event in mark { tracker.end_overlaps(event, 2 * i) }
  }

  for obstacle in always_overlapping(scene, marks) {
    tracker.ended.push(Overlap { obstacle, span: Span { start: 0, end: full_turn } })
  }

  tracker.ended
}

// Edges that touch don't cross, so an event ends every overlap that it has a part in.
fn Tracker.end_overlaps(edit self, event: Event, position: Size) {
  @end(Cause { obstacle: event.obstacle, reason: :wedges }, position)
  for (moving, fixed) in ray_pairs(event) { @end(crossing(event, moving, fixed), position) }
}

fn Tracker.end(edit self, cause: Cause, end: Size) {
  start = @open.swap_remove(cause) else return
  @ended.push(Overlap { obstacle: cause.obstacle, span: Span { start, end } })
}

fn Tracker.begin_overlaps(edit self, event: Event, position: Size) {
  if event.meeting.overlaps() {
    @open[Cause { obstacle: event.obstacle, reason: :wedges }] = position
  }

  for (moving, fixed) in ray_pairs(event) {
    if will_cross(moving, fixed) { @open[crossing(event, moving, fixed)] = position + 1 }
  }
}

fn crossing(event: Event, moving: Ray, fixed: Ray) -> Cause {
  Cause { obstacle: event.obstacle, reason: :crossing(moving.edge, fixed.edge) }
}

fn ray_pairs(event: Event) -> [(Ray, Ray); 4] {
  (moving, fixed) = (event.meeting.shape, event.meeting.obstacle)
  [
    (moving.first, fixed.first),
    (moving.first, fixed.last),
    (moving.last, fixed.first),
    (moving.last, fixed.last),
  ]
}

// If two outlines never touch, a circle about the pivot separates them. The outer polygon then
// holds either all of that circle, with the inner polygon, or none of it.
fn always_overlapping(scene: Scene, marks: [Mark]) -> List<Size> {
  var is_touched = List.filled(scene.obstacles.size, false)
  for mark in marks {
    for event in mark { is_touched[event.obstacle] = true }
  }

  var found = List<Size>()
  for index, obstacle in scene.obstacles {
    if is_touched[index] { continue }
    is_shape_outer = scene.shape.outer_radius().compare(obstacle.outer_radius()) > 0
    outer = if is_shape_outer { scene.shape } else { obstacle }
    if outer.surrounds_pivot() { found.push(index) }
  }

  found
}
