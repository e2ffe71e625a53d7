// The touches and the approaches in a full turn, in order of angle.

import ../exact/angle { Angle }
import ../exact/grid { Grid, Length }
import ../exact/rotation { Radians }
import ../geometry/approach { Approach, Spacing }
import ../geometry/candidates { Sifting }
import ../geometry/meeting { Direction, EdgePair, Meeting }
import ../geometry/outline { Outline }
import ../geometry/sieve { Estimate }
import ../geometry/touch { Pair, Touch, is_on }

// An angle's float is off by far less than this. Events that are farther apart are put in order by
// their floats, and closer ones exactly.
const too_close_for_floats = 1e-12

pub data Scene {
  shape: Outline,
  obstacles: List<Outline>,
  labels: List<Text>,
  gaps: List<Length>,
  grid: Grid,
  // Only tests change this.
  sifting: Sifting = :crowded,
} where labels.size == obstacles.size and gaps.size == obstacles.size

// An obstacle that has a corner and an edge too close at every angle has no approaches. In their
// place it has one event, at angle 0.
pub type Kind = touch(Touch, Meeting) | approach(Approach) | always_near

// `sifted_out` has the shape's and the obstacle's edges that meet here, but whose other touches may
// be missing. Their crossing mustn't be followed, since nothing might end it.
pub data Event { obstacle: Size, kind: Kind, radians: Radians, sifted_out: List<EdgePair> = [] }

// Whether the least turn would begin an overlap here, or bring a corner too close.
pub fn Event.blocks(self, direction: Direction) -> Bool {
  match @kind {
    :touch(_, met) => met.blocks(direction)
    :approach(near) => near.blocks(direction)
    :always_near => false
  }
}

// All the events at one exact angle.
pub type Mark = List<Event>

pub fn Scene.pair(self, obstacle: Size) -> Pair {
  require obstacle < @obstacles.size

  Pair { shape: @shape, obstacle: @obstacles[obstacle] }
}

pub fn Scene.spacing(self, obstacle: Size) -> Spacing {
  require obstacle < @obstacles.size

  Spacing { shape: @shape, obstacle: @obstacles[obstacle], gap: @gaps[obstacle] }
}

pub fn Scene.angle(self, event: Event) -> Angle {
  proved require @has(event)

  match event.kind {
    :touch(at, _) => :simple(@pair(event.obstacle).rotation(at))
    :approach(near) => @spacing(event.obstacle).angle(near)
    :always_near => Angle.zero()
  }
}

// Returns the marks in counterclockwise order. The first is at angle 0, and only it may be empty.
pub fn Scene.marks(self) -> List<Mark> {
  claim @has_marks(result)

  @in_order(@events())
}

fn Scene.in_order(self, take events: List<Event>) -> List<Mark> {
  proved require @has_all(events)

  claim @has_marks(result)

  // No event is lost, however close it is to another.
  claim every event in old events { is_marked(event, result) }

  events.sort_by(event => event.radians)

  var marks: List<Mark> = [[]]
  var start = 0
  for i, event in events {
    invariant every done in 0..start { is_marked(events[done], marks) }

    if events.get(i + 1) is some(next) and next.radians - event.radians < too_close_for_floats {
      continue
    }

    @add_in_exact_order(events[start..i + 1], edit marks)
    start = i + 1
  }

  marks
}

fn Scene.events(self) -> List<Event> {
  claim @has_all(result)

  var events = List<Event>()
  for obstacle in 0..@obstacles.size {
    pair = @pair(obstacle)
    chosen = candidates.touching(pair.shape, pair.obstacle, @sifting)
    for touch in pair.touches(chosen) {
      rotation = pair.rotation(touch)
      meeting = pair.meeting(touch, rotation)
      events.push(Event {
        obstacle,
        kind: :touch(touch, meeting),
        radians: rotation.radians(),
        sifted_out: chosen.sifted_out(meeting),
      })
    }

    if not @gaps[obstacle].units.is_zero() {
      events.append(@gap_events(obstacle, chosen.overlapped))
    }
  }

  events
}

fn Scene.gap_events(self, obstacle: Size, overlapped: [Estimate]) -> List<Event> {
  proved require obstacle < @obstacles.size

  claim @has_all(result)

  spacing = @spacing(obstacle)
  found = spacing.approaches(overlapped, @sifting)
    else return [Event { obstacle, kind: :always_near, radians: 0.0 }]
  found.map(near => {
    Event { obstacle, kind: :approach(near), radians: spacing.angle(near).radians() }
  })
}

fn Scene.add_in_exact_order(self, events: [Event], edit marks: List<Mark>) {
  proved require @has_all(events) and @has_marks(marks)

  claim @has_marks(marks)
  claim every event in events { is_marked(event, marks) }
  claim every event: Event { not is_marked(event, old marks) or is_marked(event, marks) }

  angles = events.map(event => @angle(event))
  var order = List.filled_by(events.size, i => i)
  order.sort_with((a, b) => angles[a].compare(angles[b]) < 0)

  for place, i in order {
    invariant every done in 0..place { is_marked(events[order[done]], marks) }

    is_tie = angles[i].is_zero() or (place > 0 and angles[i].compare(angles[order[place - 1]]) == 0)
    if is_tie { marks[marks.size - 1].push(events[i]) } else { marks.push([events[i]]) }
  }
}

// The claims' own terms.

// Every obstacle, corner and edge that the event names is in the scene.
pub spec fn Scene.has(self, event: Event) -> Bool {
  event.obstacle < @obstacles.size and match event.kind {
    :touch(at, met) => @pair(event.obstacle).has(at)
      and is_on(met.shape, @shape)
      and is_on(met.obstacle, @obstacles[event.obstacle])
    :approach(near) => @spacing(event.obstacle).has(near)
    :always_near => true
  }
}

pub spec fn Scene.has_all(self, events: [Event]) -> Bool {
  every event in events { @has(event) }
}

pub spec fn Scene.has_marks(self, marks: [Mark]) -> Bool {
  marks.size > 0 and every mark in marks { @has_all(mark) }
}

spec fn is_marked(event: Event, marks: [Mark]) -> Bool {
  any mark in marks {
    any other in mark { identical(other, event) }
  }
}
