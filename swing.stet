// Finds how far a polygon can turn about a pivot before it meets an obstacle, what stops it, and
// all the angles at which it's free.
//
// Angles are in radians. The shape as it's given is at angle 0, and a positive angle turns it
// counterclockwise, from the x axis toward the y axis. Touching is allowed, and overlap isn't.
// Being nearer to an obstacle than its gap counts as overlap, and being exactly that far doesn't.

pub module

part assembly, proofs/laws, proofs/settling, proofs/starts, proofs/terms

// Every index, sum and `where` is proved. `stet review --guards` lists the calls of `panic`.
must only panic explicitly

import math { tau }
import ./exact/grid
import ./free
import ./geometry/meeting
import ./geometry/polygon
import ./input
import ./notches { NotchCount, beside, is_notch }
import ./starts { Place, notch_in, place_among, reached }
import ./sweep/arcs { Arc }
import ./sweep/events { Mark, Scene }
import ./sweep/overlaps
import ./sweep/ranges
import ./sweep/seam { almost_tau }
import ./sweep/spans { Span, covers }

// A coordinate means exactly the decimal that it prints as.
pub type Point = grid.Point
pub type Obstacle = input.Obstacle
pub type ObstacleName = input.ObstacleName
pub type Invalid = input.Invalid
pub type Flaw = polygon.Flaw
pub type Free = free.Free
pub type Range = free.Range
pub type Stop = free.Stop
pub type Contact = free.Contact
pub type Body = free.Body
pub type Turn = free.Turn
pub type Direction = meeting.Direction

pub type Refused = starts_in_overlap | angle_not_finite

pub Refused is Shown {
  fn text(self) -> Text {
    match self {
      :starts_in_overlap => "the shape overlaps an obstacle or is too close to one before it turns"
      :angle_not_finite => "an angle isn't finite"
    }
  }
}

pub data BadNotches { count: Int }

pub BadNotches is Shown {
  fn text(self) -> Text {
    "a full turn may have from 1 to 1,000,000 notches, and not {@count}"
  }
}

// One shape's whole turn about one pivot.
pub type Swing {
  pub readonly free: Free,
  // The obstacles that overlap the shape at angle 0, in the order they were given.
  pub readonly overlapping: List<ObstacleName>,
  // Those that it's too close to there without overlapping, in the same order.
  pub readonly too_close: List<ObstacleName>,
}
  // The ranges are in rising order, and no angle is listed twice, even a whole turn apart.
  claim if @free is :ranges(listed) { free.are_apart(listed) and free.are_within_a_turn(listed) }
  // Each ends from 0 to just before a full turn, unless a start of 0 counts as a stop just below 0.
  claim if @free is :ranges(listed) { starts.suit_a_start_of_zero(listed) }
  // Angle 0 is free, and is in the first range, just if neither list names an obstacle.
  claim (@overlapping.is_empty() and @too_close.is_empty()) == match @free {
    :everywhere => true
    :ranges(listed) => free.has_zero(listed)
  }

// Each polygon may be concave and may wind either way, but mustn't cross or touch itself. Obstacles
// may overlap each other, and the pivot may be anywhere.
pub fn Swing.new(shape: [Point], pivot: Point, obstacles: [Obstacle]) -> Swing fails Invalid {
  scene = input.checked_scene(shape, pivot, obstacles)
  Swing.from_marks(scene, scene.marks())
}

// Returns what first stops a turn from the angle `start`, or none if the shape can spin forever.
// A start near a stop counts as it does for `turn`.
pub fn Swing.first_stop(self, direction: Direction, start: F64 = 0.0) -> Stop? fails Refused {
  claim if not start.is_finite() {
    fails :angle_not_finite
  } else if @free is :everywhere {
    succeeds and result is none
  } else if @range_with(@counted_angle(start)) is some(range) {
    succeeds
      and identical(result, some(if direction is :clockwise { range.low } else { range.high }))
  } else {
    fails :starts_in_overlap
  }

  if not start.is_finite() { fail :angle_not_finite }
  :ranges(listed) = @free else return none
  Place { index, .. } = place_among(listed, start) else fail :starts_in_overlap
  match direction {
    :clockwise => listed[index].low
    :counterclockwise => listed[index].high
  }
}

// Turns from the angle `start` by any amount, or as far as the shape can go. To turn it again, pass
// the angle where it ended as the next start. That's exact, unlike rotating its corners yourself.
// A start that's in an overlap counts as the stop at either end of it, if just one is within 1e-9.
pub fn Swing.turn(self, amount: F64, start: F64 = 0.0) -> Turn fails Refused {
  spec from = @counted_angle(start)

  // However large the turn is, the shape never leaves the range that it starts in.
  claim if succeeds and @range_with(from) is some(range) {
    range.low.angle <= result.angle <= range.high.angle
  }

  // However thin an obstacle is, a shape that can overlap it never makes a full turn.
  claim if succeeds and @free is :ranges(_) and amount.abs() >= tau {
    not result.stopped_by.is_empty()
  }

  // No turn ends at an angle that isn't free.
  claim if succeeds {
    @free is :everywhere or @range_with(result.angle) is not none
  }

  // A turn that fits is made in full. Any other ends at the stop that it was heading for.
  claim if not (start + amount).is_finite() {
    fails :angle_not_finite
  } else if @free is :everywhere {
    succeeds and is_full(result, start + amount)
  } else if @range_with(from) is some(range) {
    succeeds
      and if from + amount > range.high.angle {
        ends_at(result, range.high)
      } else if from + amount < range.low.angle {
        ends_at(result, range.low)
      } else {
        is_full(result, from + amount)
      }
  } else {
    fails :starts_in_overlap
  }

  if not (start + amount).is_finite() { fail :angle_not_finite }
  :ranges(listed) = @free else return Turn { angle: start + amount, stopped_by: [] }
  Place { index, angle: listed_start } = place_among(listed, start) else fail :starts_in_overlap
  Range { low, high } = listed[index]
  target = listed_start + amount
  proof full_turn_leaves(low.angle, high.angle, listed_start, amount)
  if target > high.angle { return Turn { angle: high.angle, stopped_by: high.contacts } }
  if target < low.angle { return Turn { angle: low.angle, stopped_by: low.contacts } }
  Turn { angle: target, stopped_by: [] }
}

// Makes a `turn`, and then settles into the nearest notch that no stop keeps it from. If its range
// has no notch, it stays where the turn ended. `notches` is how many a full turn has, evenly
// spaced from angle 0. The contacts are those of the turn, before it settled.
pub fn Swing.turn_to_notch(self, amount: F64, notches: Int, start: F64 = 0.0) -> Turn
    fails Refused | BadNotches {
  // The turn is made or refused as it is without notches, and has the same contacts.
  claim if not 1 <= notches <= 1_000_000 {
    fails BadNotches
  } else if @turn(amount, start) returns plain {
    succeeds
      and identical(result.stopped_by, plain.stopped_by)
      and result.angle == @settled(plain.angle, amount, notches)
  } else if (start + amount).is_finite() {
    fails :starts_in_overlap
  } else {
    fails :angle_not_finite
  }

  // Settling never takes the shape into an overlap, or through one.
  claim if succeeds {
    @free is :everywhere
      or (@range_with(@counted_angle(start)) is some(range) and range.has(result.angle))
  }

  count = NotchCount.of(notches) else fail BadNotches { count: notches }
  Turn { angle: end, stopped_by } = take @turn(amount, start)
  (nearer, other) = beside(end, amount, count)
  :ranges(listed) = @free else return Turn { angle: nearer, stopped_by }

  // The end is in the range, so if neither notch beside it is, then no notch is.
  Place { index, .. } = place_among(listed, end) else never
  angle = notch_in(listed, index, nearer) else notch_in(listed, index, other) else end
  Turn { angle, stopped_by }
}
