// Finds how far a polygon can turn about a pivot before it meets an obstacle, what stops it, and
// all the angles at which it's free.
//
// Angles are in radians. The shape as it's given is at angle 0, and a positive angle turns it
// counterclockwise, from the x axis toward the y axis. Touching is allowed, and overlap isn't.
// Being nearer to an obstacle than its gap counts as overlap, and being exactly that far doesn't.

pub module

part proofs/settling, proofs/starts

// Every index, sum and `where` is proved. README.md lists the calls of `panic` that are left.
must only panic explicitly

import math { tau }
import ./exact/grid
import ./free
import ./geometry/meeting
import ./geometry/polygon
import ./input
import ./notches { NotchCount, beside, is_notch }
import ./sweep/arcs { Arc }
import ./sweep/events { Mark, Scene }
import ./sweep/overlaps
import ./sweep/ranges
import ./sweep/seam { almost_tau, start_tolerance }
import ./sweep/spans { Span, covers }

// A coordinate means exactly the decimal that it prints as.
pub type Point = grid.Point
pub type Obstacle = input.Obstacle
pub type ObstacleName = input.ObstacleName
pub type Invalid = input.Invalid
pub type Flaw = polygon.Flaw
pub type Free = free.Free
pub type Range = free.Range
pub type Stop = free.Stop
pub type Contact = free.Contact
pub type Body = free.Body
pub type Turn = free.Turn
pub type Direction = meeting.Direction

pub type Refused = starts_in_overlap | angle_not_finite

pub Refused is Shown {
  fn text(self) -> Text {
    match self {
      :starts_in_overlap => "the shape overlaps an obstacle or is too close to one before it turns"
      :angle_not_finite => "an angle isn't finite"
    }
  }
}

pub data BadNotches { count: Int }

pub BadNotches is Shown {
  fn text(self) -> Text {
    "a full turn may have from 1 to 1,000,000 notches, and not {@count}"
  }
}

// One shape's whole turn about one pivot.
pub type Swing {
  pub readonly free: Free,
  // The obstacles that overlap the shape at angle 0, in the order they were given.
  pub readonly overlapping: List<ObstacleName>,
  // Those that it's too close to there without overlapping, in the same order.
  pub readonly too_close: List<ObstacleName>,
}
  // The ranges are in rising order, and no angle is listed twice, even a whole turn apart.
  claim if @free is :ranges(listed) { free.are_apart(listed) and free.are_within_a_turn(listed) }
  // Each ends from 0 to just before a full turn, unless a start of 0 counts as a stop just below 0.
  claim if @free is :ranges(listed) { seam.begin_at_zero(listed) }
  // Angle 0 is free, and is in the first range, just if neither list names an obstacle.
  claim (@overlapping.is_empty() and @too_close.is_empty()) == match @free {
    :everywhere => true
    :ranges(listed) => free.has_zero(listed)
  }

// Each polygon may be concave and may wind either way, but mustn't cross or touch itself. Obstacles
// may overlap each other, and the pivot may be anywhere.
pub fn Swing.new(shape: [Point], pivot: Point, obstacles: [Obstacle]) -> Swing fails Invalid {
  scene = input.checked_scene(shape, pivot, obstacles)
  Swing.from_marks(scene, scene.marks())
}

fn Swing.from_marks(scene: Scene, marks: [Mark]) -> Swing {
  proved require scene.has_marks(marks)

  // However thin an overlap is, it keeps the shape from spinning, and no range has it.
  claim (result.free is :everywhere)
    == every position in 0..2 * marks.size { not overlaps.is_overlapped(scene, marks, position) }
  claim if result.free is :ranges(listed) {
    any free_arcs: List<Arc> {
      are_free(free_arcs, scene, marks) and any rounded: List<Range> {
        ranges.are_rounded(rounded, free_arcs, scene, marks) and any opened: List<Range> {
          seam.are_opened(opened, rounded) and seam.are_from_zero(listed, opened)
        }
      }
    }
  }

  claim (result.overlapping.is_empty() and result.too_close.is_empty())
    != overlaps.is_overlapped(scene, marks, 0)

  found = overlaps.find(scene, marks)
  blocked = found.map(overlap => overlap.span)
  prove are_overlaps(blocked, scene, marks)
  between = arcs.between(blocked, marks.size)
  at_start = found.filter(overlap => overlap.span.has(0)).map(overlap => overlap.cause)
  overlapped =
    Set.of(at_start.filter(cause => overlaps.is_real(cause.reason)).map(cause => cause.obstacle))
  only_near = Set.of(at_start.map(cause => cause.obstacle)).difference(overlapped)
  Swing {
    free: if between is some(listed) {
      :ranges(seam.from_zero(seam.opened(ranges.from_arcs(scene, marks, listed))))
    } else {
      :everywhere
    },
    overlapping: names_of(overlapped, scene),
    too_close: names_of(only_near, scene),
  }
}

fn names_of(obstacles: Set<Size>, scene: Scene) -> List<ObstacleName> {
  proved require every obstacle in obstacles { obstacle < scene.labels.size }

  obstacles.keys()
    .sorted()
    .map(obstacle => ObstacleName { obstacle, label: scene.labels[obstacle] })
}

// Returns what first stops a turn from the angle `start`, or none if the shape can spin forever.
// A start near a stop counts as it does for `turn`.
pub fn Swing.first_stop(self, direction: Direction, start: F64 = 0.0) -> Stop? fails Refused {
  claim if not start.is_finite() {
    fails :angle_not_finite
  } else if @free is :everywhere {
    succeeds and result is none
  } else if @range_with(@counted_angle(start)) is some(range) {
    succeeds
      and identical(result, some(if direction is :clockwise { range.low } else { range.high }))
  } else {
    fails :starts_in_overlap
  }

  if not start.is_finite() { fail :angle_not_finite }
  :ranges(listed) = @free else return none
  (index, _) = place_among(listed, start)
  match direction {
    :clockwise => listed[index].low
    :counterclockwise => listed[index].high
  }
}

// Turns from the angle `start` by any amount, or as far as the shape can go. To turn it again, pass
// the angle where it ended as the next start. That's exact, unlike rotating its corners yourself.
// A start that's in an overlap counts as the stop at either end of it, if just one is within 1e-9.
pub fn Swing.turn(self, amount: F64, start: F64 = 0.0) -> Turn fails Refused {
  spec from = @counted_angle(start)

  // However large the turn is, the shape never leaves the range that it starts in.
  claim if succeeds and @range_with(from) is some(range) {
    range.low.angle <= result.angle <= range.high.angle
  }

  // However thin an obstacle is, a shape that can overlap it never makes a full turn.
  claim if succeeds and @free is :ranges(_) and amount.abs() >= tau {
    not result.stopped_by.is_empty()
  }

  // No turn ends at an angle that isn't free.
  claim if succeeds {
    @free is :everywhere or @range_with(result.angle) is not none
  }

  // A turn that fits is made in full. Any other ends at the stop that it was heading for.
  claim if not (start + amount).is_finite() {
    fails :angle_not_finite
  } else if @free is :everywhere {
    succeeds and is_full(result, start + amount)
  } else if @range_with(from) is some(range) {
    succeeds
      and if from + amount > range.high.angle {
        ends_at(result, range.high)
      } else if from + amount < range.low.angle {
        ends_at(result, range.low)
      } else {
        is_full(result, from + amount)
      }
  } else {
    fails :starts_in_overlap
  }

  if not (start + amount).is_finite() { fail :angle_not_finite }
  :ranges(listed) = @free else return Turn { angle: start + amount, stopped_by: [] }
  (index, listed_start) = place_among(listed, start)
  Range { low, high } = listed[index]
  target = listed_start + amount
  proof full_turn_leaves(low.angle, high.angle, listed_start, amount)
  if target > high.angle { return Turn { angle: high.angle, stopped_by: high.contacts } }
  if target < low.angle { return Turn { angle: low.angle, stopped_by: low.contacts } }
  Turn { angle: target, stopped_by: [] }
}

// Makes a `turn`, and then settles into the nearest notch that no stop keeps it from. If its range
// has no notch, it stays where the turn ended. `notches` is how many a full turn has, evenly
// spaced from angle 0. The contacts are those of the turn, before it settled.
pub fn Swing.turn_to_notch(self, amount: F64, notches: Int, start: F64 = 0.0) -> Turn
    fails Refused | BadNotches {
  // The turn is made or refused as it is without notches, and has the same contacts.
  claim if not 1 <= notches <= 1_000_000 {
    fails BadNotches
  } else if @turn(amount, start) returns plain {
    succeeds
      and identical(result.stopped_by, plain.stopped_by)
      and result.angle == @settled(plain.angle, amount, notches)
  } else if (start + amount).is_finite() {
    fails :starts_in_overlap
  } else {
    fails :angle_not_finite
  }

  // Settling never takes the shape into an overlap, or through one.
  claim if succeeds {
    @free is :everywhere
      or (@range_with(@counted_angle(start)) is some(range) and range.has(result.angle))
  }

  count = NotchCount.of(notches) else fail BadNotches { count: notches }
  Turn { angle: end, stopped_by } = take @turn(amount, start)
  (nearer, other) = beside(end, amount, count)
  :ranges(listed) = @free else return Turn { angle: nearer, stopped_by }

  // The end is in the range, so if neither notch beside it is, then no notch is.
  (index, _) = place_among(listed, end)
  angle = @notch_in(listed[index], nearer) else @notch_in(listed[index], other) else end
  Turn { angle, stopped_by }
}

// Returns the angle that a notch has in one range, or none if it's out of that range's reach. A
// notch counts as a stop just as a start does. So rounding can't cost a handle the notch at its end
// stop, and a notch at a thin obstacle doesn't get an angle on each side.
fn Swing.notch_in(self, range: Range, notch: F64) -> F64? {
  proved require @free is :ranges(listed)
    and any i in 0..listed.size { identical(listed[i], range) }

  claim identical(result, @reached(range, notch))
  claim if result is some(angle) { range.has(angle) }

  if range.has(notch) { return notch }
  stop = if notch < range.low.angle { range.low.angle } else { range.high.angle }
  if not (stop - notch).abs() <= start_tolerance { return none }
  counted = @turn(0.0, start: notch) catch _ { return none }
  proof standing_still(self, notch)
  prove counted.angle == @counted_angle(notch)
  if counted.angle == stop { stop } else { none }
}

// Returns which range an angle is in, and the angle as that range has it, which may differ by some
// whole turns. An angle that counts as a stop gets that stop's range and angle.
fn place_among(listed: [Range], angle: F64) -> (Size, F64) fails Refused {
  proved require free.are_apart(listed) and seam.begin_at_zero(listed)

  claim if succeeds { result.0 < listed.size and listed[result.0].has(result.1) }

  if listed.find_where(range => range.has(angle)) is some(index) { return (index, angle) }

  // Unlike `floor_mod`, `%` never rounds, so an angle that's just below 0 doesn't become 0.
  rest = angle % tau
  across_zero = if rest < 0.0 { min(rest + tau, almost_tau) } else { max(rest - tau, -almost_tau) }
  for same in [rest, across_zero] {
    if listed.find_where(range => range.has(same)) is some(index) { return (index, same) }
  }

  only_stop_near(listed, min(rest, across_zero), max(rest, across_zero))
    else fail :starts_in_overlap
}

// Returns the range and the angle of the stop that a start in an overlap counts as. The start is
// given on both sides of 0, a whole turn apart. Distances are measured through the overlap, so the
// far end of a narrow range isn't near.
fn only_stop_near(listed: [Range], below_zero: F64, angle: F64) -> (Size, F64)? {
  proved require free.are_apart(listed) and seam.begin_at_zero(listed)
  proved require every range in listed { not range.has(angle) }

  claim match result {
    some((index, stop)) => index < listed.size
      and listed[index].has(stop)
      and identical(counted_stop(listed, below_zero, angle), some(stop))
    none => counted_stop(listed, below_zero, angle) is none
  }

  if listed.is_empty() { return none }

  // If the first range ends below 0, then 0 counts as that stop, and this start is nearer still.
  if listed[0].high.angle < below_zero < 0.0 { return (0, listed[0].high.angle) }
  last = listed.size - 1
  (behind, past) = match listed.find_last_where(range => range.high.angle < angle) {
    some(index) => (index, angle - listed[index].high.angle)
    none => (last, angle + (tau - listed[last].high.angle))
  }

  (ahead, short) = match listed.find_where(range => angle < range.low.angle) {
    some(index) => (index, listed[index].low.angle - angle)
    none => (0, listed[0].low.angle - below_zero)
  }

  match (past <= start_tolerance, short <= start_tolerance) {
    (true, false) => (behind, listed[behind].high.angle)
    (false, true) => (ahead, listed[ahead].low.angle)
    (true, true) | (false, false) => none
  }
}

// The claims' own terms.

spec fn are_free(free_arcs: [Arc], scene: Scene, marks: [Mark]) -> Bool {
  any blocked: List<Span> {
    are_overlaps(blocked, scene, marks) and arcs.are_left_by(free_arcs, blocked, 2 * marks.size)
  }
}

spec fn are_overlaps(blocked: [Span], scene: Scene, marks: [Mark]) -> Bool {
  every position in 0..2 * marks.size {
    covers(blocked, position) == overlaps.is_overlapped(scene, marks, position)
  }
}

spec fn Swing.range_with(self, angle: F64) -> Range? {
  :ranges(listed) = @free else return none
  listed.first_where(range => range.low.angle <= angle <= range.high.angle)
}

// An angle that's in no range stands for one that's whole turns away, within a turn of 0. There's
// one of those on each side of 0, and the angle's own side comes first.
spec fn Swing.listed_angle(self, angle: F64) -> F64 {
  if @range_with(angle) is not none { return angle }
  if @range_with(angle % tau) is not none { return angle % tau }
  other_side_of_zero(angle % tau)
}

spec fn other_side_of_zero(rest: F64) -> F64 {
  if rest < 0.0 { min(rest + tau, almost_tau) } else { max(rest - tau, -almost_tau) }
}

// A start that's still in no range stands for a stop, if there's one that it counts as.
spec fn Swing.counted_angle(self, start: F64) -> F64 {
  (rest, angle) = (start % tau, @listed_angle(start))
  :ranges(listed) = @free else return angle
  if @range_with(angle) is not none { return angle }
  counted_stop(listed, min(rest, angle), max(rest, angle)) else angle
}

// The start is between the first range and 0, before the first range, between two, or after the
// last.
spec fn counted_stop(listed: [Range], below_zero: F64, angle: F64) -> F64? {
  if listed.size == 0 { return none }
  (first, last) = (listed[0].low.angle, listed[listed.size - 1].high.angle)
  if listed[0].high.angle < below_zero < 0.0 {
    (high, next) =
      (listed[0].high.angle, if listed.size > 1 { listed[1].low.angle } else { first + tau })
    one_near(high, below_zero - high, next, next - below_zero)
  } else if angle < first {
    one_near(last, angle + (tau - last), first, first - angle)
  } else if angle <= last {
    high = (try listed.last_where(range => range.high.angle < angle)).high.angle
    low = (try listed.first_where(range => angle < range.low.angle)).low.angle
    one_near(high, angle - high, low, low - angle)
  } else {
    one_near(last, angle - last, first, first - below_zero)
  }
}

spec fn one_near(stop: F64, distance: F64, other: F64, other_distance: F64) -> F64? {
  if (distance <= 1e-9) == (other_distance <= 1e-9) { return none }
  if distance <= 1e-9 { stop } else { other }
}

// The shape takes the nearer of the notches beside it, or else the other, or else stays.
spec fn Swing.settled(self, end: F64, amount: F64, count: NotchCount) -> F64 {
  if not end.is_finite() { return end }
  (nearer, other) = beside(end, amount, count)
  range = @range_with(end) else return nearer
  @reached(range, nearer) else @reached(range, other) else end
}

// A notch is in a range's reach if it's in the range, or is beside a stop that it counts as.
spec fn Swing.reached(self, range: Range, notch: F64) -> F64? {
  if range.has(notch) { return notch }
  stop = if notch < range.low.angle { range.low.angle } else { range.high.angle }
  if (stop - notch).abs() <= 1e-9 and @counted_angle(notch) == stop { stop } else { none }
}

// The angle depends on nothing but which notch it is. Only a range with no notch is excused.
spec fn Swing.is_settled(self, angle: F64, count: NotchCount) -> Bool {
  range = @range_with(angle) else return is_notch(angle, count)
  (any notch: F64 { is_notch(notch, count) and @stands_for(angle, notch) })
    or every notch: F64 { not (is_notch(notch, count) and range.has(notch)) }
}

spec fn Swing.stands_for(self, angle: F64, notch: F64) -> Bool {
  angle == @counted_angle(notch) and (angle == notch or (angle - notch).abs() <= 1e-9)
}

spec fn is_whole_turns_from(angle: F64, other: F64) -> Bool {
  is_near(angle, other)
    or is_near(angle, other + tau)
    or is_near(angle, other + 2.0 * tau)
    or is_near(angle, other - tau)
}

spec fn is_near(angle: F64, other: F64) -> Bool { (angle - other).abs() <= 1e-9 + 1e-13 }

spec fn is_full(turn: Turn, target: F64) -> Bool {
  turn.angle == target and turn.stopped_by.is_empty()
}

spec fn ends_at(turn: Turn, stop: Stop) -> Bool {
  turn.angle == stop.angle and identical(turn.stopped_by, stop.contacts)
}

proof fn full_turn_leaves(low: F64, high: F64, start: F64, amount: F64) {
  require low <= start <= high and high < low + tau and high - tau < low
  require amount.is_finite()

  claim if amount >= tau { start + amount > high }
  claim if amount <= -tau { start + amount < low }

  prove low.is_finite() and high.is_finite() and start.is_finite()
  prove high - tau == high + -tau
  prove low + tau <= start + tau and start + -tau <= high + -tau
}

// A start that's accepted is moved by whole turns, and otherwise by no more than 1e-9 and rounding.
pub proof fn start_stays_near(found: Swing, start: F64) {
  // This holds for every finite start, but the prover can't follow `%`.
  require (start % tau).abs() < tau

  spec from = found.counted_angle(start)
  claim from == start or is_whole_turns_from(from, start % tau)

  :ranges(listed) = found.free else {
    across_zero_is_near(start % tau, found.listed_angle(start))
    return
  }

  (rest, angle) = (start % tau, found.listed_angle(start))
  if found.range_with(start) is not none { return }
  if found.range_with(rest) is not none { return }
  across_zero_is_near(rest, angle)
  if found.range_with(angle) is not none { return }
  (below, above) = (min(rest, angle), max(rest, angle))
  stop = counted_stop(listed, below, above) else return
  prove not listed[0].has(below)
  stop_is_near(listed, below, above, stop)
  laps_add_up(rest, angle, stop)
}

// A turn from 0 that isn't stopped ends at its amount, and never a whole turn from it.
pub proof fn turn_from_zero_ends_at_its_amount(found: Swing, amount: F64, start: F64) {
  require start == 0.0

  claim if found.turn(amount, start) returns turn and turn.stopped_by.is_empty() {
    is_near(turn.angle, amount)
  }

  if found.free is :everywhere { return }
  from = found.counted_angle(start)
  range = found.range_with(from) else return
  zero_stays_near(found, start)
  if range.has(from + amount) { sum_is_near(from, amount) }
}

// A shape ends in a notch, at the one angle that the notch has, unless its range has none.
pub proof fn shape_ends_in_a_notch(found: Swing, amount: F64, count: Int, start: F64) {
  require 1 <= count <= 1_000_000

  claim if found.turn_to_notch(amount, count, start) returns turn {
    found.is_settled(turn.angle, count)
  }

  if found.turn_to_notch(amount, count, start) returns turn
      and found.turn(amount, start) returns plain {
    settles_in_a_notch(found, plain.angle, amount, count, turn.angle)
  }
}

// A shape that has settled stays where it is, if it's turned by 0 with the same notches.
pub proof fn settled_shape_stays(found: Swing, amount: F64, count: Int, start: F64) {
  require 1 <= count <= 1_000_000

  claim if found.turn_to_notch(amount, count, start) returns turn {
    found.turn_to_notch(0.0, count, turn.angle) returns again and is_full(again, turn.angle)
  }

  if found.turn_to_notch(amount, count, start) returns turn
      and found.turn(amount, start) returns plain {
    free_start_stays(found, turn.angle)
    if found.turn(0.0, turn.angle) returns still {
      settles_once(found, plain.angle, amount, count, still.angle)
    }
  }
}
