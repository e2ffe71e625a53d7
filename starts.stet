// The rule for a start that's near a stop.
//
// A start that's in no range, even after whole turns, lies in an overlap between two stops. If just
// one of those is within the tolerance, the start counts as that stop, and otherwise it has no
// place. The same rule says when a notch counts as a stop, and which range a start of 0 is in.

import math { tau }
import ./free { Range, Stop, are_apart, are_within_a_turn, has_zero, range_with }
import ./sweep/seam { almost_tau, earliest_start, end_in_first_turn }

// This is in radians.
const tolerance = 1e-9

// A range's index, and an angle as that range has it.
pub data Place { index: Size, angle: F64 }

// Returns where a start is, which may be some whole turns from how it's given, or the place of the
// stop that it counts as.
pub fn place_among(listed: [Range], start: F64) -> Place? {
  proved require are_apart(listed) and suit_a_start_of_zero(listed)

  spec counted = counted_angle(listed, start)
  claim match result {
    some(place) => place.is_in(listed) and identical(place.angle, counted)
    none => range_with(listed, counted) is none
  }

  if free_place(listed, start) is some(place) { return place }

  // Unlike `floor_mod`, `%` never rounds, so an angle that's just below 0 doesn't become 0.
  rest = start % tau
  across_zero = if rest < 0.0 { min(rest + tau, almost_tau) } else { max(rest - tau, -almost_tau) }
  free_place(listed, rest)
    else free_place(listed, across_zero)
    else only_stop_near(listed, min(rest, across_zero), max(rest, across_zero))
}

fn free_place(listed: [Range], angle: F64) -> Place? {
  Place { index: try listed.find_where(range => range.has(angle)), angle }
}

// Returns the stop that a start in an overlap counts as. The start is given on both sides of 0, a
// whole turn apart. Distances are measured through the overlap, so the far end of a narrow range
// isn't near.
fn only_stop_near(listed: [Range], below_zero: F64, above_zero: F64) -> Place? {
  proved require are_apart(listed) and suit_a_start_of_zero(listed)
  proved require every range in listed { not range.has(below_zero) and not range.has(above_zero) }

  claim match result {
    some(place) => place.is_in(listed)
      and identical(counted_stop(listed, below_zero, above_zero), some(place.angle))
    none => counted_stop(listed, below_zero, above_zero) is none
  }

  if listed.is_empty() { return none }
  last = listed.size - 1

  // The listed lap begins at 0, or where the first range ends if that's earlier. This is the start
  // on that lap, and on the one before.
  (angle, a_lap_before) = if listed[0].high.angle < below_zero < 0.0 {
    (below_zero, below_zero - tau)
  } else {
    (above_zero, below_zero)
  }

  next = listed.find_where(range => angle < range.low.angle) else listed.size
  (behind, past) = if next > 0 {
    (next - 1, angle - listed[next - 1].high.angle)
  } else {
    (last, angle + (tau - listed[last].high.angle))
  }

  (ahead, short) = if next <= last {
    (next, listed[next].low.angle - angle)
  } else {
    (0, listed[0].low.angle - a_lap_before)
  }

  match (past <= tolerance, short <= tolerance) {
    (true, false) => Place { index: behind, angle: listed[behind].high.angle }
    (false, true) => Place { index: ahead, angle: listed[ahead].low.angle }
    (true, true) | (false, false) => none
  }
}

// Returns the angle that a notch has in one range, or none if it's out of that range's reach. A
// notch counts as a stop just as a start does. So rounding can't cost a handle the notch at its end
// stop, and a notch at a thin obstacle doesn't get an angle on each side.
pub fn notch_in(listed: [Range], index: Size, notch: F64) -> F64? {
  proved require are_apart(listed) and suit_a_start_of_zero(listed) and index < listed.size

  claim identical(result, reached(listed, listed[index], notch))
  claim if result is some(angle) { listed[index].has(angle) }

  range = listed[index]
  if range.has(notch) { return notch }
  stop = if notch < range.low.angle { range.low.angle } else { range.high.angle }
  if not (stop - notch).abs() <= tolerance { return none }
  counted = try place_among(listed, notch)
  if counted.angle == stop { stop } else { none }
}

// If a start of 0 counts as the last range's high stop, moves that range a whole turn back.
pub fn with_range_of_zero_first(take ranges: List<Range>) -> List<Range> {
  proved require are_apart(ranges) and are_within_a_turn(ranges) and end_in_first_turn(ranges)

  claim are_apart(result) and are_within_a_turn(result) and suit_a_start_of_zero(result)
  claim has_zero(result) == has_zero(old ranges)
  claim has_range_of_zero_first(result, old ranges)

  last = ranges.size - 1
  is_just_below_zero =
    last >= 0 and tau - ranges[last].high.angle <= tolerance and ranges[0].low.angle > tolerance
  if not is_just_below_zero { return ranges }

  // Rounding mustn't bring its low stop onto the range before it, or near a start of 0.
  previous_end = if last > 0 { ranges[last - 1].high.angle } else { tolerance }
  Range { low, high } = take ranges.remove(last)
  (from, to) = turned_back(low.angle, high.angle, previous_end)
  prove to - tau < from and to < from + tau
  prove every range in ranges { 1e-9 < range.low.angle and range.high.angle <= previous_end }
  prove every range in ranges { range.high.angle - tau <= previous_end - tau }
  prove every range in ranges { to - tau < range.low.angle and to < range.low.angle + tau }
  ranges.insert(0, Range { low: Stop { ..low, angle: from }, high: Stop { ..high, angle: to } })
  ranges
}

// Returns a range's ends a whole turn back, where they're still clear of an angle before them.
fn turned_back(low: F64, high: F64, before: F64) -> (F64, F64) {
  proved require 1e-9 <= before < low <= high < tau and tau - high <= 1e-9

  claim is_a_turn_back(result.0, low) and is_a_turn_back(result.1, high)
  claim -tau < result.0 <= result.1 and -1e-9 <= result.1 < 0.0
  claim before < result.0 + tau and before - tau < result.0 and result.0 + almost_tau > 1e-9

  from = max(low - tau, earliest_start(before))
  (from, max(from, -(tau - high)))
}

// The claims' own terms.

spec fn Place.is_in(self, listed: [Range]) -> Bool {
  @index < listed.size and listed[@index].has(@angle)
}

// An angle that's in no range stands for one that's whole turns away, within a turn of 0. There's
// one of those on each side of 0, and the angle's own side comes first.
pub spec fn listed_angle(listed: [Range], angle: F64) -> F64 {
  if range_with(listed, angle) is not none { return angle }
  if range_with(listed, angle % tau) is not none { return angle % tau }
  other_side_of_zero(angle % tau)
}

pub spec fn other_side_of_zero(rest: F64) -> F64 {
  if rest < 0.0 { min(rest + tau, almost_tau) } else { max(rest - tau, -almost_tau) }
}

// A start that's still in no range stands for a stop, if there's one that it counts as.
pub spec fn counted_angle(listed: [Range], start: F64) -> F64 {
  (rest, angle) = (start % tau, listed_angle(listed, start))
  if range_with(listed, angle) is not none { return angle }
  counted_stop(listed, min(rest, angle), max(rest, angle)) else angle
}

// The start is between the first range and 0, before the first range, between two, or after the
// last.
pub spec fn counted_stop(listed: [Range], below_zero: F64, angle: F64) -> F64? {
  if listed.size == 0 { return none }
  (first, last) = (listed[0].low.angle, listed[listed.size - 1].high.angle)
  if listed[0].high.angle < below_zero < 0.0 {
    (high, next) =
      (listed[0].high.angle, if listed.size > 1 { listed[1].low.angle } else { first + tau })
    one_near(high, below_zero - high, next, next - below_zero)
  } else if angle < first {
    one_near(last, angle + (tau - last), first, first - angle)
  } else if angle <= last {
    high = (try listed.last_where(range => range.high.angle < angle)).high.angle
    low = (try listed.first_where(range => angle < range.low.angle)).low.angle
    one_near(high, angle - high, low, low - angle)
  } else {
    one_near(last, angle - last, first, first - below_zero)
  }
}

spec fn one_near(stop: F64, distance: F64, other: F64, other_distance: F64) -> F64? {
  if (distance <= 1e-9) == (other_distance <= 1e-9) { return none }
  if distance <= 1e-9 { stop } else { other }
}

// A notch is in a range's reach if it's in the range, or is beside a stop that it counts as.
pub spec fn reached(listed: [Range], range: Range, notch: F64) -> F64? {
  if range.has(notch) { return notch }
  stop = if notch < range.low.angle { range.low.angle } else { range.high.angle }
  if (stop - notch).abs() <= 1e-9 and counted_angle(listed, notch) == stop { stop } else { none }
}

// Each range ends from 0 to just before a full turn, and a start of 0 doesn't count as a stop
// that's a whole turn away. So the first may end just below 0, but only if a start of 0 counts as
// that stop.
pub spec fn suit_a_start_of_zero(ranges: [Range]) -> Bool {
  if ranges.size == 0 { return true }
  first = ranges[0]
  (every range in ranges { range.high.angle < tau })
    and not is_a_turn_out(ranges)
    and (first.high.angle >= 0.0
      or (first.high.angle >= -1e-9
        and first.low.angle + almost_tau > 1e-9
        and every i in 1..ranges.size { ranges[i].low.angle > 1e-9 }))
}

// A start of 0 is near the last stop, and no other.
spec fn is_a_turn_out(ranges: [Range]) -> Bool {
  ranges.size > 0
    and ranges[0].low.angle > 1e-9
    and tau - ranges[ranges.size - 1].high.angle <= 1e-9
}

// No range changes but one that's a turn out. That comes first, a whole turn back, with its
// contacts.
pub spec fn has_range_of_zero_first(after: [Range], before: [Range]) -> Bool {
  if not is_a_turn_out(before) { return identical(after, before) }
  last = before[before.size - 1]
  after.size == before.size
    and (every i in 1..after.size { identical(after[i], before[i - 1]) })
    and identical(after[0].low.contacts, last.low.contacts)
    and identical(after[0].high.contacts, last.high.contacts)
    and is_a_turn_back(after[0].low.angle, last.low.angle)
    and is_a_turn_back(after[0].high.angle, last.high.angle)
}

spec fn is_a_turn_back(angle: F64, from: F64) -> Bool { (angle - (from - tau)).abs() <= 1e-14 }
