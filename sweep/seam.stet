// Where the last range meets the first, a whole turn apart. This keeps the two clear of each other,
// and lists the range that a start of 0 belongs to first.
//
// If the overlap between them is too thin for floats to show, rounding closes it up. One angle
// would then be on both sides of an obstacle.

import math { tau }
import ../free { Range, Stop, are_apart, are_within_a_turn, has_zero }

// No range reaches farther from 0 than this.
pub const almost_tau = tau.nextafter(0.0)

// A start that's in an overlap counts as a stop that's within this many radians of it.
pub const start_tolerance = 1e-9

// Moves the ends that are in the way, and leaves the others alone.
pub fn opened(ranges: [Range]) -> List<Range> {
  proved require are_apart(ranges) and every range in ranges { range.high.angle >= 0.0 }

  claim are_apart(result) and are_within_a_turn(result) and end_in_first_turn(result)
  claim has_zero(result) == has_zero(ranges)
  claim are_opened(result, ranges)

  if ranges.is_empty() { return [] }
  earliest = earliest_start(min(ranges[ranges.size - 1].high.angle, floats_before_tau(1)))
  List.filled_by(ranges.size, i => {
    // Each later range needs a float of its own too.
    latest = floats_before_tau(ranges.size - i)
    Range { low, high } = ranges[i]
    Range {
      low: Stop { ..low, angle: low.angle.clamp(earliest, latest) },
      high: Stop { ..high, angle: min(high.angle, latest) },
    }
  })
}

// If a start of 0 counts as the last range's high stop, moves that range a whole turn back.
pub fn from_zero(take ranges: List<Range>) -> List<Range> {
  proved require are_apart(ranges) and are_within_a_turn(ranges) and end_in_first_turn(ranges)

  claim are_apart(result) and are_within_a_turn(result) and begin_at_zero(result)
  claim has_zero(result) == has_zero(old ranges)
  claim are_from_zero(result, old ranges)

  last = ranges.size - 1
  is_just_below_zero = last >= 0
    and tau - ranges[last].high.angle <= start_tolerance
    and ranges[0].low.angle > start_tolerance
  if not is_just_below_zero { return ranges }

  // Rounding mustn't bring its low stop onto the range before it, or near a start of 0.
  previous_end = if last > 0 { ranges[last - 1].high.angle } else { start_tolerance }
  Range { low, high } = take ranges.remove(last)
  (from, to) = turned_back(low.angle, high.angle, previous_end)
  prove to - tau < from and to < from + tau
  prove every range in ranges { 1e-9 < range.low.angle and range.high.angle <= previous_end }
  prove every range in ranges { range.high.angle - tau <= previous_end - tau }
  prove every range in ranges { to - tau < range.low.angle and to < range.low.angle + tau }
  ranges.insert(0, Range { low: Stop { ..low, angle: from }, high: Stop { ..high, angle: to } })
  ranges
}

// Returns a range's ends a whole turn back, where they're still clear of an angle before them.
fn turned_back(low: F64, high: F64, before: F64) -> (F64, F64) {
  proved require 1e-9 <= before < low <= high < tau and tau - high <= 1e-9

  claim is_a_turn_back(result.0, low) and is_a_turn_back(result.1, high)
  claim -tau < result.0 <= result.1 and -1e-9 <= result.1 < 0.0
  claim before < result.0 + tau and before - tau < result.0 and result.0 + almost_tau > 1e-9

  from = max(low - tau, earliest_start(before))
  (from, max(from, -(tau - high)))
}

fn floats_before_tau(count: Size) -> F64 { F64.from_bits(tau.bits() - u64(count)) }

// Returns where the first range may start, given where the last one ends.
fn earliest_start(end: F64) -> F64 {
  proved require 0.0 <= end <= almost_tau

  claim end < result + tau and end - tau < result <= 0.0
  claim end - almost_tau <= result <= end - tau + 4e-15
  claim end == almost_tau or result < 0.0

  prove end - tau <= -8e-16
  prove (end - tau).nextafter(0.0) < 0.0

  // Rounding can put both differences on one float.
  max(end - almost_tau, (end - tau).nextafter(0.0))
}

// The claims' own terms.

spec fn end_in_first_turn(ranges: [Range]) -> Bool {
  every range in ranges { 0.0 <= range.high.angle < tau }
}

// Each range ends from 0 to just before a full turn, and a start of 0 doesn't count as a stop
// that's a whole turn away. So the first may end just below 0, but only if a start of 0 counts as
// that stop.
pub spec fn begin_at_zero(ranges: [Range]) -> Bool {
  if ranges.size == 0 { return true }
  first = ranges[0]
  (every range in ranges { range.high.angle < tau })
    and not is_a_turn_out(ranges)
    and (first.high.angle >= 0.0
      or (first.high.angle >= -1e-9
        and first.low.angle + almost_tau > 1e-9
        and every i in 1..ranges.size { ranges[i].low.angle > 1e-9 }))
}

// A start of 0 is near the last stop, and no other.
spec fn is_a_turn_out(ranges: [Range]) -> Bool {
  ranges.size > 0
    and ranges[0].low.angle > 1e-9
    and tau - ranges[ranges.size - 1].high.angle <= 1e-9
}

// No range changes but one that's a turn out. That comes first, a whole turn back, with its
// contacts.
pub spec fn are_from_zero(after: [Range], before: [Range]) -> Bool {
  if not is_a_turn_out(before) { return identical(after, before) }
  last = before[before.size - 1]
  after.size == before.size
    and (every i in 1..after.size { identical(after[i], before[i - 1]) })
    and identical(after[0].low.contacts, last.low.contacts)
    and identical(after[0].high.contacts, last.high.contacts)
    and is_a_turn_back(after[0].low.angle, last.low.angle)
    and is_a_turn_back(after[0].high.angle, last.high.angle)
}

spec fn is_a_turn_back(angle: F64, from: F64) -> Bool { (angle - (from - tau)).abs() <= 1e-14 }

// Each range keeps its contacts. An end only moves down if it's among the last floats before tau,
// and only moves up if it's within rounding of a whole turn before the last range's end.
pub spec fn are_opened(after: [Range], before: [Range]) -> Bool {
  after.size == before.size and every i in 0..before.size {
    latest = floats_before_tau(before.size - i)
    (low, old_low) = (after[i].low.angle, before[i].low.angle)
    identical(after[i].low.contacts, before[i].low.contacts)
      and identical(after[i].high.contacts, before[i].high.contacts)
      and after[i].high.angle == min(before[i].high.angle, latest)
      and (low == min(old_low, latest)
        or old_low < low <= after[after.size - 1].high.angle - tau + 4e-15)
  }
}
