// Where the last range meets the first, a whole turn apart. This keeps the two clear of each other.
//
// If the overlap between them is too thin for floats to show, rounding closes it up. One angle
// would then be on both sides of an obstacle.

import math { tau }
import ../free { Range, Stop, are_apart, are_within_a_turn, has_zero }

// No range reaches farther from 0 than this.
pub const almost_tau = tau.nextafter(0.0)

// Moves the ends that are in the way, and leaves the others alone.
pub fn trimmed_to_one_turn(ranges: [Range]) -> List<Range> {
  proved require are_apart(ranges) and every range in ranges { range.high.angle >= 0.0 }

  claim are_apart(result) and are_within_a_turn(result) and end_in_first_turn(result)
  claim has_zero(result) == has_zero(ranges)
  claim are_trimmed(result, ranges)

  if ranges.is_empty() { return [] }
  earliest = earliest_start(min(ranges[ranges.size - 1].high.angle, floats_before_tau(1)))
  List.filled_by(ranges.size, i => {
    // Each later range needs a float of its own too.
    latest = floats_before_tau(ranges.size - i)
    Range { low, high } = ranges[i]
    Range {
      low: Stop { ..low, angle: low.angle.clamp(earliest, latest) },
      high: Stop { ..high, angle: min(high.angle, latest) },
    }
  })
}

fn floats_before_tau(count: Size) -> F64 { F64.from_bits(tau.bits() - u64(count)) }

// Returns where the first range may start, given where the last one ends.
pub fn earliest_start(end: F64) -> F64 {
  proved require 0.0 <= end <= almost_tau

  claim end < result + tau and end - tau < result <= 0.0
  claim end - almost_tau <= result <= end - tau + 4e-15
  claim end == almost_tau or result < 0.0

  prove end - tau <= -8e-16

  // Rounding can put both differences on one float.
  max(end - almost_tau, (end - tau).nextafter(0.0))
}

// The claims' own terms.

pub spec fn end_in_first_turn(ranges: [Range]) -> Bool {
  every range in ranges { 0.0 <= range.high.angle < tau }
}

// Each range keeps its contacts. An end only moves down if it's among the last floats before tau,
// and only moves up if it's within rounding of a whole turn before the last range's end.
pub spec fn are_trimmed(after: [Range], before: [Range]) -> Bool {
  after.size == before.size and every i in 0..before.size {
    latest = floats_before_tau(before.size - i)
    (low, old_low) = (after[i].low.angle, before[i].low.angle)
    identical(after[i].low.contacts, before[i].low.contacts)
      and identical(after[i].high.contacts, before[i].high.contacts)
      and after[i].high.angle == min(before[i].high.angle, latest)
      and (low == min(old_low, latest)
        or old_low < low <= after[after.size - 1].high.angle - tau + 4e-15)
  }
}
