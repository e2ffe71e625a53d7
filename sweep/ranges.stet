// Turns the arcs between overlaps into ranges of angle, which is where angles are rounded.

import math { tau }
import ../free { Range, Stop, are_apart }
import ../geometry/meeting { Direction }
import ./arcs { Arc, are_in_order, has_zero }
import ./contacts
import ./events { Mark, Scene }

pub fn from_arcs(scene: Scene, marks: [Mark], arcs: [Arc]) -> List<Range> {
  proved require scene.has_marks(marks) and are_in_order(arcs, marks.size)

  claim are_rounded(result, arcs, scene, marks)

  // Rounding never closes up a thin overlap, or puts angle 0 in a range when it isn't free.
  claim are_apart(result)
  claim every range in result { range.high.angle >= 0.0 }
  claim (result.size > 0 and result[0].has(0.0)) == has_zero(arcs)

  var ranges = List<Range>(), previous_end = 0.0
  for i, arc in arcs {
    invariant ranges.size == i and are_rounded(ranges, arcs[..i], scene, marks)
    invariant previous_end == end_before(ranges, i) and previous_end >= 0.0
    invariant previous_end.abs().bits() <= Int(tau.bits()) + i  // So it's finite.
    invariant are_apart(ranges) and every range in ranges { range.high.angle <= previous_end }
    invariant i == 0 or ranges[0].has(0.0) == has_zero(arcs)

    var low = stop_at(scene, marks[arc.first], :clockwise)
    var high = stop_at(scene, marks[arc.last], :counterclockwise)
    low.angle = if arc.first > arc.last {
      -scene.angle(marks[arc.first][0]).inverse().radians()
    } else if arc.first == 0 {
      0.0
    } else {
      max(low.angle, previous_end.nextafter(F64.infinity()))
    }

    high.angle = max(high.angle, low.angle)
    previous_end = high.angle
    ranges.push(Range { low, high })
  }

  ranges
}

fn stop_at(scene: Scene, mark: Mark, direction: Direction) -> Stop {
  proved require scene.has_all(mark)

  found = contacts.blocking(scene, mark, direction)
  if mark.is_empty() or found.is_empty() { panic("an overlap begins with a contact") }
  Stop { angle: mark[0].radians, contacts: found }
}

// The claims' own terms.

// Each arc has one range, with the contacts and the angles of the marks at its ends. An end is only
// moved if the range would otherwise share a float with the one before it.
pub spec fn are_rounded(ranges: [Range], arcs: [Arc], scene: Scene, marks: [Mark]) -> Bool {
  ranges.size == arcs.size and every i in 0..arcs.size {
    is_rounded(ranges[i], arcs[i], end_before(ranges, i), scene, marks)
  }
}

spec fn is_rounded(range: Range, arc: Arc, previous_end: F64, scene: Scene, marks: [Mark]) -> Bool {
  if arc.first >= marks.size or arc.last >= marks.size { return false }
  (first, last) = (marks[arc.first], marks[arc.last])
  if first.size == 0 or last.size == 0 or not scene.has_all(first) or not scene.has_all(last) {
    return false
  }

  is_low_right = if arc.first > arc.last {
    range.low.angle == -scene.angle(first[0]).inverse().radians()
  } else if arc.first == 0 {
    range.low.angle == 0.0
  } else if first[0].radians > previous_end {
    range.low.angle == first[0].radians
  } else {
    range.low.angle == previous_end.nextafter(F64.infinity())
  }

  is_low_right
    and range.high.angle == max(last[0].radians, range.low.angle)
    and identical(range.low.contacts, contacts.blocking(scene, first, :clockwise))
    and identical(range.high.contacts, contacts.blocking(scene, last, :counterclockwise))
}

spec fn end_before(ranges: [Range], index: Int) -> F64 {
  if 0 < index <= ranges.size { ranges[index - 1].high.angle } else { 0.0 }
}
