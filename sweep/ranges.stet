// Turns the gaps between overlaps into ranges of angle.

import ../free { Free, Range, Stop }
import ./contacts
import ./events { Mark, Scene }
import ./spans { Span }

// Overlap takes some room, so a gap always has the marks at both of its ends. The exception is a
// gap that reaches the end of the turn, which carries on as the first gap.
pub fn from_gaps(scene: Scene, marks: [Mark], gaps: [Span]) -> Free {
  full_turn = 2 * marks.size
  if gaps == [Span { start: 0, end: full_turn }] { return :everywhere }

  var ranges = List<Range>()
  wrapping = gaps.last_where(gap => gap.end == full_turn)
  for gap in gaps {
    if gap.end == full_turn { break }
    var first = gap.start / 2
    low = if gap.start > 0 {
      // Rounding mustn't close up a thin overlap, or put angle 0 in a range when it isn't free.
      previous_end = ranges.last()?.high.angle else 0.0
      max(scene.rotation(marks[first][0]).radians(), previous_end.nextafter(F64.infinity()))
    } else if wrapping is some(before_zero) {
      first = before_zero.start / 2
      -scene.rotation(marks[first][0]).inverse().radians()
    } else {
      0.0
    }

    last = (gap.end - 1) / 2
    high = max(scene.rotation(marks[last][0]).radians(), low)
    ranges.push(Range {
      low: Stop { angle: low, contacts: contacts.blocking(scene, marks[first], :clockwise) },
      high: Stop {
        angle: high,
        contacts: contacts.blocking(scene, marks[last], :counterclockwise),
      },
    })
  }

  :ranges(ranges)
}
