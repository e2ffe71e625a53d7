// The angles at which a shape is free, and the stops at their ends.

import math { tau }
import ./exact/grid { Point }

pub type Body = shape | obstacle

// A corner of one body, on an edge of the other or exactly the obstacle's gap from it. Corners are
// numbered from 0 as they were given, and edge i runs from corner i to the next. `obstacle` is a
// place in the caller's list.
pub data Contact {
  obstacle: Size,
  label: Text,
  corner_of: Body,
  corner: Size,
  edge: Size,
  // This is on the obstacle.
  point: Point,
  // If the obstacle has a gap, this is its other end, on the shape.
  across_gap: Point? = none,
}

// The shape's nearest point to `point`, as it stands at the stop. With no gap the two are the same.
pub fn Contact.shape_point(self) -> Point { @across_gap else @point }

pub Contact is Shown {
  fn text(self) -> Text {
    at = if @across_gap is none { "on" } else { "near" }
    match @corner_of {
      :shape => "corner {@corner} of the shape {at} edge {@edge} of {@label}"
      :obstacle => "corner {@corner} of {@label} {at} edge {@edge} of the shape"
    }
  }
}

// The last free angle before an overlap, with every contact where that overlap would begin. They
// are sorted by their fields, in the order above.
pub data Stop { angle: F64, contacts: List<Contact> } where not contacts.is_empty()

// The shape is free from low to high, and at both. Low stops a clockwise turn, and high a
// counterclockwise one. If they're equal, the shape fits at that angle but can't turn.
pub data Range { low: Stop, high: Stop } where low.angle <= high.angle

// The ranges are in rising order, and there may be none. If angle 0 is free, it's in the first,
// whose low end is 0 or negative. If a start of 0 counts as a stop, that's listed near 0 as an end
// of the first range, which may then lie just below 0. Every other range lies between 0 and a full
// turn. From the first one's low end to the last one's high end is less than a full turn.
pub type Free = everywhere | ranges(List<Range>)

// Where a turn ended. `stopped_by` is empty just if the whole turn was made.
pub data Turn { angle: F64, stopped_by: List<Contact> }

pub fn Range.has(self, angle: F64) -> Bool { @low.angle <= angle <= @high.angle }

// The claims' own terms.

// The ranges are in rising order, and no two share an angle.
pub spec fn are_apart(ranges: [Range]) -> Bool {
  every later in 0..ranges.size {
    every earlier in 0..later { ranges[earlier].high.angle < ranges[later].low.angle }
  }
}

pub spec fn range_with(ranges: [Range], angle: F64) -> Range? {
  ranges.first_where(range => range.low.angle <= angle <= range.high.angle)
}

pub spec fn has_zero(ranges: [Range]) -> Bool {
  ranges.size > 0 and ranges[0].low.angle <= 0.0 <= ranges[0].high.angle
}

// No angle in a range reaches any range again when it's moved by a whole turn, either way.
pub spec fn are_within_a_turn(ranges: [Range]) -> Bool {
  every one in ranges {
    every other in ranges {
      one.high.angle < other.low.angle + tau and one.high.angle - tau < other.low.angle
    }
  }
}
