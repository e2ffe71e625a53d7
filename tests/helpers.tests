// What the tests of the public calls share. Their polygons are in geometry/shapes.stet.

import swing { Contact, Obstacle, ObstacleName, Point, Range, Stop, Swing, Turn }
import ../geometry/shapes { box, corners, origin }

// The lever is free in here from -30 to 30 degrees, and from 150 to 210.
pub const corridor = [box(-9, 2, 9, 9), box(-9, -9, 9, -2)]

// This pawl was computed to meet the lever's tip at 5 degrees, and rounding has left it in the
// tip's way by about 1e-16.
pub const pawl = corners([(3.984778792366982, 0.34862297099063266), (6, 0), (6, 1)])

// The pivot is the origin, and the obstacles are labeled a, b, c and so on.
pub fn swing_of(shape: [Point], obstacles: [List<Point>]) -> Swing {
  Swing(shape, origin, labeled(obstacles))
}

pub fn labeled(obstacles: [List<Point>]) -> List<Obstacle> {
  List.filled_by(obstacles.size, i => Obstacle {
    label: "{Char('a' + u8(i))}",
    corners: obstacles[i],
  })
}

pub fn with_gaps(obstacles: [List<Point>], gaps: [F64]) -> List<Obstacle> {
  var spaced = labeled(obstacles)
  for i, gap in gaps { spaced[i].gap = gap }
  spaced
}

pub fn named(obstacle: Size, label: Str) -> ObstacleName { ObstacleName { obstacle, label } }

pub fn degrees(radians: F64) -> F64 { radians.to_degrees().round_to(2) }

pub fn free_degrees(found: Swing) -> Text {
  :ranges(ranges) = found.free else return "everywhere"
  ranges.map(range => "{degrees(range.low.angle)} to {degrees(range.high.angle)}").join(", ")
}

pub fn ranges_of(found: Swing) -> List<Range> {
  :ranges(ranges) = found.free else panic("something stops it")
  ranges
}

// Whether the ranges have these low and high ends.
pub fn has_ranges(found: Swing, expected: [(F64, F64)], error: F64 = 1e-14) -> Bool {
  ranges = ranges_of(found)
  ranges.size == expected.size and every i, (low, high) in expected {
    ranges[i].low.angle.is_near(low, error) and ranges[i].high.angle.is_near(high, error)
  }
}

pub fn names(contacts: [Contact]) -> List<Text> { contacts.map(contact => "{contact}") }

pub fn full(angle: F64) -> Turn { Turn { angle, stopped_by: [] } }

pub fn stopped(stop: Stop) -> Turn { Turn { angle: stop.angle, stopped_by: stop.contacts } }

pub fn outcome(turn: Turn) -> Text {
  "{degrees(turn.angle)}" + turn.stopped_by.map(contact => " on {contact.label}").join("")
}
