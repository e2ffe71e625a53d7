import swing { Obstacle, ObstacleName, Point, Swing }
import ../geometry/shapes { corners, origin }

// Its tip is corner 0, at (4, 0). Edge 2 runs there from the pivot.
pub const pointer = corners([(4, 0), (0, 1), (0, 0)])

// The pivot is the origin, and the obstacles are labeled a, b, c and so on.
pub fn swing_of(shape: [Point], obstacles: [List<Point>]) -> Swing {
  Swing(shape, origin, labeled(obstacles))
}

pub fn labeled(obstacles: [List<Point>]) -> List<Obstacle> {
  List.filled_by(obstacles.size, i => Obstacle {
    label: "{Char('a' + u8(i))}",
    corners: obstacles[i],
  })
}

pub fn with_gaps(obstacles: [List<Point>], gaps: [F64]) -> List<Obstacle> {
  var spaced = labeled(obstacles)
  for i, gap in gaps { spaced[i].gap = gap }
  spaced
}

pub fn named(obstacle: Size, label: Str) -> ObstacleName { ObstacleName { obstacle, label } }

pub fn degrees(radians: F64) -> F64 { radians.to_degrees().round_to(2) }

pub fn free_degrees(found: Swing) -> Text {
  :ranges(ranges) = found.free else return "everywhere"
  ranges.map(range => "{degrees(range.low.angle)} to {degrees(range.high.angle)}").join(", ")
}
