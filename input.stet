// Checks what a caller gives, and makes an exact scene of it.

import ./exact/grid { Grid, Point }
import ./geometry/outline { Outline }
import ./geometry/polygon { Flaw }
import ./sweep/events { Scene }

// The shape has to stay at least `gap` away. Like a coordinate, it means the decimal that it prints
// as.
pub data Obstacle { label: Text, corners: List<Point>, gap: F64 = 0.0 }

// Labels may be shared, so `obstacle` is a place in the caller's list, as it is in a contact.
pub data ObstacleName { obstacle: Size, label: Text }

pub ObstacleName is Shown {
  fn text(self) -> Text { "obstacle {@obstacle} (\"{@label}\")" }
}

pub type Invalid = pivot_not_finite | shape(Flaw) | obstacle(ObstacleName, Flaw) | gap(ObstacleName)

pub Invalid is Shown {
  fn text(self) -> Text {
    match self {
      :pivot_not_finite => "the pivot isn't finite"
      :shape(flaw) => "the shape isn't a simple polygon: {flaw}"
      :obstacle(name, flaw) => "{name} isn't a simple polygon: {flaw}"
      :gap(name) => "{name} has a gap that's negative or isn't finite"
    }
  }
}

// Every polygon is checked before any gap is.
pub fn checked_scene(shape: [Point], pivot: Point, obstacles: [Obstacle]) -> Scene fails Invalid {
  if not pivot.is_finite() { fail :pivot_not_finite }
  points = shape + obstacles.flat_map(obstacle => obstacle.corners)
  units = Grid(pivot, points.filter(point => point.is_finite()))
  Scene {
    shape: Outline(polygon.vertices(shape, units)) catch flaw { fail Invalid.shape(flaw) },
    obstacles: List.filled_by(obstacles.size, i => {
      Outline(polygon.vertices(obstacles[i].corners, units)) catch flaw {
        fail Invalid.obstacle(ObstacleName { obstacle: i, label: obstacles[i].label }, flaw)
      }
    }),
    labels: obstacles.map(obstacle => obstacle.label),
    gaps: List.filled_by(obstacles.size, i => {
      Obstacle { label, gap, .. } = obstacles[i]
      if not gap.is_finite() or gap < 0.0 { fail Invalid.gap(ObstacleName { obstacle: i, label }) }
      units.measure(gap)
    }),
    grid: units,
  }
}
