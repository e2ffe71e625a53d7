// Finds how far a polygon can turn about a pivot before it meets an obstacle, what stops it, and
// all the angles at which it's free.
//
// Angles are in radians. The shape as it's given is at angle 0, and a positive angle turns it
// counterclockwise, from the x axis toward the y axis. Touching is allowed, and overlap isn't.

pub module

import ./exact/grid { Grid }
import ./free
import ./geometry/outline { Outline }
import ./geometry/polygon
import ./sweep/events { Scene }
import ./sweep/overlaps
import ./sweep/ranges
import ./sweep/spans

// A coordinate means exactly the decimal that it prints as.
pub type Point = grid.Point
pub type Flaw = polygon.Flaw
pub type Free = free.Free
pub type Range = free.Range
pub type Stop = free.Stop
pub type Contact = free.Contact
pub type Body = free.Body

pub data Obstacle { label: Text, corners: List<Point> }

// A bad obstacle is named by its label.
pub type Invalid = pivot_not_finite | shape(Flaw) | obstacle(Text, Flaw)

pub Invalid is Shown {
  fn text(self) -> Text {
    match self {
      :pivot_not_finite => "the pivot isn't finite"
      :shape(flaw) => "the shape isn't a simple polygon: {flaw}"
      :obstacle(label, flaw) => "the obstacle \"{label}\" isn't a simple polygon: {flaw}"
    }
  }
}

// One shape's whole turn about one pivot.
pub type Swing {
  pub readonly free: Free,
  // The labels of the obstacles that overlap the shape at angle 0, in the order they were given.
  pub readonly overlapping: List<Text>,
}

// Each polygon may be concave and may wind either way, but mustn't cross or touch itself. Obstacles
// may overlap each other, and the pivot may be anywhere.
pub fn Swing.new(shape: [Point], pivot: Point, obstacles: [Obstacle]) -> Swing fails Invalid {
  scene = checked_scene(shape, pivot, obstacles)
  marks = scene.marks()
  found = overlaps.find(scene, marks)
  gaps = spans.gaps(found.map(overlap => overlap.span), 2 * marks.size)
  at_start = Set.of(found.filter(overlap => overlap.span.has(0)).map(overlap => overlap.obstacle))
  Swing {
    free: ranges.from_gaps(scene, marks, gaps),
    overlapping: at_start.keys().sorted().map(index => obstacles[index].label),
  }
}

fn checked_scene(shape: [Point], pivot: Point, obstacles: [Obstacle]) -> Scene fails Invalid {
  if not pivot.is_finite() { fail :pivot_not_finite }
  points = shape + obstacles.flat_map(obstacle => obstacle.corners)
  units = Grid(pivot, points.filter(point => point.is_finite()))
  Scene {
    shape: Outline(polygon.vertices(shape, units)) catch flaw { fail Invalid.shape(flaw) },
    obstacles: obstacles.map(obstacle => {
      Outline(polygon.vertices(obstacle.corners, units)) catch flaw {
        fail Invalid.obstacle(obstacle.label, flaw)
      }
    }),
    labels: obstacles.map(obstacle => obstacle.label),
    grid: units,
  }
}
