// Scenes for tests, with the pivot at the origin.

import ../exact/grid { Grid, Point }
import ../geometry/outline { Outline }
import ../geometry/polygon
import ../geometry/shapes { origin }
import ./events { Scene }

pub fn scene_of(shape: [Point], obstacles: [List<Point>]) -> Scene {
  grid = Grid(origin, shape + obstacles.flat_map(points => points))
  Scene {
    shape: Outline(polygon.vertices(shape, grid)),
    obstacles: obstacles.map(points => Outline(polygon.vertices(points, grid))),
    labels: List.filled_by(obstacles.size, i => "{i}"),
    gaps: obstacles.map(_ => grid.measure(0)),
    grid,
  }
}
