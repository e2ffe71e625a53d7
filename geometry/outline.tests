import ../exact/grid { Grid, Point }
import ../exact/rotation { Rotation }
import ./polygon
import ./shapes { box, corners, origin }

// Returns where the tip of a pointer along the x axis meets a polygon, and at how many degrees.
fn met_by_tip(length: F64, points: [Point]) -> List<(Spot, F64)> {
  grid = Grid(origin, [])
  pointer = Outline(polygon.vertices(corners([(length, 0), (0, 1), (0, 0)]), grid))
  tip = pointer.edges[0]
  outline = Outline(polygon.vertices(points, grid))
  met = outline.edges_reached_by(pointer).filter(one => one.corners.has(0))
  met.flat_map(one => outline.spots_on(one.edge, tip.start_radius)).map(spot => {
    rotation = Rotation.between(tip.start.at, outline.locate(spot, tip.start_radius))
    (spot, rotation.radians().to_degrees().round_to(2))
  })
}

test "a circle crosses a long edge twice" {
  expect met_by_tip(4, box(-9, 2, 9, 9)) == [(:edge(0, :inward), 150.0), (:edge(0, :outward), 30.0)]
}

test "a circle crosses a short edge once" {
  expect met_by_tip(4, box(0, 2, 9, 9)) == [(:edge(0, :outward), 30.0), (:edge(3, :inward), 90.0)]
}

test "a circle grazes an edge once, and a smaller one misses it" {
  expect met_by_tip(4, box(-9, 4, 9, 9)) == [(:edge(0, :clockwise), 90.0)]
  expect met_by_tip(3, box(-9, 4, 9, 9)) == []
}

test "a circle through a corner meets it once" {
  expect met_by_tip(5, box(3, 4, 9, 9)) == [(:corner(0), 53.13)]
}

test "a corner on the pivot meets nothing" {
  expect met_by_tip(4, box(-9, -9, 9, 0)) == [(:edge(2, :inward), 0.0), (:edge(2, :outward), 180.0)]
}
