import ../exact/grid { Grid, Point }
import ./polygon
import ./shapes { box, corners, origin }

// Lists the approaches that block a turn, each with its corner, its edge and its angle in degrees.
fn blocking(shape: [Point], obstacle: [Point], gap: F64, direction: Direction) -> List<Text>? {
  units = Grid(origin, shape + obstacle)
  moving = Outline(polygon.vertices(shape, units))
  fixed = Outline(polygon.vertices(obstacle, units))
  length = units.measure(gap)
  spacing = Spacing { shape: moving, obstacle: fixed, gap: length }
  (try spacing.approaches([], :crowded)).filter(one => one.blocks(direction)).map(one => {
    degrees = spacing.angle(one).radians().to_degrees().round_to(2)
    "{one.corner_of} {one.corner} near {one.edge} at {degrees}"
  })
}

const pointer = corners([(4, 0), (0, 0.5), (0, 0)])

test "the shape's corner comes near a wall's edge" {
  // At 90 degrees the corner is in the wall, and exactly the gap past its edge.
  expect blocking(pointer, box(-9, 3, 9, 9), 1, :counterclockwise)
    == ["shape 0 near 0 at 30", "shape 0 near 0 at 90"]
  expect blocking(pointer, box(-9, 3, 9, 9), 1, :clockwise)
    == ["shape 0 near 0 at 150", "shape 0 near 0 at 90"]
}

test "an obstacle's corner comes near the shape's edge, which moves the other way" {
  (wall, post) = (box(-9, 3, 9, 9), pointer)
  expect blocking(wall, post, 1, :counterclockwise)
    == ["obstacle 0 near 0 at 210", "obstacle 0 near 0 at 270"]
  expect blocking(wall, post, 1, :clockwise)
    == ["obstacle 0 near 0 at 330", "obstacle 0 near 0 at 270"]
}

test "a wall that's the gap away or more is never approached" {
  expect blocking(pointer, box(-9, each(5.0, 50.0), 9, 99), 1, :clockwise) == []
}

test "a corner may be too close all the way around" {
  expect blocking(pointer, box(-9, 3, 9, 9), 3.1, :clockwise) is none
  expect blocking(pointer, box(-9, 3, 9, 9), 3, :clockwise) is not none
}
