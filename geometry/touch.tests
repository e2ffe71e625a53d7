import ../exact/grid { Grid, Point }
import ./polygon
import ./shapes { box, corners, origin }

type Effect = overlap | graze | stops_clockwise | stops_counterclockwise | stops_both

table effect_of(overlaps: Bool, clockwise: Bool, counterclockwise: Bool) -> Effect {
  true | _     | _     => :overlap
  _    | true  | true  => :stops_both
  _    | true  | false => :stops_clockwise
  _    | false | true  => :stops_counterclockwise
  _    | false | false => :graze
}

// Returns what each touch does before the shape has turned at all.
fn effects_at_start(shape_points: [Point], obstacle_points: [Point]) -> List<Effect> {
  shape = Outline(polygon.vertices(shape_points, Grid(origin, [])))
  obstacle = Outline(polygon.vertices(obstacle_points, Grid(origin, [])))
  pair = Pair { shape, obstacle }
  chosen = candidates.touching(shape, obstacle, :crowded)
  pair.touches(chosen).filter(touch => pair.rotation(touch).is_zero()).map(touch => {
    met = pair.meeting(touch, pair.rotation(touch))
    effect_of(met.overlaps(), met.blocks(:clockwise), met.blocks(:counterclockwise))
  })
}

const pointer = corners([(5, 0), (0, 1), (0, -1)])

expect effects_at_start(pointer, box(5, -9, 9, 9)) == [:graze]
expect effects_at_start(pointer, box(4, -9, 5, 9)) == [:overlap]
expect effects_at_start(pointer, corners([(5, 0), (9, -1), (9, 1)])) == [:graze]
expect effects_at_start(pointer, corners([(4, 2), (6, -2), (9, 9)])) == [:stops_counterclockwise]
expect effects_at_start(pointer, corners([(5, 0), (4, -2), (6, -2)])) == [:stops_clockwise]

test "a corner on the far side of a tangent edge digs in either way" {
  expect effects_at_start(corners([(5, 0), (9, -1), (9, 1)]), box(4, -9, 5, 9)) == [:stops_both]
}

test "of two edges that lie flat, one end presses and the other lifts" {
  expect effects_at_start(box(-2, -1, 2, 1), box(-9, -5, 9, -1))
    == [:stops_counterclockwise, :stops_clockwise]
}

test "an obstacle's corner touches the shape's edge" {
  expect effects_at_start(box(0, 0, 9, 1), corners([(5, 1), (6, 3), (4, 3)]))
    == [:stops_counterclockwise]
}
