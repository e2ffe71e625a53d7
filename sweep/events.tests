import ../exact/grid { Point }
import ../geometry/shapes { box, corners }
import ./scenes { scene_of }

// Returns the obstacles that a pointer's tip touches at each mark.
fn touched(obstacles: [List<Point>]) -> List<List<Int>> {
  pointer = corners([(4, 0), (0, 0.5), (0, 0)])
  scene_of(pointer, obstacles).marks().map(mark => mark.map(event => Int(event.obstacle)).sorted())
}

expect touched([]) == [[]]
expect touched([box(4, -9, 9, 9)]) == [[0]]
expect touched([box(-9, -9, 9, -2), box(-9, 2, 9, 9)]) == [[], [1], [1], [0], [0]]

test "events at one angle share a mark, however they were worked out" {
  expect touched([box(-9, 2, 9, 9), box(-7.1, 2, 5.3, 8)]) == [[], [0, 1], [0, 1]]
}

test "events that floats can't tell apart are still in order" {
  // This edge is about 1e-29 above y = 2 on the right, and as far below it on the left.
  tilted = corners([(-1e30, 1), (1e30, 3), (0, 1e30)])
  expect touched([tilted, box(-9, 2, 9, 9)]) == [[], [1], [0], [1], [0]]
}

test "floats that are off by many times their rounding don't change the marks" {
  tilted = corners([(-1e30, 1), (1e30, 3), (0, 1e30)])
  walls = [tilted, box(-9, 2, 9, 9), box(-7.1, 2, 5.3, 8)]
  scene = scene_of(corners([(4, 0), (0, 0.5), (0, 0)]), walls)
  errors = [each(-1e-14, 0.0, 1e-14), each(-1e-14, 0.0, 1e-14), 0.0]
  events =
    scene.events().map(event => Event { ..event, radians: event.radians + errors[event.obstacle] })
  expect scene.in_order(events).map(mark => mark.map(event => Int(event.obstacle)).sorted())
    == [[], [1, 2], [0], [1, 2], [0]]
}
