import ../exact/grid { Point }
import ../geometry/shapes { box, lever }
import ./scenes { scene_of }

// Draws a full turn, with # for each position where the two overlap.
fn drawn(shape: [Point], obstacle: List<Point>) -> Text {
  scene = scene_of(shape, [obstacle])
  marks = scene.marks()
  overlaps = find(scene, marks)
  var drawing = ""
  for position in 0..2 * marks.size {
    drawing.push(if overlaps.any(overlap => overlap.span.has(position)) { '#' } else { '.' })
  }

  drawing
}

test "an overlap lies strictly between two touches" {
  expect drawn(lever, box(-9, 2, 9, 9)) == "...#.."
}

test "an overlap carries on past angle 0" { expect drawn(lever, box(2, -9, 9, 9)) == "##...#" }

test "a graze is no overlap from outside, and doesn't end one from inside" {
  expect drawn(lever, box(-9, 4, 9, 9)) == "...."
  expect drawn(lever, box(-9, -9, 9, 4)) == "####"
}

test "polygons that never touch overlap if one holds the other" {
  expect drawn(lever, box(5, -9, 9, 9)) == ".."
  expect drawn(box(5, -9, 9, 9), box(-1, -1, 1, 1)) == ".."
  expect drawn(lever, box(-9, -9, 9, 9)) == "##"
  expect drawn(box(-9, -9, 9, 9), lever) == "##"
}

// Returns the shape's and the obstacle's edges that cross just after angle 0.
fn first_crossings(shape: [Point], obstacle: List<Point>) -> List<(Int, Int)> {
  scene = scene_of(shape, [obstacle])
  find(scene, scene.marks())
    .filter(overlap => overlap.span.has(1))
    .filter_map(overlap => {
      :crossing(edges) = overlap.cause.reason else return none
      (Int(edges.shape), Int(edges.obstacle))
    })
    .sorted()
}

test "edges that lie flat cross like scissors, if both pass their nearest point to the pivot" {
  floor = box(-9, -9, 9, -1)
  expect first_crossings(box(-2, -1, 2, 1), floor) == [(0, 2), (3, 2)]
  expect first_crossings(box(-2, -1, -1, 1), floor) == [(1, 2), (3, 2)]
}
