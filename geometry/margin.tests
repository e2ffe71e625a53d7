import ../exact/angle { Angle }
import ../exact/grid { Grid, Point }
import ./shapes { origin }

const units = Grid(origin, [])

fn margin(start: (F64, F64), end: (F64, F64), gap: F64) -> Margin {
  Margin(units.place(Point(start.0, start.1)), units.place(Point(end.0, end.1)), units.measure(gap))
}

// Lists the entries by their angles in degrees. A < or a > shows each way that leads closer.
fn Margin.entered_by(self, radius: F64) -> Text {
  corner = units.place(Point(radius, 0))
  square = corner.dot(corner)
  found = @entries(square).map(entry => {
    turn = Angle.nested(@locate(entry.spot, square).rotation_from(corner))
    (turn.radians().to_degrees().round_to(2), entry)
  })

  found
    .sorted_by(((degrees, _)) => degrees)
    .map(((degrees, entry)) => {
      back = if entry.clockwise { "<" } else { "" }
      onward = if entry.counterclockwise { ">" } else { "" }
      "{back}{degrees}{onward}"
    })
    .join(" ")
}

test "a circle passes through both sides of a long edge's margin, twice" {
  expect margin((-9, 2), (9, 2), 0.5).entered_by(4) == "22.02> <38.68 141.32> <157.98"
  expect margin((9, 2), (-9, 2), 0.5).entered_by(4) == "22.02> <38.68 141.32> <157.98"
  expect margin((-9, -7), (7, 9), 1).entered_by(4) == "50.94> <82.12 187.88> <219.06"
}

test "a circle passes through a cap, which is round" {
  expect margin((0, 5), (0, 9), 1.2).entered_by(4) == "81.49> <98.51"
  expect margin((0, 9), (0, 5), 1.2).entered_by(4) == "81.49> <98.51"
}

test "a graze from outside is no entry" {
  expect margin((-9, 5), (9, 5), 1).entered_by(4) == ""
  expect margin((0, 5), (0, 9), 1).entered_by(4) == ""
  expect margin((0, 1), (0, 3), 1).entered_by(4) == ""
}

test "a circle that reaches the rim from inside enters both ways" {
  expect margin((-9, 1), (9, 1), 3).entered_by(2) == "<270>"
  expect margin((0, 1), (0, 9), 3).entered_by(2) == "<270>"
}

test "where a side joins a cap, a tangent circle enters the cap only if it's the smaller" {
  expect margin((0, 1), (9, 1), 3).entered_by(2) == "<270>"
  expect margin((0, 3), (1, 3), 1).entered_by(4) == "62.76> <90"
  expect margin((1, 3), (0, 3), 1).entered_by(4) == "62.76> <90"
}

test "a circle that runs along a cap enters where the sides begin" {
  expect margin((0, 0), (9, 0), 2).entered_by(2) == "<90 270>"
}

test "a point that's exactly the gap away is outside" {
  slanted = margin((0, 0), (4, 3), 5)
  expect not [Point(-3, -4), Point(1, 7), Point(9, 3)].any(point => slanted.has(units.place(point)))
  expect [Point(-3, -3), Point(2, 7), Point(8, 3)].all(point => slanted.has(units.place(point)))
}

test "the nearest point is on the edge, and turns with it" {
  (shelf, tip) = (margin((-9, 4), (9, 4), 1), units.place(Point(5, 0)))
  expect shelf.locate(:side(1, 1), tip.dot(tip)).point(units) == Point(4, 3)
  expect shelf.nearest(:side(1, 1), tip.dot(tip)).point(units) == Point(4, 4)
  expect shelf.nearest_when_at(:side(1, 1), tip).point(units) == Point(5.6, 0.8)

  post = margin((4, 4), (4, 9), 1)
  expect post.nearest(:cap(:start, -1), tip.dot(tip)).point(units) == Point(4, 4)
  expect post.nearest_when_at(:cap(:start, -1), tip).point(units) == Point(5.6, 0.8)
}
