import ./helpers { vector }

// Returns the point whose x is (whole + factor * sqrt(radicand)) / divisor, and whose y is 0.
fn on_axis(whole: Int, factor: Int, radicand: Size, divisor: Int) -> Location {
  Location {
    whole: vector(whole, 0),
    factor: vector(factor, 0),
    radicand: Integer.from_int(radicand),
    divisor: Integer.from_int(divisor),
  }
}

expect on_axis(1, 3, 4, 2).point(Grid(Point(0.1, 2), [])) == Point(0.45, 2)

// `Position.point` gives the float before the first of these, and 0 for the second.
test "a point is rounded to the same bits that callers have always had" {
  grid = Grid(Point(0, 0), [])
  expect on_axis(0, 1_000_000_000_000_000_000, 1556, 7).point(grid).x == 5.635166549518863e18
  expect on_axis(-2, 1, 4, 1).point(grid).x.bits() == F64(-0.0).bits()
}
