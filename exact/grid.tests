test "decimals that add up on paper add up on the grid" {
  point = Point(0.3, -700.0)
  placed = Grid(Point(0.1, 0.25), [point]).place(point)
  expect placed.x.to_int() == 20 and placed.y.to_int() == -70025
}

test "the largest and the smallest float fit on one grid" {
  point = Point(F64.max_value(), 5e-324)
  placed = Grid(Point(0.0, 0.0), [point]).place(point)
  expect "{placed.x}".size == 309 + 324 and placed.y.to_int() == 5
}

test "no coordinate is rounded" (x: F64, y: F64) {
  point = Point(x, y)
  if not point.is_finite() { return }
  grid = Grid(Point(0.0, 0.0), [point])
  expect grid.place(point).x.divide_to_float(grid.units_in_one) == x
  expect grid.place(point).y.divide_to_float(grid.units_in_one) == y
}

test "no length is rounded, and none makes the grid finer" (length: F64) {
  if not length.is_finite() { return }
  grid = Grid(Point(0.25, 0.0), [])
  Length { units, scale } = grid.measure(length)
  expect units.divide_to_float(scale.mul_int(100)) == length
}
