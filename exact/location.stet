// Exact points whose coordinates have one root, which is all that a touch needs.
//
// A Position could hold any of these. This form stays because it's much quicker to compare and to
// round, and because the order of rotations is only proved for it.

import big { Integer }
import ./grid { Grid, Point, Vector }
import ./surd { Surd }

// The point (whole + factor * sqrt(radicand)) / divisor. The divisor is positive.
pub data Location { whole: Vector, factor: Vector, radicand: Integer, divisor: Integer }
  where not radicand.negative

// The coordinates are both times the divisor.
pub fn Location.x(self) -> Surd {
  Surd { whole: @whole.x, factor: @factor.x, radicand: @radicand }
}

pub fn Location.y(self) -> Surd {
  Surd { whole: @whole.y, factor: @factor.y, radicand: @radicand }
}

pub fn Location.mirrored(self) -> Location {
  Location { ..self, whole: @whole.mirrored(), factor: @factor.mirrored() }
}

// Rounds a location on the grid to the caller's coordinates. Going through `Position.point` would
// be slower, and would now and then change a last bit, or the sign of a 0.
pub fn Location.point(take self, grid: Grid) -> Point {
  placed = Location { ..self, whole: @whole.add(grid.pivot.times(@divisor)) }
  divisor = placed.divisor.mul(grid.units_in_one)
  Point(placed.x().divide_to_float(divisor), placed.y().divide_to_float(divisor))
}
