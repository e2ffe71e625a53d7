// Exact points whose coordinates have nested roots, which is what a gap needs. Location is the
// quicker form, with one root. A position that's at distance 1 from the pivot also stands for the
// rotation that turns the x axis toward it.

import big { Integer }
import ./grid { Grid, Point, Vector }
import ./location { Location }
import ./nested { Nested }
import ./surd { Surd }

// The point (whole + inner * sqrt(radicand.radicand) + outer * sqrt(radicand)) / divisor. The
// divisor is positive.
pub data Position { whole: Vector, inner: Vector, outer: Vector, radicand: Surd, divisor: Integer }

// Returns the point (whole + factor * sqrt(radicand)) / divisor.
pub fn Position.with_root(
  whole: Vector,
  factor: Vector,
  radicand: Integer,
  divisor: Integer,
) -> Position {
  zero = Integer.from_int(0)
  Position {
    whole,
    inner: Vector.zero(),
    outer: factor,
    radicand: Surd { whole: radicand, factor: zero, radicand: zero },
    divisor,
  }
}

pub fn Position.of(at: Location) -> Position {
  Position.with_root(at.whole, at.factor, at.radicand, at.divisor)
}

pub fn Position.at(point: Vector) -> Position {
  Position.with_root(point, Vector.zero(), Integer.from_int(0), Integer.from_int(1))
}

// The coordinates are both times the divisor.
pub fn Position.x(self) -> Nested {
  Nested { whole: @whole.x, inner: @inner.x, outer: @outer.x, radicand: @radicand }
}

pub fn Position.y(self) -> Nested {
  Nested { whole: @whole.y, inner: @inner.y, outer: @outer.y, radicand: @radicand }
}

pub fn Position.mirrored(self) -> Position {
  Position { ..self, whole: @whole.mirrored(), inner: @inner.mirrored(), outer: @outer.mirrored() }
}

// Multiplies the two as complex numbers. If self is a rotation, that turns the vector by it.
pub fn Position.times(self, vector: Vector) -> Position {
  mirrored = vector.mirrored()
  Position {
    ..self,
    whole: Vector { x: mirrored.dot(@whole), y: mirrored.cross(@whole) },
    inner: Vector { x: mirrored.dot(@inner), y: mirrored.cross(@inner) },
    outer: Vector { x: mirrored.dot(@outer), y: mirrored.cross(@outer) },
  }
}

// Returns the rotation that brings a corner here. The corner has to be on the same circle.
pub fn Position.rotation_from(self, corner: Vector) -> Position {
  @times(corner.mirrored()).over(corner.dot(corner))
}

pub fn Position.over(take self, divisor: Integer) -> Position {
  Position { ..self, divisor: @divisor.mul(divisor) }
}

// Divides by sqrt(radicand.radicand), which mustn't be 0.
pub fn Position.over_inner_root(self) -> Position {
  square = @radicand.radicand
  Position {
    whole: @inner.times(square),
    inner: @whole,
    outer: @outer,
    radicand: @radicand.times(square),
    divisor: @divisor.mul(square),
  }
}

pub fn Position.plus(self, vector: Vector) -> Position {
  Position { ..self, whole: @whole.add(vector.times(@divisor)) }
}

// Rounds a position on the grid to the caller's coordinates.
pub fn Position.point(self, grid: Grid) -> Point {
  placed = @plus(grid.pivot).over(grid.units_in_one)
  Point(placed.x().divide_to_float(placed.divisor), placed.y().divide_to_float(placed.divisor))
}
