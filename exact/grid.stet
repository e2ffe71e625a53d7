// Turns the caller's coordinates into integers, so that nothing later has to round.

import big { Integer }

pub data Point { x: F64, y: F64 }

pub fn Point.new(x: F64, y: F64) -> Point { Point { x, y } }

pub fn Point.is_finite(self) -> Bool { @x.is_finite() and @y.is_finite() }

// A direction, or a position as seen from the pivot, in a Grid's units.
pub data Vector { x: Integer, y: Integer }

pub fn Vector.sub(self, other: Vector) -> Vector {
  Vector { x: @x.sub(other.x), y: @y.sub(other.y) }
}

pub fn Vector.dot(self, other: Vector) -> Integer { @x.mul(other.x).add(@y.mul(other.y)) }

// This is positive if other points to the left of self.
pub fn Vector.cross(self, other: Vector) -> Integer { @x.mul(other.y).sub(@y.mul(other.x)) }

// A grid whose origin is the pivot, and whose unit is 10^-places. It's decimal so that 0.1 + 0.2
// is 0.3, and shapes that touch in the caller's drawing touch here too.
pub type Grid { places: Size, pub readonly units_in_one: Integer, pub readonly pivot: Vector }

// Returns a grid that's fine enough for the pivot and all the points, which have to be finite.
pub fn Grid.new(pivot: Point, points: [Point]) -> Grid {
  var places = decimal_places(pivot)
  for point in points { places = max(places, decimal_places(point)) }

  Grid { places, units_in_one: in_units(1.0, places), pivot: scaled(pivot, places) }
}

// The point has to be one that the grid was made for.
pub fn Grid.place(self, point: Point) -> Vector { scaled(point, @places).sub(@pivot) }

fn scaled(point: Point, places: Size) -> Vector {
  Vector { x: in_units(point.x, places), y: in_units(point.y, places) }
}

fn in_units(coordinate: F64, places: Size) -> Integer {
  (digits, exponent) = decimal_of(coordinate)
  Integer.from_int(10).pow(places + exponent).mul_int(digits)
}

fn decimal_places(point: Point) -> Size {
  max(0, -min(decimal_of(point.x).1, decimal_of(point.y).1))
}

fn decimal_of(coordinate: F64) -> (Int, Int) {
  coordinate.decimal_digits() else panic("coordinates are checked to be finite")
}
