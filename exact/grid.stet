// Turns the caller's coordinates into integers, so that nothing later has to round.

import big { Integer }

pub data Point { x: F64, y: F64 }

pub fn Point.new(x: F64, y: F64) -> Point { Point { x, y } }

pub fn Point.is_finite(self) -> Bool { @x.is_finite() and @y.is_finite() }

// A direction, or a position as seen from the pivot, in a Grid's units.
pub data Vector { x: Integer, y: Integer }

pub fn Vector.zero() -> Vector { Vector { x: Integer.from_int(0), y: Integer.from_int(0) } }

pub fn Vector.add(self, other: Vector) -> Vector {
  Vector { x: @x.add(other.x), y: @y.add(other.y) }
}

pub fn Vector.sub(self, other: Vector) -> Vector {
  Vector { x: @x.sub(other.x), y: @y.sub(other.y) }
}

pub fn Vector.times(self, scale: Integer) -> Vector {
  Vector { x: @x.mul(scale), y: @y.mul(scale) }
}

pub fn Vector.mirrored(self) -> Vector { Vector { x: @x, y: @y.neg() } }

pub fn Vector.dot(self, other: Vector) -> Integer { @x.mul(other.x).add(@y.mul(other.y)) }

// This is positive if other points to the left of self.
pub fn Vector.cross(self, other: Vector) -> Integer { @x.mul(other.y).sub(@y.mul(other.x)) }

// No float prints with more decimal places than this.
type Places = Int where 0 <= it <= 400

// A grid whose origin is the pivot, and whose unit is 10^-places. It's decimal so that 0.1 + 0.2
// is 0.3, and shapes that touch in the caller's drawing touch here too.
pub type Grid { places: Places, pub readonly units_in_one: Integer, pub readonly pivot: Vector }

// Returns a grid that's fine enough for the pivot and all the points.
pub fn Grid.new(pivot: Point, points: [Point]) -> Grid {
  proved require pivot.is_finite() and every point in points { point.is_finite() }

  claim every point in points { result.fits(point) }

  var places: Places = decimal_places(pivot)
  for point in points { places = max(places, decimal_places(point)) }

  Grid { places, units_in_one: Integer.from_int(10).pow(places), pivot: scaled(pivot, places) }
}

pub fn Grid.place(self, point: Point) -> Vector {
  proved require @fits(point)

  scaled(point, @places).sub(@pivot)
}

// A length of units / scale, in a Grid's units.
pub data Length { units: Integer, scale: Integer } where scale.sign() > 0

// A length that's finer than the grid gets a scale of its own, so that it slows nothing else down.
pub fn Grid.measure(self, length: F64) -> Length {
  proved require length.is_finite()

  (digits, exponent) = decimal_of(length)
  Length {
    units: Integer.from_int(10).pow(max(0, @places + exponent)).mul_int(digits),
    scale: Integer.from_int(10).pow(max(0, -(@places + exponent))),
  }
}

fn scaled(point: Point, places: Places) -> Vector {
  proved require fits(point, places)

  Vector { x: in_units(point.x, places), y: in_units(point.y, places) }
}

fn in_units(coordinate: F64, places: Places) -> Integer {
  proved require is_whole(coordinate, places)

  (digits, exponent) = decimal_of(coordinate)
  Integer.from_int(10).pow(places + exponent).mul_int(digits)
}

fn decimal_places(point: Point) -> Places {
  proved require point.is_finite()

  claim fits(point, result)

  max(0, -min(decimal_of(point.x).1, decimal_of(point.y).1))
}

fn decimal_of(coordinate: F64) -> (Int, Int) {
  proved require coordinate.is_finite()

  claim coordinate.decimal_digits() == some(result) and -400 <= result.1 <= 400

  coordinate.decimal_digits() else panic("a finite float has digits")
}

// The claims' own terms.

pub spec fn Grid.fits(self, point: Point) -> Bool { fits(point, @places) }

spec fn fits(point: Point, places: Int) -> Bool {
  is_whole(point.x, places) and is_whole(point.y, places)
}

// The coordinate is a whole number of the grid's units.
spec fn is_whole(coordinate: F64, places: Int) -> Bool {
  coordinate.is_finite()
    and coordinate.decimal_digits() is some((_, exponent))
    and places + exponent >= 0
}
