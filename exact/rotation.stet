// Exact angles, which are kept as a cosine and a sine.

part proofs/rotation

import big { Integer }
import math { tau }
import ./grid { Vector }
import ./surd { Exact, Sign, Surd, sign_of }

// A counterclockwise turn.
pub type Radians = F64 where 0.0 <= it <= tau

// The rotation that turns the x axis toward whole + factor * sqrt(radicand), a vector whose length
// is `length`.
pub data Rotation { whole: Vector, factor: Vector, radicand: Integer, length: Integer }
  where not radicand.negative

pub fn Rotation.inverse(self) -> Rotation {
  claim result.cosine() == @cosine() and result.sine() == @sine().times(-1)
  claim result.length == @length

  Rotation { ..self, whole: @whole.mirrored(), factor: @factor.mirrored() }
}

pub fn Rotation.is_zero(self) -> Bool {
  claim result == (@sine().sign() == 0 and @cosine().sign() == 1)

  @y().sign() == 0 and @x().sign() > 0
}

// Returns -1, 0 or 1, taking both as counterclockwise angles of less than a full turn.
pub fn Rotation.compare(self, other: Rotation) -> Int {
  // The cosine falls during the first half of a turn, and rises during the second.
  spec cosines =
    @cosine().times(other.length.value()).compare(other.cosine().times(@length.value()))
  claim result == match (@sine().sign() < 0, other.sine().sign() < 0) {
    (false, false) => -cosines
    (false, true) => -1
    (true, false) => 1
    (true, true) => cosines
  }

  is_past_half = @y().sign() < 0
  if is_past_half != (other.y().sign() < 0) {
    return if is_past_half { 1 } else { -1 }
  }

  by_cosine = @x().times(other.length).compare(other.x().times(@length))
  if is_past_half { by_cosine } else { -by_cosine }
}

// Returns the sign of moving.cross(fixed), once moving has been rotated.
pub fn Rotation.cross_sign(self, moving: Vector, fixed: Vector) -> Sign {
  claim result
    == Exact {
      whole: turned_cross(@whole, moving, fixed),
      factor: turned_cross(@factor, moving, fixed),
      radicand: @radicand.value(),
    }.sign()

  between = Vector { x: moving.dot(fixed), y: moving.cross(fixed) }
  Surd { whole: @whole.cross(between), factor: @factor.cross(between), radicand: @radicand }.sign()
}

pub fn Rotation.radians(self) -> Radians {
  radians_of(@x().divide_to_float(@length), @y().divide_to_float(@length), @y().sign() < 0)
}

// The sine may have been rounded to 0, so it can't say which half of the turn the angle is in.
pub fn radians_of(cosine: F64, sine: F64, is_past_half: Bool) -> Radians {
  from_axis = sine.abs().atan2(cosine)
  angle = if is_past_half { tau - from_axis } else { from_axis }
  Radians.of(angle) else panic("the arctangent of a finite point is within half a turn")
}

fn Rotation.x(self) -> Surd {
  Surd { whole: @whole.x, factor: @factor.x, radicand: @radicand }
}

fn Rotation.y(self) -> Surd {
  Surd { whole: @whole.y, factor: @factor.y, radicand: @radicand }
}

// The claims' own terms. The cosine and the sine are both times the length.

spec fn Rotation.cosine(self) -> Exact {
  Exact { whole: @whole.x.value(), factor: @factor.x.value(), radicand: @radicand.value() }
}

spec fn Rotation.sine(self) -> Exact {
  Exact { whole: @whole.y.value(), factor: @factor.y.value(), radicand: @radicand.value() }
}

// Multiplies moving by turn, as complex numbers, and takes the cross product of that with fixed.
spec fn turned_cross(turn: Vector, moving: Vector, fixed: Vector) -> Int {
  x = turn.x.value() * moving.x.value() - turn.y.value() * moving.y.value()
  y = turn.y.value() * moving.x.value() + turn.x.value() * moving.y.value()
  x * fixed.y.value() - y * fixed.x.value()
}
