// Exact angles, which are kept as a cosine and a sine.

part proofs/rotation

import big { Integer }
import math { tau }
import ./grid { Vector }
import ./location { Location }
import ./surd { Exact, Sign, Surd, sign_of }

// A counterclockwise turn.
pub type Radians = F64 where 0.0 <= it <= tau

// The rotation that takes the point (1, 0) to `tip`, which is at distance 1 from the pivot too.
pub data Rotation { tip: Location }

// Returns the rotation that brings a corner to a location on the same circle.
pub fn Rotation.between(corner: Vector, to: Location) -> Rotation {
  Rotation {
    tip: Location {
      whole: Vector { x: corner.dot(to.whole), y: corner.cross(to.whole) },
      factor: Vector { x: corner.dot(to.factor), y: corner.cross(to.factor) },
      radicand: to.radicand,
      divisor: corner.dot(corner).mul(to.divisor),
    },
  }
}

pub fn Rotation.inverse(self) -> Rotation {
  claim result.cosine() == @cosine() and result.sine() == @sine().times(-1)
  claim result.tip.divisor == @tip.divisor

  Rotation { tip: @tip.mirrored() }
}

pub fn Rotation.is_zero(self) -> Bool {
  claim result == (@sine().sign() == 0 and @cosine().sign() == 1)

  @tip.y().sign() == 0 and @tip.x().sign() > 0
}

// Returns -1, 0 or 1, taking both as counterclockwise angles of less than a full turn.
pub fn Rotation.compare(self, other: Rotation) -> Int {
  // The cosine falls during the first half of a turn, and rises during the second.
  spec cosines =
    @cosine().times(other.tip.divisor.value()).compare(other.cosine().times(@tip.divisor.value()))
  claim result == match (@sine().sign() < 0, other.sine().sign() < 0) {
    (false, false) => -cosines
    (false, true) => -1
    (true, false) => 1
    (true, true) => cosines
  }

  (a, b) = (@tip, other.tip)
  order_of_angles(
    a.y().sign(),
    b.y().sign(),
    () => a.x().times(b.divisor).compare(b.x().times(a.divisor)),
  )
}

// Compares two angles by the signs of their sines, and only if it must, by their cosines.
pub fn order_of_angles(sine: Sign, other_sine: Sign, compare_cosines: fn() -> Sign) -> Int {
  is_past_half = sine < 0
  if is_past_half != (other_sine < 0) {
    return if is_past_half { 1 } else { -1 }
  }

  if is_past_half { compare_cosines() } else { -compare_cosines() }
}

// Returns the sign of moving.cross(fixed), once moving has been rotated.
pub fn Rotation.cross_sign(self, moving: Vector, fixed: Vector) -> Sign {
  claim result
    == Exact {
      whole: turned_cross(@tip.whole, moving, fixed),
      factor: turned_cross(@tip.factor, moving, fixed),
      radicand: @tip.radicand.value(),
    }.sign()

  between = Vector { x: moving.dot(fixed), y: moving.cross(fixed) }
  Surd {
    whole: @tip.whole.cross(between),
    factor: @tip.factor.cross(between),
    radicand: @tip.radicand,
  }.sign()
}

pub fn Rotation.radians(self) -> Radians {
  radians_of(
    @tip.x().divide_to_float(@tip.divisor),
    @tip.y().divide_to_float(@tip.divisor),
    @tip.y().sign() < 0,
  )
}

// The sine may have been rounded to 0, so it can't say which half of the turn the angle is in.
pub fn radians_of(cosine: F64, sine: F64, is_past_half: Bool) -> Radians {
  from_axis = sine.abs().atan2(cosine)
  angle = if is_past_half { tau - from_axis } else { from_axis }
  Radians.of(angle) else panic("the arctangent of a finite point is within half a turn")
}

// The claims' own terms. The cosine and the sine are both times the divisor.

spec fn Rotation.cosine(self) -> Exact {
  Exact {
    whole: @tip.whole.x.value(),
    factor: @tip.factor.x.value(),
    radicand: @tip.radicand.value(),
  }
}

spec fn Rotation.sine(self) -> Exact {
  Exact {
    whole: @tip.whole.y.value(),
    factor: @tip.factor.y.value(),
    radicand: @tip.radicand.value(),
  }
}

// Multiplies moving by turn, as complex numbers, and takes the cross product of that with fixed.
spec fn turned_cross(turn: Vector, moving: Vector, fixed: Vector) -> Int {
  x = turn.x.value() * moving.x.value() - turn.y.value() * moving.y.value()
  y = turn.y.value() * moving.x.value() + turn.x.value() * moving.y.value()
  x * fixed.y.value() - y * fixed.x.value()
}
