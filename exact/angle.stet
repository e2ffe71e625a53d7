// An exact angle of either kind. A touch's has one root in it, and is much the quicker to work
// with. Where a corner is a gap away from an edge, the roots may be nested.

import big { Integer }
import ./grid { Vector }
import ./position { Position }
import ./rotation { Radians, Rotation, order_of_angles, radians_of }

pub type Angle = simple(Rotation) | nested(Position)

pub fn Angle.zero() -> Angle {
  :nested(Position.at(Vector { x: Integer.from_int(1), y: Integer.from_int(0) }))
}

pub fn Angle.inverse(self) -> Angle {
  match self {
    :simple(turn) => :simple(turn.inverse())
    :nested(turn) => :nested(turn.mirrored())
  }
}

pub fn Angle.is_zero(self) -> Bool {
  match self {
    :simple(turn) => turn.is_zero()
    :nested(turn) => turn.y().sign() == 0 and turn.x().sign() > 0
  }
}

// Returns -1, 0 or 1, taking both as counterclockwise angles of less than a full turn.
pub fn Angle.compare(self, other: Angle) -> Int {
  match (self, other) {
    (:simple(a), :simple(b)) => a.compare(b)
    (:simple(a), :nested(b)) => compare_nested(Position.of(a.tip), b)
    (:nested(a), :simple(b)) => compare_nested(a, Position.of(b.tip))
    (:nested(a), :nested(b)) => compare_nested(a, b)
  }
}

pub fn Angle.radians(self) -> Radians {
  match self {
    :simple(turn) => turn.radians()
    :nested(turn) => {
      (x, y) = (turn.x(), turn.y())
      radians_of(x.divide_to_float(turn.divisor), y.divide_to_float(turn.divisor), y.sign() < 0)
    }
  }
}

fn compare_nested(a: Position, b: Position) -> Int {
  order_of_angles(
    a.y().sign(),
    b.y().sign(),
    () => a.x().times(b.divisor).compare(b.x().times(a.divisor)),
  )
}
