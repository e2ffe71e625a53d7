import big { Integer }
import ./helpers { vector }
import ./location { Location }
import ./surd { Surd }

// Returns the angle of up to half a turn whose cosine is x / 7.
fn simple(x: Int) -> Angle {
  :simple(Rotation {
    tip: Location {
      whole: vector(x, 0),
      factor: vector(0, 1),
      radicand: Integer.from_int(49 - x * x),
      divisor: Integer.from_int(7),
    },
  })
}

// Returns the one whose cosine is (x + y * sqrt(2)) / 7.
fn nested(x: Int, y: Int) -> Angle {
  :nested(Position {
    whole: vector(x, 0),
    inner: vector(y, 0),
    outer: vector(0, 1),
    radicand: Surd {
      whole: Integer.from_int(49 - x * x - 2 * y * y),
      factor: Integer.from_int(-2 * x * y),
      radicand: Integer.from_int(2),
    },
    divisor: Integer.from_int(7),
  })
}

test "angles of both kinds are ordered all the way around, and tie" {
  var angles = List<Angle>()
  for x in -7..=7 { angles += [simple(x), nested(x, 0)] }
  for x in -4..=4 { angles += [nested(x, 1), nested(x, -2)] }
  angles += angles.map(angle => angle.inverse())

  for first in angles {
    expect first.is_zero() == (first.radians() == 0.0)
    for second in angles {
      apart = first.radians() - second.radians()
      expect first.compare(second) == if apart == 0.0 { 0 } else if apart < 0.0 { -1 } else { 1 }
    }
  }
}

expect nested(1, 2).radians().is_near(((1.0 + F64(8).sqrt()) / 7.0).acos(), 1e-15)
