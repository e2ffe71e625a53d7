import math { pi }
import ./helpers { vector }

// Returns the rotation of up to half a turn whose cosine is x / length.
fn with_cosine(x: Int, length: Int) -> Rotation {
  Rotation {
    tip: Location {
      whole: vector(x, 0),
      factor: vector(0, 1),
      radicand: Integer.from_int(length * length - x * x),
      divisor: Integer.from_int(length),
    },
  }
}

test "rotations are ordered all the way around" {
  var around = List<Rotation>()
  for x in reverse -5..=5 { around.push(with_cosine(x, 5)) }
  for x in -6..=6 { around.push(with_cosine(x, 7).inverse()) }

  for i, first in around {
    expect first.is_zero() == (i == 0)
    for j, second in around {
      expect first.compare(second) == (i - j).sign()
      expect (first.radians() < second.radians()) == (i < j)
    }
  }
}

expect with_cosine(1, 2).compare(with_cosine(3, 6)) == 0
expect with_cosine(1, 2).radians().is_near(pi / 3.0, 1e-15)
expect with_cosine(1, 1).inverse().radians() == 0.0
expect with_cosine(-1, 1).inverse().radians() == pi

test "the x axis, turned by 60 degrees, lies between the slopes 1.7 and 1.8" {
  expect with_cosine(1, 2).cross_sign(vector(1, 0), vector(10, 17)) == -1
  expect with_cosine(1, 2).cross_sign(vector(1, 0), vector(10, 18)) == 1
}

expect with_cosine(3, 5).cross_sign(vector(0, 2), vector(-4, 3)) == 0
