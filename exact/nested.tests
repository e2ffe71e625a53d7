import random { Rng }
import ./helpers { float_sign }

// Returns whole + inner * sqrt(root) + outer * sqrt(a + b * sqrt(root)).
fn nested(whole: Int, inner: Int, outer: Int, radicand: (Int, Int), root: Size) -> Nested {
  Nested {
    whole: Integer.from_int(whole),
    inner: Integer.from_int(inner),
    outer: Integer.from_int(outer),
    radicand: Surd {
      whole: Integer.from_int(radicand.0),
      factor: Integer.from_int(radicand.1),
      radicand: Integer.from_int(root),
    },
  }
}

// Returns a small number, both exactly and as a float.
fn sample(edit rng: Rng) -> (Nested, F64) {
  loop {
    (whole, inner, outer) = (rng.between(-3, 3), rng.between(-2, 2), rng.between(-2, 2))
    (a, b, root) = (rng.between(-2, 9), rng.between(-4, 4), rng.below(9))
    radicand = F64(a) + F64(b) * F64(root).sqrt()
    if radicand < 0.0 { continue }
    float = F64(whole) + F64(inner) * F64(root).sqrt() + F64(outer) * radicand.sqrt()
    return (nested(whole, inner, outer, (a, b), root), float)
  }
}

test "small nested roots agree with floats" {
  var rng = random.new(u64(each(0..4))), ties = 0
  for _ in 0..10_000 {
    ((a, a_float), (b, b_float)) = (sample(edit rng), sample(edit rng))
    expect a.sign() == float_sign(a_float)
    expect a.compare(b) == float_sign(a_float - b_float)
    expect a.divide_to_float(Integer.from_int(7)).is_near(a_float / 7.0, 1e-14)
    if a.compare(b) == 0 { ties += 1 }
  }

  expect ties >= 10
}

test "one number written in two ways is a tie" {
  // These are 1 + sqrt(2), and then sqrt(2) + sqrt(3).
  expect nested(0, 0, 1, (3, 2), 2).compare(nested(1, 0, 1, (2, 0), 7)) == 0
  expect nested(0, 0, 1, (5, 2), 6).compare(nested(0, 1, 1, (3, 0), 2)) == 0
  expect nested(-1, -1, 1, (3, 2), 2).sign() == 0
  expect nested(-1, -1, 1, (3, 2), 2).divide_to_float(Integer.from_int(1)) == 0.0
}

test "terms that cancel in floats keep their sign and size" {
  // The radicand is 1 more than the square of 1e9 + sqrt(2).
  tiny = nested(-1_000_000_000, -1, 1, (1_000_000_000_000_000_003, 2_000_000_000), 2)
  expect tiny.sign() == 1
  expect tiny.divide_to_float(Integer.from_int(1)).is_near(0.5 / (1e9 + F64(2).sqrt()), 2e-25)
}

test "a quotient that's too large for a float is infinite" {
  huge = nested(1, 1, -3, (3, 2), 2).times(Integer.from_int(10).pow(400))
  expect huge.divide_to_float(Integer.from_int(1)) == -F64.infinity()
}
