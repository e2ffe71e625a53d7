import ./helpers { float_sign }

type Small = Int where -9 <= it <= 9
type Radicand = Int where 0 <= it <= 18
data Sample { whole: Small, factor: Small, radicand: Radicand }

fn surd(whole: Int, factor: Int, radicand: Int) -> Surd {
  Surd {
    whole: Integer.from_int(whole),
    factor: Integer.from_int(factor),
    radicand: Integer.from_int(radicand),
  }
}

fn Sample.exact(self) -> Surd { surd(@whole, @factor, @radicand) }

fn Sample.float(self) -> F64 { F64(@whole) + F64(@factor) * F64(@radicand).sqrt() }

test "small surds agree with floats" (a: Sample, b: Sample) {
  expect a.exact().sign() == float_sign(a.float())
  expect a.exact().compare(b.exact()) == float_sign(a.float() - b.float())
  expect a.exact().divide_to_float(Integer.from_int(7)).is_near(a.float() / 7.0, 1e-14)
}

test "one number written in two ways is a tie" {
  expect surd(1, 3, 8).compare(surd(1, 2, 18)) == 0
  expect surd(-6, 2, 9).sign() == 0
  expect surd(-6, 2, 9).divide_to_float(Integer.from_int(1)) == 0.0
}

test "terms that cancel in floats keep their sign and size" {
  tiny = surd(-1_000_000_000, 1, 1_000_000_000_000_000_001)
  expect tiny.sign() == 1
  expect tiny.divide_to_float(Integer.from_int(1)) == 5e-10
}
