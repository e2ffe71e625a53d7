// Numbers with one square root in them, which is what it takes to say where a circle meets a line.

part proofs/surd

import big { Integer }

// A root is worked out to this many binary places, which is well past what a float can show.
const root_bits = 64

pub type Sign = Int where -1 <= it <= 1

// The number whole + factor * sqrt(radicand).
pub data Surd { whole: Integer, factor: Integer, radicand: Integer } where not radicand.negative

pub fn Surd.sign(self) -> Sign {
  claim result == @exact().sign()

  proof sign_by_cases(@exact())
  sign_of_sum(@whole.sign(), @root_term_sign(), () => @times_conjugate().sign())
}

// Returns the sign of self - other. Their radicands may differ.
pub fn Surd.compare(self, other: Surd) -> Sign {
  claim result == @exact().compare(other.exact())

  proof compare_by_cases(@exact(), other.exact())
  rest = Surd { ..self, whole: @whole.sub(other.whole) }
  sign_of_sum(rest.sign(), -other.root_term_sign(), () => {
    square = rest.squared()
    Surd { ..square, whole: square.whole.sub(other.root_term_squared()) }.sign()
  })
}

pub fn Surd.times(self, scale: Integer) -> Surd {
  claim result.exact() == @exact().times(scale.value())

  Surd { whole: @whole.mul(scale), factor: @factor.mul(scale), radicand: @radicand }
}

// The two have to have the same radicand.
pub fn Surd.sub(self, other: Surd) -> Surd {
  claim result.exact() == @exact().minus(other.exact())

  Surd { whole: @whole.sub(other.whole), factor: @factor.sub(other.factor), radicand: @radicand }
}

// Returns the number with its root term cut to a whole number, so it's off by less than 1.
pub fn Surd.truncated(self) -> Integer {
  @whole.add(@root_term_squared().magnitude.sqrt().to_integer().mul_int(@factor.sign()))
}

// Returns self / divisor, to within the float's last bit. The quotient has to fit in a float.
pub fn Surd.divide_to_float(self, divisor: Integer) -> F64 {
  whole = @whole.shl(root_bits)
  root_term = @radicand.magnitude.shl(2 * root_bits).sqrt().to_integer().mul(@factor)
  quotient = if whole.negative == root_term.negative or root_term.is_zero() {
    whole.add(root_term).divide_to_float(divisor.shl(root_bits))
  } else {
    // The terms may nearly cancel, so a + b is found as (a² - b²) / (a - b).
    @times_conjugate().shl(root_bits).divide_to_float(divisor.mul(whole.sub(root_term)))
  }

  quotient else panic("the quotient fits in a float")
}

// Returns the sign of a + b from the signs of a and b, and only if it must, that of a² - b².
pub fn sign_of_sum(first: Sign, second: Sign, compare_squares: fn() -> Sign) -> Sign {
  if first * second >= 0 { (first + second).sign() } else { first * compare_squares() }
}

fn Surd.root_term_sign(self) -> Sign { @factor.sign() * @radicand.sign() }

fn Surd.root_term_squared(self) -> Integer { @factor.mul(@factor).mul(@radicand) }

fn Surd.times_conjugate(self) -> Integer { @whole.mul(@whole).sub(@root_term_squared()) }

pub fn Surd.squared(self) -> Surd {
  claim result.exact() == @exact().squared()

  Surd {
    whole: @whole.mul(@whole).add(@root_term_squared()),
    factor: @whole.mul(@factor).mul_int(2),
    radicand: @radicand,
  }
}

// The claims' own terms. A proof has no square roots, so it compares signed squares, which are in
// the same order as the numbers. The lemmas in proofs/surd.stet tie that to the roots themselves.

pub spec data Exact { whole: Int, factor: Int, radicand: Int }

pub spec fn Surd.exact(self) -> Exact {
  Exact { whole: @whole.value(), factor: @factor.value(), radicand: @radicand.value() }
}

pub spec fn Exact.times(self, scale: Int) -> Exact {
  Exact { whole: @whole * scale, factor: @factor * scale, radicand: @radicand }
}

pub spec fn Exact.sign(self) -> Int {
  sign_of(signed_square(@whole) + signed_square(@factor) * @radicand)
}

// This takes the signed square of self - other.whole, less that of other's root term.
pub spec fn Exact.compare(self, other: Exact) -> Int {
  rest = @plus(-other.whole)
  rest.squared().times(rest.sign()).plus(-signed_square(other.factor) * other.radicand).sign()
}

spec fn Exact.plus(self, whole: Int) -> Exact { Exact { ..self, whole: @whole + whole } }

pub spec fn Exact.minus(self, other: Exact) -> Exact {
  Exact { ..self, whole: @whole - other.whole, factor: @factor - other.factor }
}

pub spec fn Exact.squared(self) -> Exact {
  Exact {
    whole: @whole * @whole + @factor * @factor * @radicand,
    factor: 2 * @whole * @factor,
    radicand: @radicand,
  }
}

pub spec fn sign_of(number: Int) -> Int {
  if number < 0 { -1 } else if number > 0 { 1 } else { 0 }
}

spec fn signed_square(number: Int) -> Int {
  if number < 0 { -(number * number) } else { number * number }
}
