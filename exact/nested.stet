// Numbers with one square root inside another. A line that's a gap away from a slanted edge already
// has a root in it, the edge's length, so it takes a second to say where a circle meets that line.

part proofs/nested

import big { Integer }
import ./surd { Exact, Sign, Surd, sign_of, sign_of_sum }

// A float is rounded from this many binary digits, which is well past what it can show.
const float_bits = 66

// The number whole + inner * sqrt(radicand.radicand) + outer * sqrt(radicand). The radicand mustn't
// be negative.
pub data Nested { whole: Integer, inner: Integer, outer: Integer, radicand: Surd }

pub fn Nested.sign(self) -> Sign {
  claim every roots: Whole {
    if @has_roots(roots) { result == sign_of(@at(roots)) }
  } by {
    head_and_tail(self, roots)
  }

  head = @head()
  sign_of_sum(head.sign(), @tail_sign(), () => head.squared().sub(@tail_squared()).sign())
}

// Returns the sign of self - other. Their radicands may differ, at both levels.
pub fn Nested.compare(self, other: Nested) -> Sign {
  claim every own: Whole {
    every others: Whole {
      if @has_roots(own) and other.has_roots(others) {
        result == sign_of(@at(own) - other.at(others))
      }
    }
  }

  radicands = Roots { first: @radicand.radicand, second: other.radicand.radicand }
  heads = with_first_root(@head()).sub(with_second_root(other.head()))
  tail = Term { sign: @tail_sign(), squared: with_first_root(@tail_squared()) }
  other_tail = Term { sign: -other.tail_sign(), squared: with_second_root(other.tail_squared()) }
  order = radicands.sign_of_three(heads, tail, other_tail)
  prove every own: Whole {
    every others: Whole {
      if @has_roots(own) and other.has_roots(others) {
        order == sign_of(@at(own) - other.at(others))
      }
    }
  } by {
    spec both = Whole { first: own.first, second: others.first }
    prove radicands.are(both)
    prove heads.at(both) == @head_at(own) - other.head_at(others)
    prove tail.squared.at(both) == @tail_at(own) * @tail_at(own)
    prove other_tail.squared.at(both) == other.tail_at(others) * other.tail_at(others)
    prove tail.has(@tail_at(own), both)
    prove other_tail.has(-other.tail_at(others), both)
    spec given = Values { roots: both, b: @tail_at(own), c: -other.tail_at(others) }
    prove order == sign_of(heads.at(given.roots) + given.b + given.c)
  }

  order
}

pub fn Nested.times(self, scale: Integer) -> Nested {
  Nested {
    whole: @whole.mul(scale),
    inner: @inner.mul(scale),
    outer: @outer.mul(scale),
    radicand: @radicand,
  }
}

// Returns self / divisor, to within the float's last bit, or an infinity if no float is that large.
// The divisor has to be positive.
pub fn Nested.divide_to_float(self, divisor: Integer) -> F64 {
  var scale = Integer.from_int(1), scaled = @truncated()
  if scaled.magnitude.bit_length() < float_bits and @sign() == 0 { return 0.0 }

  // The more nearly the terms cancel, the more places it takes.
  while scaled.magnitude.bit_length() < float_bits {
    scale = scale.mul(scale).shl(float_bits)
    scaled = @times(scale).truncated()
  }

  scaled.divide_to_float(divisor.mul(scale)) else F64(scaled.sign()) * F64.infinity()
}

// Returns a whole number that's off by less than 3.
fn Nested.truncated(self) -> Integer {
  tail = @tail_squared().truncated().magnitude.sqrt().to_integer()
  @head().truncated().add(tail.mul_int(@outer.sign()))
}

// The head is the first two terms, and the tail is the last.
fn Nested.head(self) -> Surd {
  Surd { whole: @whole, factor: @inner, radicand: @radicand.radicand }
}

fn Nested.tail_sign(self) -> Sign {
  claim every roots: Whole {
    if @has_roots(roots) { result == sign_of(@tail_at(roots)) }
  } by {
    head_and_tail(self, roots)
  }

  @outer.sign() * @radicand.sign()
}

fn Nested.tail_squared(self) -> Surd {
  claim result.exact() == @radicand.exact().times(@outer.value() * @outer.value())
  claim every roots: Whole {
    if @has_roots(roots) {
      result.exact().at(roots.first) == @tail_at(roots) * @tail_at(roots)
    }
  }

  @radicand.times(@outer.mul(@outer))
}

// The inner radicands of two numbers that are being compared.
data Roots { first: Integer, second: Integer } where not first.negative and not second.negative

// A whole number, plus multiples of the first root, the second, and their product.
data Mixed { whole: Integer, first: Integer, second: Integer, both: Integer }

fn with_first_root(surd: Surd) -> Mixed {
  claim every roots: Whole { result.at(roots) == surd.exact().at(roots.first) }

  zero = Integer.from_int(0)
  Mixed { whole: surd.whole, first: surd.factor, second: zero, both: zero }
}

fn with_second_root(surd: Surd) -> Mixed {
  claim every roots: Whole { result.at(roots) == surd.exact().at(roots.second) }

  zero = Integer.from_int(0)
  Mixed { whole: surd.whole, first: zero, second: surd.factor, both: zero }
}

fn Mixed.add(self, other: Mixed) -> Mixed {
  claim every roots: Whole { result.at(roots) == @at(roots) + other.at(roots) }

  Mixed {
    whole: @whole.add(other.whole),
    first: @first.add(other.first),
    second: @second.add(other.second),
    both: @both.add(other.both),
  }
}

fn Mixed.sub(self, other: Mixed) -> Mixed {
  claim every roots: Whole { result.at(roots) == @at(roots) - other.at(roots) }

  @add(other.times(-1))
}

fn Mixed.times(self, scale: Int) -> Mixed {
  claim every roots: Whole { result.at(roots) == @at(roots) * scale }

  Mixed {
    whole: @whole.mul_int(scale),
    first: @first.mul_int(scale),
    second: @second.mul_int(scale),
    both: @both.mul_int(scale),
  }
}

fn Roots.mul(self, a: Mixed, b: Mixed) -> Mixed {
  claim every roots: Whole {
    if @are(roots) { result.at(roots) == a.at(roots) * b.at(roots) }
  }

  Mixed {
    whole: a.whole.mul(b.whole)
      .add(a.first.mul(b.first).mul(@first))
      .add(a.second.mul(b.second).add(a.both.mul(b.both).mul(@first)).mul(@second)),
    first: a.whole.mul(b.first)
      .add(a.first.mul(b.whole))
      .add(a.second.mul(b.both).add(a.both.mul(b.second)).mul(@second)),
    second: a.whole.mul(b.second)
      .add(a.second.mul(b.whole))
      .add(a.first.mul(b.both).add(a.both.mul(b.first)).mul(@first)),
    both: a.whole.mul(b.both)
      .add(a.both.mul(b.whole))
      .add(a.first.mul(b.second))
      .add(a.second.mul(b.first)),
  }
}

fn Roots.sign(self, number: Mixed) -> Sign {
  claim every roots: Whole {
    if @are(roots) { result == sign_of(number.at(roots)) }
  } by {
    mixed_sign(self, number, roots)
  }

  // The number is whole + factor * sqrt(second).
  whole = Surd { whole: number.whole, factor: number.first, radicand: @first }
  factor = Surd { whole: number.second, factor: number.both, radicand: @first }
  sign_of_sum(whole.sign(), factor.sign() * @second.sign(), () => {
    whole.squared().sub(factor.squared().times(@second)).sign()
  })
}

// A term that's known only by its sign and its square.
data Term { sign: Sign, squared: Mixed }

fn Roots.sign_of_two(self, a: Mixed, b: Term) -> Sign {
  claim every given: Values {
    if @are(given.roots) and b.has(given.b, given.roots) {
      result == sign_of(a.at(given.roots) + given.b)
    }
  } by {
    two_terms(a.at(given.roots), given.b)
  }

  sign_of_sum(@sign(a), b.sign, () => @sign(@mul(a, a).sub(b.squared)))
}

fn Roots.sign_of_three(self, a: Mixed, b: Term, c: Term) -> Sign {
  claim every given: Values {
    if @are(given.roots) and b.has(given.b, given.roots) and c.has(given.c, given.roots) {
      result == sign_of(a.at(given.roots) + given.b + given.c)
    }
  }

  sign_of_sum(@sign_of_two(a, b), c.sign, () => @compare_squares(a, b, c))
}

// Returns the sign of (a + b)² - c², which is (a² + b² - c²) + 2ab.
fn Roots.compare_squares(self, a: Mixed, b: Term, c: Term) -> Sign {
  claim every given: Values {
    if @are(given.roots) and b.has(given.b, given.roots) { result == given.squares_sign(a, c) }
  }

  a_squared = @mul(a, a)
  squares = a_squared.add(b.squared).sub(c.squared)
  twice_product = Term { sign: @sign(a) * b.sign, squared: @mul(a_squared, b.squared).times(4) }
  order = @sign_of_two(squares, twice_product)
  prove every given: Values {
    if @are(given.roots) and b.has(given.b, given.roots) { order == given.squares_sign(a, c) }
  } by {
    spec a_value = a.at(given.roots)
    spec product = Values { ..given, b: 2 * a_value * given.b }
    square_of_sum(a_value, given.b)
    prove twice_product.has(product.b, product.roots)
  }

  order
}
