// Numbers with one square root inside another. A line that's a gap away from a slanted edge already
// has a root in it, the edge's length, so it takes a second to say where a circle meets that line.

import big { Integer }
import ./surd { Sign, Surd, sign_of_sum }

// A float is rounded from this many binary digits, which is well past what it can show.
const float_bits = 66

// The number whole + inner * sqrt(radicand.radicand) + outer * sqrt(radicand). The radicand mustn't
// be negative.
pub data Nested { whole: Integer, inner: Integer, outer: Integer, radicand: Surd }

pub fn Nested.sign(self) -> Sign {
  head = @head()
  sign_of_sum(head.sign(), @tail_sign(), () => head.squared().sub(@tail_squared()).sign())
}

// Returns the sign of self - other. Their radicands may differ, at both levels.
pub fn Nested.compare(self, other: Nested) -> Sign {
  roots = Roots { first: @radicand.radicand, second: other.radicand.radicand }
  heads = with_first_root(@head()).sub(with_second_root(other.head()))
  (heads_sign, heads_squared) = (roots.sign(heads), roots.mul(heads, heads))
  (tail_sign, tail_squared) = (@tail_sign(), with_first_root(@tail_squared()))

  // The difference is the heads' difference, plus this tail, less the other tail.
  rest_sign = sign_of_sum(heads_sign, tail_sign, () => roots.sign(heads_squared.sub(tail_squared)))
  sign_of_sum(rest_sign, -other.tail_sign(), () => {
    // The squares differ by this, and by twice the heads' difference times this tail.
    squares = heads_squared.add(tail_squared).sub(with_second_root(other.tail_squared()))
    sign_of_sum(roots.sign(squares), heads_sign * tail_sign, () => {
      product = roots.mul(heads_squared, tail_squared)
      roots.sign(roots.mul(squares, squares).sub(product.times(4)))
    })
  })
}

pub fn Nested.times(self, scale: Integer) -> Nested {
  Nested {
    whole: @whole.mul(scale),
    inner: @inner.mul(scale),
    outer: @outer.mul(scale),
    radicand: @radicand,
  }
}

// Returns self / divisor, to within the float's last bit, or an infinity if no float is that large.
// The divisor has to be positive.
pub fn Nested.divide_to_float(self, divisor: Integer) -> F64 {
  var scale = Integer.from_int(1), scaled = @truncated()
  if scaled.magnitude.bit_length() < float_bits and @sign() == 0 { return 0.0 }

  // The more nearly the terms cancel, the more places it takes.
  while scaled.magnitude.bit_length() < float_bits {
    scale = scale.mul(scale).shl(float_bits)
    scaled = @times(scale).truncated()
  }

  scaled.divide_to_float(divisor.mul(scale)) else F64(scaled.sign()) * F64.infinity()
}

// Returns a whole number that's off by less than 3.
fn Nested.truncated(self) -> Integer {
  tail = @tail_squared().truncated().magnitude.sqrt().to_integer()
  @head().truncated().add(tail.mul_int(@outer.sign()))
}

// The head is the first two terms, and the tail is the last.
fn Nested.head(self) -> Surd {
  Surd { whole: @whole, factor: @inner, radicand: @radicand.radicand }
}

fn Nested.tail_sign(self) -> Sign { @outer.sign() * @radicand.sign() }

fn Nested.tail_squared(self) -> Surd { @radicand.times(@outer.mul(@outer)) }

// The inner radicands of two numbers that are being compared.
data Roots { first: Integer, second: Integer } where not first.negative and not second.negative

// A whole number, plus multiples of the first root, the second, and their product.
data Mixed { whole: Integer, first: Integer, second: Integer, both: Integer }

fn with_first_root(surd: Surd) -> Mixed {
  zero = Integer.from_int(0)
  Mixed { whole: surd.whole, first: surd.factor, second: zero, both: zero }
}

fn with_second_root(surd: Surd) -> Mixed {
  zero = Integer.from_int(0)
  Mixed { whole: surd.whole, first: zero, second: surd.factor, both: zero }
}

fn Mixed.add(self, other: Mixed) -> Mixed {
  Mixed {
    whole: @whole.add(other.whole),
    first: @first.add(other.first),
    second: @second.add(other.second),
    both: @both.add(other.both),
  }
}

fn Mixed.sub(self, other: Mixed) -> Mixed { @add(other.times(-1)) }

fn Mixed.times(self, scale: Int) -> Mixed {
  Mixed {
    whole: @whole.mul_int(scale),
    first: @first.mul_int(scale),
    second: @second.mul_int(scale),
    both: @both.mul_int(scale),
  }
}

fn Roots.mul(self, a: Mixed, b: Mixed) -> Mixed {
  Mixed {
    whole: a.whole.mul(b.whole)
      .add(a.first.mul(b.first).mul(@first))
      .add(a.second.mul(b.second).add(a.both.mul(b.both).mul(@first)).mul(@second)),
    first: a.whole.mul(b.first)
      .add(a.first.mul(b.whole))
      .add(a.second.mul(b.both).add(a.both.mul(b.second)).mul(@second)),
    second: a.whole.mul(b.second)
      .add(a.second.mul(b.whole))
      .add(a.first.mul(b.both).add(a.both.mul(b.first)).mul(@first)),
    both: a.whole.mul(b.both)
      .add(a.both.mul(b.whole))
      .add(a.first.mul(b.second))
      .add(a.second.mul(b.first)),
  }
}

fn Roots.sign(self, number: Mixed) -> Sign {
  // The number is whole + factor * sqrt(second).
  whole = Surd { whole: number.whole, factor: number.first, radicand: @first }
  factor = Surd { whole: number.second, factor: number.both, radicand: @first }
  sign_of_sum(whole.sign(), factor.sign() * @second.sign(), () => {
    whole.squared().sub(factor.squared().times(@second)).sign()
  })
}
