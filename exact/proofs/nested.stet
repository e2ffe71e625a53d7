// Why the signs of a few squares give the sign of a sum of nested roots. A proof has no square
// roots, so the claims are about numbers whose roots are whole.

part of nested

// The values of two roots: a number's inner and outer ones, or the inner ones of two numbers.
pub spec data Whole { first: Int, second: Int }

// The values of the inner roots, and of two terms.
spec data Values { roots: Whole, b: Int, c: Int }

pub spec fn Nested.has_roots(self, roots: Whole) -> Bool {
  is_root(roots.first, @radicand.radicand.value())
    and is_root(roots.second, @radicand.exact().at(roots.first))
}

// The number's value, given its roots.
pub spec fn Nested.at(self, roots: Whole) -> Int { @head_at(roots) + @tail_at(roots) }

spec fn Nested.head_at(self, roots: Whole) -> Int { @whole.value() + @inner.value() * roots.first }

spec fn Nested.tail_at(self, roots: Whole) -> Int {
  opaque

  @outer.value() * roots.second
}

spec fn Roots.are(self, roots: Whole) -> Bool {
  is_root(roots.first, @first.value()) and is_root(roots.second, @second.value())
}

spec fn Mixed.at(self, roots: Whole) -> Int {
  opaque
  @whole.value()
    + @first.value() * roots.first
    + (@second.value() + @both.value() * roots.first) * roots.second
}

spec fn Term.has(self, value: Int, roots: Whole) -> Bool {
  opaque

  @sign == sign_of(value) and @squared.at(roots) == value * value
}

// The sign of (a + b)² - c².
spec fn Values.squares_sign(self, a: Mixed, c: Term) -> Int {
  sum = a.at(@roots) + @b
  sign_of(sum * sum - c.squared.at(@roots))
}

spec fn is_root(root: Int, square: Int) -> Bool { root >= 0 and square == root * root }

proof fn head_and_tail(x: Nested, roots: Whole) {
  require x.has_roots(roots)

  spec head = Exact {
    whole: x.whole.value(),
    factor: x.inner.value(),
    radicand: x.radicand.radicand.value(),
  }

  spec square = x.radicand.exact().times(x.outer.value() * x.outer.value())
  spec tail_sign = sign_of(x.outer.value()) * x.radicand.exact().sign()
  claim tail_sign == sign_of(x.tail_at(roots))
  claim square.at(roots.first) == x.tail_at(roots) * x.tail_at(roots)
  claim sign_of(x.at(roots))
    == surd.sum_sign(head.sign(), tail_sign, head.squared().minus(square).sign())

  surd.sign_with_whole_root(x.radicand.exact(), roots.first)
  surd_and_term(head, roots.first, x.tail_at(roots), square)
}

proof fn mixed_sign(radicands: Roots, number: Mixed, roots: Whole) {
  require radicands.are(roots)

  spec (first, second) = (radicands.first.value(), radicands.second.value())
  spec whole = Exact { whole: number.whole.value(), factor: number.first.value(), radicand: first }
  spec factor = Exact { whole: number.second.value(), factor: number.both.value(), radicand: first }
  spec square = factor.squared().times(second)
  claim sign_of(number.at(roots)) == surd.sum_sign(
    whole.sign(),
    factor.sign() * sign_of(second),
    whole.squared().minus(square).sign(),
  )

  term = factor.at(roots.first) * roots.second
  surd.sign_with_whole_root(factor, roots.first)
  product_sign(factor.at(roots.first), roots.second)
  prove sign_of(second) == sign_of(roots.second)
  prove square.at(roots.first) == term * term
  surd_and_term(whole, roots.first, term, square)
}

proof fn surd_and_term(x: Exact, root: Int, term: Int, square: Exact) {
  require is_root(root, x.radicand) and square.at(root) == term * term

  claim sign_of(x.at(root) + term)
    == surd.sum_sign(x.sign(), sign_of(term), x.squared().minus(square).sign())

  prove x.squared().minus(square).at(root) == x.at(root) * x.at(root) - term * term

  surd.sign_with_whole_root(x.squared().minus(square), root)
  two_terms(x.at(root), term)
}

proof fn two_terms(a: Int, b: Int) {
  claim sign_of(a + b) == surd.sum_sign(sign_of(a), sign_of(b), sign_of(a * a - b * b))
}

proof fn product_sign(a: Int, b: Int) { claim sign_of(a * b) == sign_of(a) * sign_of(b) }

proof fn square_of_sum(a: Int, b: Int) {
  claim (a + b) * (a + b) == a * a + b * b + 2 * a * b
  claim (2 * a * b) * (2 * a * b) == (a * a) * (b * b) * 4
  claim sign_of(2 * a * b) == sign_of(a) * sign_of(b)
}
