// Why the signs of a surd's terms, and of the difference of their squares, give its sign.

part of surd

// Where the root is a whole number, the signed squares give the plain sign.
pub proof fn sign_with_whole_root(x: Exact, root: Int) {
  require root >= 0 and x.radicand == root * root

  claim x.sign() == sign_of(x.at(root))
}

// The same goes for the order of two surds.
pub proof fn compare_with_whole_roots(x: Exact, x_root: Int, y: Exact, y_root: Int) {
  require x_root >= 0 and x.radicand == x_root * x_root
  require y_root >= 0 and y.radicand == y_root * y_root

  claim x.compare(y) == sign_of(x.at(x_root) - y.at(y_root))

  rest = x.plus(-y.whole)
  term = signed_square(y.factor) * y.radicand
  sign_with_whole_root(rest, x_root)
  sign_with_whole_root(rest.squared().times(rest.sign()).plus(-term), x_root)
  prove rest.squared().at(x_root) == rest.at(x_root) * rest.at(x_root)
  signed_squares_keep_order(rest.at(x_root), y.factor * y_root)
}

// The surd's value, given its root.
pub spec fn Exact.at(self, root: Int) -> Int { @whole + @factor * root }

proof fn signed_squares_keep_order(a: Int, b: Int) {
  claim sign_of(signed_square(a) - signed_square(b)) == sign_of(a - b)
}

pub spec fn sum_sign(first: Int, second: Int, by_squares: Int) -> Int {
  if first * second >= 0 { sign_of(first + second) } else { first * by_squares }
}

spec fn Exact.term_sign(self) -> Int { sign_of(@factor) * sign_of(@radicand) }

spec fn Exact.term_squared(self) -> Int { @factor * @factor * @radicand }

proof fn sign_by_cases(x: Exact) {
  require x.radicand >= 0

  claim x.sign()
    == sum_sign(sign_of(x.whole), x.term_sign(), sign_of(x.whole * x.whole - x.term_squared()))
}

proof fn compare_by_cases(x: Exact, y: Exact) {
  require x.radicand >= 0 and y.radicand >= 0

  spec rest = x.plus(-y.whole)
  claim x.compare(y)
    == sum_sign(rest.sign(), -y.term_sign(), rest.squared().plus(-y.term_squared()).sign())

  term = signed_square(y.factor) * y.radicand
  prove sign_of(term) == y.term_sign() and y.term_squared() == if term < 0 { -term } else { term }
  if rest.sign() != 0 { square_is_positive(rest, y.term_squared()) }
}

proof fn square_is_positive(x: Exact, extra: Int) {
  require x.radicand >= 0 and extra >= 0 and x.sign() != 0

  claim x.squared().plus(extra).sign() == 1

  (a, b) = (x.whole * x.whole, x.term_squared())
  sum = x.squared().plus(extra)
  sign_by_cases(x)
  sign_by_cases(sum)
  prove sum.term_squared() == 4 * a * b
  prove sum.whole * sum.whole - 4 * a * b >= (a - b) * (a - b)
}
