// Checks the order of rotations against another definition, which uses neither cosines nor surds.

part of rotation

spec data Arrow { x: Int, y: Int }

spec fn Rotation.arrow(self, root: Int) -> Arrow {
  Arrow { x: @cosine().at(root), y: @sine().at(root) }
}

spec fn Rotation.has_root(self, root: Int) -> Bool {
  length = @tip.divisor.value()
  root >= 0
    and @tip.radicand.value() == root * root
    and length > 0
    and @arrow(root).square() == length * length
}

spec fn Arrow.square(self) -> Int { @x * @x + @y * @y }

spec fn Arrow.times(self, scale: Int) -> Arrow { Arrow { x: @x * scale, y: @y * scale } }

spec fn Arrow.cross(self, other: Arrow) -> Int { @x * other.y - @y * other.x }

spec fn Arrow.half(self) -> Int {
  if @y > 0 or (@y == 0 and @x > 0) { 0 } else { 1 }
}

// Within one half of the turn, an arrow comes before those that are to its left.
spec fn Arrow.compare(self, other: Arrow) -> Int {
  if @half() != other.half() { @half() - other.half() } else { -sign_of(@cross(other)) }
}

// Where the roots are whole numbers, rotations are in the order of their directions.
pub proof fn order_is_counterclockwise(a: Rotation, a_root: Int, b: Rotation, b_root: Int) {
  require a.has_root(a_root) and b.has_root(b_root)

  claim a.compare(b) == a.arrow(a_root).compare(b.arrow(b_root))

  (a_length, b_length) = (a.tip.divisor.value(), b.tip.divisor.value())
  (u, v) = (a.arrow(a_root), b.arrow(b_root))
  surd.sign_with_whole_root(a.sine(), a_root)
  surd.sign_with_whole_root(b.sine(), b_root)
  surd.compare_with_whole_roots(
    a.cosine().times(b_length),
    a_root,
    b.cosine().times(a_length),
    b_root,
  )
  prove a.cosine().times(b_length).at(a_root) == u.x * b_length
  prove b.cosine().times(a_length).at(b_root) == v.x * a_length
  order_by_cosine(u, a_length, v, b_length)
}

proof fn order_by_cosine(u: Arrow, u_length: Int, v: Arrow, v_length: Int) {
  require u_length > 0 and u.square() == u_length * u_length
  require v_length > 0 and v.square() == v_length * v_length

  spec cosines = sign_of(u.x * v_length - v.x * u_length)
  claim if u.y >= 0 and v.y >= 0 { u.compare(v) == -cosines }
  claim if u.y < 0 and v.y < 0 { u.compare(v) == cosines }
  claim if u.y >= 0 and v.y < 0 { u.compare(v) == -1 and v.compare(u) == 1 }
  claim if u.y < 0 and v.y >= 0 { u.compare(v) == 1 }

  // Scaled like this, both arrows end on one circle.
  (p, q) = (u.times(v_length), v.times(u_length))
  prove sign_of(p.cross(q)) == sign_of(u.cross(v))
  cross_on_one_circle(p, q)
}

proof fn cross_on_one_circle(p: Arrow, q: Arrow) {
  require p.square() == q.square()

  claim p.y + q.y == 0 or sign_of(p.cross(q)) * sign_of(p.y + q.y) == sign_of(p.x - q.x)
  claim p.y != 0 or q.y != 0 or p.x == q.x or p.x == -q.x

  sum = Arrow { x: p.x + q.x, y: p.y + q.y }
  prove 2 * p.cross(q) * sum.y == (p.x - q.x) * sum.square() - (p.square() - q.square()) * sum.x
  prove sum.y == 0 or sum.square() > 0
}
