import ./helpers { vector }

// This is (1, 2) + (3, 0) * sqrt(4) + (0, 1) * sqrt(5 + 2 * sqrt(4)), which is (7, 5).
const sample = Position {
  whole: vector(1, 2),
  inner: vector(3, 0),
  outer: vector(0, 1),
  radicand: Surd {
    whole: Integer.from_int(5),
    factor: Integer.from_int(2),
    radicand: Integer.from_int(4),
  },
  divisor: Integer.from_int(1),
}

fn rounded(position: Position) -> Point { position.point(Grid(Point(0, 0), [])) }

expect rounded(sample.mirrored()) == Point(7, -5)
expect rounded(sample.times(vector(1, 2))) == Point(-3, 19)
expect rounded(sample.rotation_from(vector(5, -7))) == Point(0, 1)
expect rounded(sample.over_inner_root().plus(vector(1, -1))) == Point(4.5, 1.5)
expect sample.point(Grid(Point(0.1, 2), [])) == Point(0.8, 2.5)
