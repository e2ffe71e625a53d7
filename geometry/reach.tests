import random

fn Reach.has(self, radius: Integer) -> Bool {
  @near.compare(radius) <= 0 and radius.compare(@far) <= 0
}

test "every edge that a circle meets is found, with at most one neighbor" {
  size = each(3..70)
  var rng = random.new(u64(size)), radius = 0
  edges = List.filled_by(size, _ => {
    before = radius
    radius += rng.between(-3, 3)
    Reach {
      near: Integer.from_int(min(before, radius)),
      far: Integer.from_int(max(before, radius)),
    }
  })

  runs = Runs(edges)
  for circle in -30..=30 {
    is_met = edges.map(edge => edge.has(Integer.from_int(circle)))
    expected =
      List.filled_by(size, i => Size(i)).filter(i => is_met[i] or is_met.get(i ^ 1) == true)
    expect runs.edges_where(run => run.has(Integer.from_int(circle))) == expected
  }
}

test "a widened reach has every radius that comes within the gap, and hardly any others" {
  (near, length, tenths) = (each(0..40), each(0, 7), each(1, 5, 10, 25, 70))
  reach = Reach { near: Integer.from_int(near), far: Integer.from_int(near + length) }
  wide = reach.widened(Length { units: Integer.from_int(tenths), scale: Integer.from_int(10) })
  for radius in 0..250 {
    (from_pivot, least) = (F64(radius).sqrt(), F64(max(near - 1, 0)).sqrt())
    distance = max(least - from_pivot, from_pivot - F64(near + length).sqrt())
    expect wide.has(Integer.from_int(radius)) == (distance < F64(tenths) / 10.0 + 1e-12)
  }
}
