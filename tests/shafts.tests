// A round shaft in a round bore, where every corner's circle meets nearly every opposing edge.

import math { tau }
import swing { Obstacle, Point, Swing }
import ../geometry/shapes { origin }
import ./helpers { named, with_gaps }

fn circle(radius: F64, corners: Size) -> List<Point> {
  List.filled_by(corners, i => {
    angle = tau * F64(i) / F64(corners)
    Point(radius * angle.cos(), radius * angle.sin())
  })
}

// Two half rings.
fn housing(bore: F64, corners: Size, gap: F64, rim: F64 = 12.0) -> List<Obstacle> {
  (inside, outside) = (circle(bore, corners), circle(rim, corners))
  half = corners / 2
  with_gaps(
    [
      inside[..half + 1] + outside[..half + 1].reversed(),
      inside[half..] + [inside[0], outside[0]] + outside[half..].reversed(),
    ],
    [gap, gap],
  )
}

test "a shaft is too close to its bore at every angle, if the gap is the clearance or more" {
  found = Swing(circle(10, 720), origin, housing(10.5, 720, each(0.5, 0.6)))
  expect found.free == :ranges([])
  expect found.too_close == [named(0, "a"), named(1, "b")] and found.overlapping.is_empty()
}

test "a shaft spins in its bore, if the gap is a little less than the clearance" {
  expect Swing(circle(10, 720), origin, housing(10.5, 720, 0.4999)).free is :everywhere
}

test "a shaft that's the size of its bore fits only at 0, with every tie" {
  corners = each(720, 1440)
  found = Swing(circle(10, corners), origin, housing(10, corners, 0))
  :ranges([range]) = found.free else panic("there's one range")
  expect range.low.angle == 0.0 and range.high.angle == 0.0
  expect range.low.contacts.size == 4 * corners and range.high.contacts.size == 4 * corners
}
