// A round shaft in a round bore, where every corner's circle meets nearly every opposing edge.

import math { pi }
import random
import swing { Obstacle, Point, Range, Swing }
import ../geometry/shapes { circle, half_rings, origin }
import ./helpers { has_ranges, named, ranges_of, with_gaps }

fn housing(bore: F64, corners: Size, gap: F64, rim: F64 = 12.0) -> List<Obstacle> {
  with_gaps(half_rings(bore, corners, rim), [gap, gap])
}

test "a shaft is too close to its bore at every angle, if the gap is the clearance or more" {
  found = Swing(circle(10, 720), origin, housing(10.5, 720, each(0.5, 0.6)))
  expect found.free == :ranges([])
  expect found.too_close == [named(0, "a"), named(1, "b")] and found.overlapping.is_empty()
}

test "a shaft spins in its bore, if the gap is a little less than the clearance" {
  expect Swing(circle(10, 720), origin, housing(10.5, 720, 0.4999)).free is :everywhere
}

test "a shaft that's the size of its bore fits only at 0, with every tie" {
  corners = each(720, 1440)
  found = Swing(circle(10, corners), origin, housing(10, corners, 0))
  [range] = ranges_of(found) else panic("there's one range")
  expect range.low.angle == 0.0 and range.high.angle == 0.0
  expect range.low.contacts.size == 4 * corners and range.high.contacts.size == 4 * corners
}

test "a shaft that's the size of its bore is too close to it, however small the gap" {
  found = Swing(circle(10, 360), origin, housing(10, 360, each(1e-4, 1e-9, 1e-20)))
  expect found.free == :ranges([]) and found.too_close.size == 2
}

test "a shaft that turns off center is stopped by one contact either way" {
  found = Swing(circle(10, 720), Point(0.03, 0), housing(10.05, 720, 0))
  expect has_ranges(found, [(-1.9657732601973, 1.9657732601973)], 1e-12)
  Range { low, high } = ranges_of(found)[0]
  expect low.contacts.size == 1 and high.contacts.size == 1
}

type Fit = none_free | wobbles | spins

// The answers come from trigonometry. Working out every pair exactly would run far past the limit.
test "any shaft in any bore is answered quickly, whether it's stuck, wobbles or spins" {
  set_time_limit(120s)
  (fit, has_gap, seed) = (each(Fit.all), each(false, true), each(0..2))
  var rng = random.new(u64(4 * Int(fit) + 2 * Int(u8(has_gap)) + seed))
  (corners, radius) = (2 * rng.between(250, 400), 0.01 + 50.0 * rng.float())
  half_pitch = pi / F64(corners)
  gap = if has_gap { radius * (0.001 + 0.1 * rng.float()) } else { 0.0 }

  // A corner of the shaft is the gap from a flat of the bore when it's this far from its middle.
  from_middle = half_pitch * (0.1 + 0.8 * rng.float())
  to_flat = gap + match fit {
    :none_free => radius * (2.0 * half_pitch - from_middle).cos()
    :wobbles => radius * from_middle.cos()
    :spins => radius / from_middle.cos()
  }

  bore = to_flat / half_pitch.cos()
  found = Swing(circle(radius, corners), origin, housing(bore, corners, gap, rim: 1.2 * bore))
  expect found.too_close.size == if fit is :none_free and has_gap { 2 } else { 0 }
  expect found.overlapping.size == if fit is :none_free and not has_gap { 2 } else { 0 }
  expect (found.free is :everywhere) == (fit is :spins)
  :ranges(ranges) = found.free else return
  expect ranges.size == if fit is :wobbles { corners } else { 0 }
  for i, range in ranges {
    (middle, play) = (2.0 * half_pitch * F64(i), half_pitch - from_middle)
    expect range.low.angle.is_near(middle - play, 1e-10)
    expect range.high.angle.is_near(middle + play, 1e-10)
  }
}
