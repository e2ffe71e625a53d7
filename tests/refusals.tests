// Bad input, and what its refusals say.

import swing { BadNotches, Invalid, Obstacle, ObstacleName, Point, Refused, Swing }
import ../geometry/shapes { box, corners, lever, origin }
import ./helpers { corridor, named, swing_of }

const crossed = corners([(5, 5), (6, 6), (6, 5), (5, 6)])

test "bad input is refused by name" {
  bad = each(F64.nan(), F64.infinity(), -F64.infinity())
  expect Swing(lever, Point(0, bad), []) fails :pivot_not_finite
  expect swing_of(box(0, 0, bad, 1), []) fails :shape(:corner_not_finite(1))
  expect swing_of(lever, [box(0, 0, 1, bad)]) fails :obstacle(
    ObstacleName { obstacle: 0, label: "a" },
    :corner_not_finite(2),
  )
  expect swing_of([], []) fails :shape(:too_few_corners)
  expect swing_of(lever, [lever, box(0, 2, 9, 2)]) fails :obstacle(
    ObstacleName { obstacle: 1, label: "b" },
    :too_few_corners,
  )
}

expect "{Invalid.obstacle(named(7, "jamb"), :edges_meet(0, 2))}"
  == "obstacle 7 (\"jamb\") isn't a simple polygon: edges 0 and 2 cross, touch or overlap"

test "a bad polygon says which of two obstacles with one label is meant" {
  walls = [box(-9, 2, 9, 3), crossed].map(at => Obstacle { label: "wall", corners: at })
  _ = Swing(lever, origin, walls) catch invalid {
    expect invalid == :obstacle(named(1, "wall"), :edges_meet(0, 2))
    expect "{invalid}".starts_with("obstacle 1 (\"wall\") isn't a simple polygon")
    return
  }

  panic("its edges cross")
}

test "a gap that's negative or not finite is refused by name" {
  bad = each(-1.0, -5e-324, F64.infinity(), -F64.infinity(), F64.nan())
  shelves = [1.0, bad].map(gap => Obstacle { label: "shelf", corners: box(-9, 2, 9, 3), gap })
  expect Swing(lever, origin, shelves) fails :gap(ObstacleName { obstacle: 1, label: "shelf" })
}

expect "{Invalid.gap(named(7, "jamb"))}"
  == "obstacle 7 (\"jamb\") has a gap that's negative or isn't finite"

test "an angle that isn't finite is refused" {
  found = swing_of(lever, corridor[..each(0, 2)])
  bad = each(F64.nan(), F64.infinity(), -F64.infinity())
  expect found.turn(bad) fails :angle_not_finite
  expect found.turn(1.0, start: bad) fails :angle_not_finite
  expect found.first_stop(:clockwise, start: bad) fails :angle_not_finite
}

expect "{Refused.starts_in_overlap}"
  == "the shape overlaps an obstacle or is too close to one before it turns"

test "a bad count of notches is refused, before anything else" {
  found = swing_of(lever, [box(-9, 2, 9, 3)])
  count = each(0, 1_000_001, -12, Int.min_value(), Int.max_value())
  _ = found.turn_to_notch(each(1.0, F64.nan()), count, each(0.0, 1.0)) catch BadNotches(bad) {
    expect bad.count == count
    return
  }

  panic("it wasn't refused")
}

expect "{BadNotches { count: 0 }}" == "a full turn may have from 1 to 1,000,000 notches, and not 0"
