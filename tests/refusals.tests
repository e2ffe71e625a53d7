// Bad input, and what its refusals say.

import swing { BadNotches, Invalid, Obstacle, ObstacleName, Point, Refused, Swing }
import ../geometry/shapes { box, corners, lever, origin }
import ./helpers { corridor, named, swing_of }

const crossed = corners([(5, 5), (6, 6), (6, 5), (5, 6)])

fn refusal_of(shape: [Point], pivot: Point, obstacles: [Obstacle]) -> Invalid {
  _ = Swing(shape, pivot, obstacles) catch invalid { return invalid }
  panic("it wasn't refused")
}

test "bad input is refused by name" {
  bad = each(F64.nan(), F64.infinity(), -F64.infinity())
  expect Swing(lever, Point(0, bad), []) fails :pivot_not_finite
  expect swing_of(box(0, 0, bad, 1), []) fails :shape(:corner_not_finite(1))
  expect swing_of(lever, [box(0, 0, 1, bad)]) fails :obstacle(
    ObstacleName { obstacle: 0, label: "a" },
    :corner_not_finite(2),
  )
  expect swing_of([], []) fails :shape(:too_few_corners)
  expect swing_of(lever, [lever, box(0, 2, 9, 2)]) fails :obstacle(
    ObstacleName { obstacle: 1, label: "b" },
    :too_few_corners,
  )
}

test "a bad pivot or shape is refused in plain words" {
  expect "{refusal_of(lever, Point(F64.nan(), 0), [])}" == "the pivot isn't finite"
  expect "{refusal_of(corners([(0, 0), (1, 1), (0, 0)]), origin, [])}"
    == "the shape isn't a simple polygon: it has fewer than three different corners"
  expect "{refusal_of(corners([(0, 0), (1, F64.nan()), (0, 1)]), origin, [])}"
    == "the shape isn't a simple polygon: corner 1 isn't finite"
}

expect "{Invalid.obstacle(named(7, "jamb"), :edges_meet(0, 2))}"
  == "obstacle 7 (\"jamb\") isn't a simple polygon: edges 0 and 2 cross, touch or overlap"

test "a bad polygon says which of two obstacles with one label is meant" {
  walls = [box(-9, 2, 9, 3), crossed].map(at => Obstacle { label: "wall", corners: at })
  invalid = refusal_of(lever, origin, walls)
  expect invalid == :obstacle(named(1, "wall"), :edges_meet(0, 2))
  expect "{invalid}".starts_with("obstacle 1 (\"wall\") isn't a simple polygon")
}

test "a gap that's negative or not finite is refused by name" {
  bad = each(-1.0, -5e-324, F64.infinity(), -F64.infinity(), F64.nan())
  shelves = [1.0, bad].map(gap => Obstacle { label: "shelf", corners: box(-9, 2, 9, 3), gap })
  expect Swing(lever, origin, shelves) fails :gap(ObstacleName { obstacle: 1, label: "shelf" })
}

expect "{Invalid.gap(named(7, "jamb"))}"
  == "obstacle 7 (\"jamb\") has a gap that's negative or isn't finite"

test "a bad polygon is refused before a bad gap, whatever their order" {
  shelf = Obstacle { label: "shelf", corners: box(-9, 2, 9, 3), gap: -1.0 }
  bow = Obstacle { label: "bow", corners: crossed }
  expect refusal_of(lever, origin, [shelf, bow]) == :obstacle(named(1, "bow"), :edges_meet(0, 2))
  expect refusal_of(lever, origin, [bow, shelf]) == :obstacle(named(0, "bow"), :edges_meet(0, 2))
}

test "an angle that isn't finite is refused" {
  found = swing_of(lever, corridor[..each(0, 2)])
  bad = each(F64.nan(), F64.infinity(), -F64.infinity())
  expect found.turn(bad) fails :angle_not_finite
  expect found.turn(1.0, start: bad) fails :angle_not_finite
  expect found.first_stop(:clockwise, start: bad) fails :angle_not_finite
}

test "a turn that overflows is refused for that, before its start is looked at" {
  found = swing_of(lever, [box(-9, -9, 9, 9)])
  expect found.turn(1e308, start: 1e308) fails :angle_not_finite
  expect found.turn(1.0, start: 1e308) fails :starts_in_overlap
}

expect "{Refused.angle_not_finite}" == "an angle isn't finite"

expect "{Refused.starts_in_overlap}"
  == "the shape overlaps an obstacle or is too close to one before it turns"

test "a bad count of notches is refused, before anything else" {
  found = swing_of(lever, [box(-9, 2, 9, 3)])
  count = each(0, 1_000_001, -12, Int.min_value(), Int.max_value())
  _ = found.turn_to_notch(each(1.0, F64.nan()), count, each(0.0, 1.0)) catch BadNotches(bad) {
    expect bad.count == count
    return
  }

  panic("it wasn't refused")
}

expect "{BadNotches { count: 0 }}" == "a full turn may have from 1 to 1,000,000 notches, and not 0"
