// The same random scenes, moved off their grid and away from the origin, against the fine model.

import math { tau }
import random { Rng }
import swing { Point, Stop, Swing }
import ./fine_model
import ./helpers { labeled, named }
import ./model { Dot }
import ./random_scenes { random_scene }

fn check_stop(stop: Stop, expected: fine_model.Stop) {
  expect stop.angle.is_near(expected.radians, 3e-15)
  expect stop.contacts.map(
    one => (Int(one.obstacle), one.corner_of, Int(one.corner), Int(one.edge))
  ) == expected.contacts.map(one => (one.obstacle, one.corner_of, one.corner, one.edge))
  for i, contact in stop.contacts {
    Point { x, y } = expected.contacts[i].point
    expect contact.point.x.is_near(x, x.abs() * F64.epsilon() + 1e-150)
    expect contact.point.y.is_near(y, y.abs() * F64.epsilon() + 1e-150)
  }
}

// Moves a random scene's corners and pivot by `place`, checks it, and returns the model's answer.
fn check(edit rng: Rng, place: fn(Dot) -> Point) -> fine_model.Answer {
  scene = random_scene(edit rng)
  (shape, pivot) = (scene.shape.map(place), place(Dot { x: 0, y: 0 }))
  polygons = scene.obstacles.map(polygon => polygon.map(place))
  obstacles = labeled(polygons)
  found = Swing(shape, pivot, obstacles)
  expected = fine_model.answer(shape, pivot, polygons)
  expect found.overlapping == expected.overlapping.map(i => named(i, obstacles[i].label))
  expect (found.free is :everywhere) == (expected.is_ever_free and expected.highs.is_empty())

  if found.free is :ranges(ranges) {
    expect ranges.size == expected.lows.size and ranges.size == expected.highs.size
    for i, range in ranges {
      check_stop(range.low, expected.lows[i])
      check_stop(range.high, expected.highs[i])
    }
  }

  expected
}

const scenes_per_seed = 20

test "decimal coordinates about any pivot keep their exact ties" {
  var rng = random.new(u64(each(0..10)))
  for _ in 0..scenes_per_seed {
    // This scales, turns and shifts the grid with no rounding.
    (a, b) = (rng.between(1, 99), rng.between(-99, 99))
    (x, y) = (rng.between(-9999, 9999), rng.between(-9999, 9999))
    exponent = rng.between(-4, -1)
    expected = check(
      edit rng,
      dot => Point(
        F64.from_decimal(x + a * dot.x - b * dot.y, exponent),
        F64.from_decimal(y + b * dot.x + a * dot.y, exponent),
      ),
    )

    expect expected.near_ties == 0
  }
}

test "computed coordinates turn ties into near ties, which aren't listed" {
  var rng = random.new(u64(each(100..110))), near_ties = 0
  for _ in 0..scenes_per_seed {
    (angle, scale) = (tau * rng.float(), 0.5 + rng.float())
    (a, b) = (scale * angle.cos(), scale * angle.sin())
    (x, y) = (9.0 * rng.float() - 4.5, 9.0 * rng.float() - 4.5)
    near_ties += check(edit rng, dot => {
      Point(x + a * F64(dot.x) - b * F64(dot.y), y + b * F64(dot.x) + a * F64(dot.y))
    }).near_ties
  }

  expect near_ties >= 10
}

test "coordinates that are one float off mix ties with near ties" {
  var rng = random.new(u64(each(200..210))), near_ties = 0
  for _ in 0..scenes_per_seed {
    var nudges = random.new(u64(rng.below(1_000_000)))
    (x, y) = (rng.between(-3, 3), rng.between(-3, 3))
    near_ties += check(edit rng, dot => {
      Point(nudged(x + dot.x, edit nudges), nudged(y + dot.y, edit nudges))
    }).near_ties
  }

  expect near_ties >= 10
}

fn nudged(coordinate: Int, edit rng: Rng) -> F64 {
  if rng.chance(0.8) { return F64(coordinate) }
  toward = if rng.chance(0.5) { 99.0 } else { -99.0 }
  if coordinate == 0 { F64(1e-20).copysign(toward) } else { F64(coordinate).nextafter(toward) }
}
