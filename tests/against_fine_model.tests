// The same random scenes, moved off their grid and away from the origin, against the fine model.

import math { tau }
import random { Rng }
import swing { Obstacle, Point, Stop, Swing }
import ./fine_model
import ./helpers { labeled, named, with_gaps }
import ./model { Dot }
import ./random_scenes { random_gap, random_scene }

fn check_stop(stop: Stop, expected: fine_model.Stop) {
  expect stop.angle.is_near(expected.radians, 3e-15)
  expect stop.contacts.map(
    one => (Int(one.obstacle), one.corner_of, Int(one.corner), Int(one.edge))
  ) == expected.contacts.map(one => (one.obstacle, one.corner_of, one.corner, one.edge))
  for i, contact in stop.contacts {
    check_point(contact.point, expected.contacts[i].point)
    check_point(contact.shape_point(), expected.contacts[i].shape_point)
  }
}

fn check_point(point: Point, expected: Point) {
  Point { x, y } = expected
  expect point.x.is_near(x, x.abs() * F64.epsilon() + 1e-150)
  expect point.y.is_near(y, y.abs() * F64.epsilon() + 1e-150)
}

// Moves a random scene's corners and pivot by `place`, checks it, and returns the model's answer.
fn check(edit rng: Rng, place: fn(Dot) -> Point) -> fine_model.Answer {
  scene = random_scene(edit rng)
  (shape, pivot) = (scene.shape.map(place), place(Dot { x: 0, y: 0 }))
  check_answer(shape, pivot, labeled(scene.obstacles.map(polygon => polygon.map(place))))
}

// The same, with gaps. `measure` is given each one in tenths of the grid's unit.
fn check_with_gaps(
  edit rng: Rng,
  place: fn(Dot) -> Point,
  measure: fn(Int) -> F64,
) -> fine_model.Answer {
  scene = random_scene(edit rng)
  gaps = scene.obstacles.map(polygon => measure(random_gap(edit rng, scene, polygon)))
  obstacles = with_gaps(scene.obstacles.map(polygon => polygon.map(place)), gaps)
  check_answer(scene.shape.map(place), place(Dot { x: 0, y: 0 }), obstacles)
}

fn check_answer(shape: [Point], pivot: Point, obstacles: [Obstacle]) -> fine_model.Answer {
  found = Swing(shape, pivot, obstacles)
  expected = fine_model.answer(shape, pivot, obstacles)
  expect found.too_close == expected.too_close.map(i => named(i, obstacles[i].label))
  expect found.overlapping == expected.overlapping.map(i => named(i, obstacles[i].label))
  expect (found.free is :everywhere) == (expected.is_ever_free and expected.highs.is_empty())

  if found.free is :ranges(ranges) {
    expect ranges.size == expected.lows.size and ranges.size == expected.highs.size
    for i, range in ranges {
      check_stop(range.low, expected.lows[i])
      check_stop(range.high, expected.highs[i])
    }
  }

  expected
}

const scenes_per_seed = 20

test "decimal coordinates about any pivot keep their exact ties" {
  var rng = random.new(u64(each(0..10)))
  for _ in 0..scenes_per_seed {
    // This scales, turns and shifts the grid with no rounding.
    (a, b) = (rng.between(1, 99), rng.between(-99, 99))
    (x, y) = (rng.between(-9999, 9999), rng.between(-9999, 9999))
    exponent = rng.between(-4, -1)
    expected = check(
      edit rng,
      dot => Point(
        F64.from_decimal(x + a * dot.x - b * dot.y, exponent),
        F64.from_decimal(y + b * dot.x + a * dot.y, exponent),
      ),
    )

    expect expected.near_ties == 0
  }
}

test "computed coordinates turn ties into near ties, which aren't listed" {
  var rng = random.new(u64(each(100..110))), near_ties = 0
  for _ in 0..scenes_per_seed {
    (angle, scale) = (tau * rng.float(), 0.5 + rng.float())
    (a, b) = (scale * angle.cos(), scale * angle.sin())
    (x, y) = (9.0 * rng.float() - 4.5, 9.0 * rng.float() - 4.5)
    near_ties += check(edit rng, dot => {
      Point(x + a * F64(dot.x) - b * F64(dot.y), y + b * F64(dot.x) + a * F64(dot.y))
    }).near_ties
  }

  expect near_ties >= 10
}

test "coordinates that are one float off mix ties with near ties" {
  var rng = random.new(u64(each(200..210))), near_ties = 0
  for _ in 0..scenes_per_seed {
    var nudges = random.new(u64(rng.below(1_000_000)))
    (x, y) = (rng.between(-3, 3), rng.between(-3, 3))
    near_ties += check(edit rng, dot => {
      Point(nudged(x + dot.x, edit nudges), nudged(y + dot.y, edit nudges))
    }).near_ties
  }

  expect near_ties >= 10
}

test "decimal gaps keep their exact ties, at any slant" {
  var rng = random.new(u64(each(300..330))), stops = 0
  for _ in 0..scenes_per_seed {
    // A gap is scaled by the length of (a, b), so that has to be whole.
    (a, b, length) = [(1, 0, 1), (3, 4, 5), (12, -5, 13), (-20, 21, 29)][rng.below(4)]
    (x, y) = (rng.between(-999, 999), rng.between(-999, 999))
    exponent = rng.between(-3, 0)
    expected = check_with_gaps(
      edit rng,
      dot => Point(
        F64.from_decimal(x + a * dot.x - b * dot.y, exponent),
        F64.from_decimal(y + b * dot.x + a * dot.y, exponent),
      ),
      tenths => F64.from_decimal(tenths * length, exponent - 1),
    )

    expect expected.near_ties == 0
    stops += expected.highs.count(stop => stop.contacts.any(one => one.point != one.shape_point))
  }

  expect stops >= 3
}

test "computed gaps turn ties into near ties, which aren't listed" {
  var rng = random.new(u64(each(400..410))), near_ties = 0
  for _ in 0..scenes_per_seed {
    (angle, scale) = (tau * rng.float(), 0.5 + rng.float())
    (a, b) = (scale * angle.cos(), scale * angle.sin())
    near_ties += check_with_gaps(
      edit rng,
      dot => Point(a * F64(dot.x) - b * F64(dot.y), b * F64(dot.x) + a * F64(dot.y)),
      tenths => scale * F64(tenths) / 10.0,
    ).near_ties
  }

  expect near_ties >= 10
}

test "gaps that are one float off mix ties with near ties" {
  var rng = random.new(u64(each(500..510))), near_ties = 0
  for _ in 0..scenes_per_seed {
    var nudges = random.new(u64(rng.below(1_000_000)))
    near_ties += check_with_gaps(
      edit rng,
      dot => Point(F64(dot.x), F64(dot.y)),
      tenths => {
        gap = F64(tenths) / 10.0
        if tenths == 0 {
          [0.0, 1e-20][nudges.below(2)]
        } else {
          gap.nextafter([0.0, gap, 99.0][nudges.below(3)])
        }
      },
    ).near_ties
  }

  expect near_ties >= 10
}

fn nudged(coordinate: Int, edit rng: Rng) -> F64 {
  if rng.chance(0.8) { return F64(coordinate) }
  toward = if rng.chance(0.5) { 99.0 } else { -99.0 }
  if coordinate == 0 { F64(1e-20).copysign(toward) } else { F64(coordinate).nextafter(toward) }
}
