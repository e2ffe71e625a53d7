// Rules that need no model, on coordinates of wildly different sizes.

import math { tau }
import random { Rng }
import swing { Contact, Point, Range, Stop, Swing }
import ./helpers { labeled }

fn random_point(edit rng: Rng) -> Point {
  scale = [1e-300, 1e-17, 1.0, 1.0, 1.0, 1e17, F64.max_value()][rng.below(7)]
  Point((2.0 * rng.float() - 1.0) * scale, (2.0 * rng.float() - 1.0) * scale)
}

// The shape shares up to two corners with the obstacle, so the two often start in contact.
fn triangles(points: [Point], offset: Int, pivot: Int) -> Swing {
  Swing(points[..3], points[pivot], labeled([copy points[offset..offset + 3]]))
}

fn mirrored(stop: Stop) -> List<Contact> {
  stop.contacts.map(contact => Contact {
    ..contact,
    point: Point(contact.point.x, -contact.point.y),
  })
}

fn are_mirrored(range: Range, other: Range) -> Bool {
  sum = range.low.angle + other.high.angle
  (sum.is_near(0.0, 1e-14) or sum.is_near(tau, 1e-14))
    and mirrored(range.low) == other.high.contacts
    and mirrored(range.high) == other.low.contacts
}

test "ranges are in order and apart, and a mirror swaps their ends" {
  var rng = random.new(u64(each(0..150)))
  points = List.filled_by(7, _ => random_point(edit rng))
  (offset, pivot) = (rng.between(1, 3), rng.below(7))
  found = triangles(points, offset, pivot)
  mirror = triangles(points.map(point => Point(point.x, -point.y)), offset, pivot)
  expect found.overlapping == mirror.overlapping

  (:ranges(ranges), :ranges(others)) = (found.free, mirror.free) else {
    expect found.free == mirror.free and found.overlapping.is_empty()
    return
  }

  expect every i in 1..ranges.size { ranges[i - 1].high.angle < ranges[i].low.angle }
  expect found.overlapping.is_empty() == (ranges.first() is some(first) and first.has(0.0))
  expect ranges.size == others.size
  expect ranges.all(range => others.any(other => are_mirrored(range, other)))
}

// These are for the calls of `panic`, which no proof rules out.

const extremes = [
  0.0,
  5e-324,
  1e-300,
  1.0,
  1.0000000000000002,
  3.0,
  1e300,
  1.7976931348623155e308,
  F64.max_value(),
]

// A scene draws on just three sizes, so that its corners often coincide or line up.
fn extreme_points(edit rng: Rng, count: Size) -> List<Point> {
  sizes = List.filled_by(3, _ => extremes[rng.below(extremes.size)])
  values = sizes + sizes.map(size => -size)
  List.filled_by(count, _ => Point(values[rng.below(6)], values[rng.below(6)]))
}

fn is_between(value: F64, a: F64, b: F64) -> Bool { min(a, b) <= value <= max(a, b) }

// A contact is in the box around the obstacle's edge or corner that it names.
fn is_in_place(contact: Contact, obstacle: [Point]) -> Bool {
  (a, b) = match contact.corner_of {
    :shape => (obstacle[contact.edge], obstacle[(contact.edge + 1) % obstacle.size])
    :obstacle => (obstacle[contact.corner], obstacle[contact.corner])
  }

  is_between(contact.point.x, a.x, b.x) and is_between(contact.point.y, a.y, b.y)
}

test "the largest and smallest coordinates get an answer or a refusal" {
  var rng = random.new(u64(each(0..10))), stops = 0
  for _ in 0..100 {
    points = extreme_points(edit rng, 9)
    obstacle = copy points[4..rng.between(7, 8)]
    found = Swing(points[..rng.between(3, 4)], points[8], labeled([obstacle])) catch invalid {
      expect invalid is :shape(:too_few_corners | :edges_meet(_, _))
        or invalid is :obstacle(_, :too_few_corners | :edges_meet(_, _))
      continue
    }

    :ranges(ranges) = found.free else continue
    for range in ranges {
      stops += 2
      expect (range.low.contacts + range.high.contacts).all(one => is_in_place(one, obstacle))
    }
  }

  expect stops >= 10
}

test "any floats at all get an answer or a refusal" (
  shape: [Point; 3],
  pivot: Point,
  obstacle: [Point; 3],
) {
  is_finite = pivot.is_finite()
    and shape.all(point => point.is_finite())
    and obstacle.all(point => point.is_finite())
  _ = Swing(shape, pivot, labeled([copy obstacle[..]])) catch _ { return }
  expect is_finite
}
