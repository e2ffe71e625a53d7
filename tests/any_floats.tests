// Rules that need no model, on coordinates of wildly different sizes.

import math { tau }
import random { Rng }
import swing { Contact, Point, Refused, Range, Stop, Swing }
import ../geometry/shapes { box, origin }
import ./helpers { labeled, with_gaps }

fn random_point(edit rng: Rng) -> Point {
  scale = [1e-300, 1e-17, 1.0, 1.0, 1.0, 1e17, F64.max_value()][rng.below(7)]
  Point((2.0 * rng.float() - 1.0) * scale, (2.0 * rng.float() - 1.0) * scale)
}

// The shape shares up to two corners with the obstacle, so the two often start in contact.
fn triangles(points: [Point], offset: Int, pivot: Int, gap: F64) -> Swing {
  Swing(points[..3], points[pivot], with_gaps([copy points[offset..offset + 3]], [gap]))
}

fn mirrored(stop: Stop) -> List<Contact> {
  stop.contacts.map(contact => Contact {
    ..contact,
    point: Point(contact.point.x, -contact.point.y),
    across_gap: contact.across_gap.map(point => Point(point.x, -point.y)),
  })
}

fn are_mirrored(range: Range, other: Range) -> Bool {
  sum = range.low.angle + other.high.angle
  (sum.is_near(0.0, 1e-14) or sum.is_near(tau, 1e-14))
    and mirrored(range.low) == other.high.contacts
    and mirrored(range.high) == other.low.contacts
}

test "ranges are in order and apart, and a mirror swaps their ends" {
  var rng = random.new(u64(each(0..150)))
  points = List.filled_by(7, _ => random_point(edit rng))
  (offset, pivot) = (rng.between(1, 3), rng.below(7))
  gap = each(0.0, random_point(edit rng).x.abs())
  found = triangles(points, offset, pivot, gap)
  mirror = triangles(points.map(point => Point(point.x, -point.y)), offset, pivot, gap)
  expect found.overlapping == mirror.overlapping and found.too_close == mirror.too_close
  is_clear = found.overlapping.is_empty() and found.too_close.is_empty()

  (:ranges(ranges), :ranges(others)) = (found.free, mirror.free) else {
    expect found.free == mirror.free and is_clear
    return
  }

  expect every i in 1..ranges.size { ranges[i - 1].high.angle < ranges[i].low.angle }
  expect is_clear == (ranges.first() is some(first) and first.has(0.0))
  expect ranges.size == others.size
  expect ranges.all(range => others.any(other => are_mirrored(range, other)))
}

// These are for the calls of `panic`, which no proof rules out.

const extremes = [
  0.0,
  5e-324,
  1e-300,
  1.0,
  1.0000000000000002,
  3.0,
  1e300,
  1.7976931348623155e308,
  F64.max_value(),
]

// A scene draws on just three sizes, so that its corners often coincide or line up.
fn extreme_points(edit rng: Rng, count: Size) -> List<Point> {
  sizes = List.filled_by(3, _ => extremes[rng.below(extremes.size)])
  values = sizes + sizes.map(size => -size)
  List.filled_by(count, _ => Point(values[rng.below(6)], values[rng.below(6)]))
}

fn is_between(value: F64, a: F64, b: F64) -> Bool { min(a, b) <= value <= max(a, b) }

// A contact is in the box around the obstacle's edge or corner that it names.
fn is_in_place(contact: Contact, obstacle: [Point]) -> Bool {
  (a, b) = match contact.corner_of {
    :shape => (obstacle[contact.edge], obstacle[(contact.edge + 1) % obstacle.size])
    :obstacle => (obstacle[contact.corner], obstacle[contact.corner])
  }

  is_between(contact.point.x, a.x, b.x) and is_between(contact.point.y, a.y, b.y)
}

test "the largest and smallest coordinates get an answer or a refusal" {
  set_time_limit(120s)
  var rng = random.new(u64(each(0..10))), stops = 0
  has_gaps = each(false, true)
  for _ in 0..100 {
    points = extreme_points(edit rng, 9)
    obstacle = copy points[4..rng.between(7, 8)]
    gap = if has_gaps { extremes[rng.between(1, extremes.size - 1)] } else { 0.0 }
    found = Swing(
      points[..rng.between(3, 4)],
      points[8],
      with_gaps([obstacle], [gap]),
    ) catch invalid {
      expect invalid is :shape(:too_few_corners | :edges_meet(_, _))
        or invalid is :obstacle(_, :too_few_corners | :edges_meet(_, _))
      continue
    }

    :ranges(ranges) = found.free else continue
    for range in ranges {
      stops += 2
      expect (range.low.contacts + range.high.contacts).all(one => is_in_place(one, obstacle))
    }
  }

  expect stops >= if has_gaps { 2 } else { 10 }
}

test "any floats at all get an answer or a refusal" (
  shape: [Point; 3],
  pivot: Point,
  obstacle: [Point; 3],
) {
  is_finite = pivot.is_finite()
    and shape.all(point => point.is_finite())
    and obstacle.all(point => point.is_finite())
  _ = Swing(shape, pivot, labeled([copy obstacle[..]])) catch _ { return }
  expect is_finite
}

test "any float at all is a gap, or is refused" (gap: F64) {
  (shape, wall) = (box(0, 0, 4, 1), box(-9, 2, 9, 3))
  _ = Swing(shape, origin, with_gaps([wall], [gap])) catch invalid {
    expect invalid is :gap(_) and not 0.0 <= gap < F64.infinity()
    return
  }

  expect 0.0 <= gap < F64.infinity()
}

test "a point on the shape is infinite if it's turned past the largest float" {
  pivot = Point(1.7e308, 0)
  needle = [pivot, Point(1.2e308, 0), Point(1.7e308, -1)]
  post = box(1.7e308, -6e307, 1.75e308, -5e307)
  stop = Swing(needle, pivot, with_gaps([post], [2e307])).first_stop(:clockwise)
  expect stop is some(found) and found.contacts.all(one => {
    one.point == Point(1.75e308, -5e307) and one.shape_point().x == F64.infinity()
  })
}

test "any turn at all settles and then stays, or is refused as it is without notches" (
  amount: F64,
  start: F64,
  count: u32,
  has_wall: Bool,
) {
  notches = 1 + Int(count) % 1_000_000
  found =
    Swing(box(0, 0, 4, 1), Point(0, 0), labeled(if has_wall { [box(-9, 2, 9, 3)] } else { [] }))
  plain = found.turn(amount, start) catch refused {
    _ = found.turn_to_notch(amount, notches, start) catch Refused(again) {
      expect again == refused
      return
    }

    panic("it wasn't refused")
  }

  turn = found.turn_to_notch(amount, notches, start)
  expect turn.stopped_by == plain.stopped_by
  expect (turn.angle - plain.angle).abs() <= tau / F64(notches) + 4e-16 * plain.angle.abs()
  expect found.turn_to_notch(0.0, notches, start: turn.angle).angle == turn.angle
}
