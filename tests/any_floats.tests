// Rules that need no model, on coordinates of wildly different sizes.

import math { tau }
import random { Rng }
import swing { Contact, Point, Range, Stop, Swing }
import ./helpers { labeled }

fn random_point(edit rng: Rng) -> Point {
  scale = [1e-300, 1e-17, 1.0, 1.0, 1.0, 1e17, F64.max_value()][rng.below(7)]
  Point((2.0 * rng.float() - 1.0) * scale, (2.0 * rng.float() - 1.0) * scale)
}

// The shape shares up to two corners with the obstacle, so the two often start in contact.
fn triangles(points: [Point], offset: Int, pivot: Int) -> Swing {
  Swing(points[..3], points[pivot], labeled([copy points[offset..offset + 3]]))
}

fn mirrored(stop: Stop) -> List<Contact> {
  stop.contacts.map(contact => Contact {
    ..contact,
    point: Point(contact.point.x, -contact.point.y),
  })
}

fn are_mirrored(range: Range, other: Range) -> Bool {
  sum = range.low.angle + other.high.angle
  (sum.is_near(0.0, 1e-14) or sum.is_near(tau, 1e-14))
    and mirrored(range.low) == other.high.contacts
    and mirrored(range.high) == other.low.contacts
}

test "ranges are in order and apart, and a mirror swaps their ends" {
  var rng = random.new(u64(each(0..150)))
  points = List.filled_by(7, _ => random_point(edit rng))
  (offset, pivot) = (rng.between(1, 3), rng.below(7))
  found = triangles(points, offset, pivot)
  mirror = triangles(points.map(point => Point(point.x, -point.y)), offset, pivot)
  expect found.overlapping == mirror.overlapping

  (:ranges(ranges), :ranges(others)) = (found.free, mirror.free) else {
    expect found.free == mirror.free and found.overlapping.is_empty()
    return
  }

  expect every i in 1..ranges.size { ranges[i - 1].high.angle < ranges[i].low.angle }
  expect found.overlapping.is_empty() == (ranges.first() is some(first) and first.has(0.0))
  expect ranges.size == others.size
  expect ranges.all(range => others.any(other => are_mirrored(range, other)))
}
