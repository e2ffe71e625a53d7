// Obstacles that the shape has to keep a gap from.

import math { pi }
import swing { Contact, Obstacle, Point, Range, Swing }
import ../geometry/shapes { box, corners, door, lever, origin }
import ./helpers { full, has_ranges, named, names, ranges_of, stopped }

const diamond = corners([(4, 0), (0, 0.5), (-4, 0), (0, -0.5)])

fn obstacle(label: Str, take outline: List<Point>, gap: F64) -> Obstacle {
  Obstacle { label, corners: outline, gap }
}

fn shelf(gap: F64) -> Obstacle { obstacle("shelf", box(-9, 2, 9, 3), gap) }

// Returns the point on the obstacle and then the one on the shape, to six places.
fn ends(contact: Contact) -> List<Point> {
  [contact.point, contact.shape_point()].map(at => Point(at.x.round_to(6), at.y.round_to(6)))
}

test "a lever stops a gap short of a shelf, and passes it at exactly the gap" {
  found = Swing(lever, origin, [shelf(1)])
  expect has_ranges(found, [(-3.394272908731872, 0.25268025514207865)])
  expect found.overlapping.is_empty() and found.too_close.is_empty()

  high = ranges_of(found)[0].high
  expect found.turn(1000) == stopped(high)
  expect names(high.contacts) == ["corner 1 of the shape near edge 0 of shelf"]
  expect ends(high.contacts[0]) == [Point(3.872983, 2), Point(3.872983, 1)]

  for past in [0.0, 5e-10] {
    expect found.turn(-1, high.angle + past) == full(high.angle - 1.0)
  }

  expect found.turn(-1, high.angle + 2e-9) fails :starts_in_overlap
}

test "a shape that starts too close is told to what, and where it would be free" {
  found = Swing(lever, origin, [shelf(1.000001)])
  expect found.too_close == [named(0, "shelf")] and found.overlapping.is_empty()
  expect found.turn(0) fails :starts_in_overlap
  expect found.first_stop(:clockwise) fails :starts_in_overlap
  expect has_ranges(
    found,
    [(0.0014142136802, 0.2526799969432), (2.8889126566466, 6.2817710934994)],
    1e-13,
  )
}

test "a shape may overlap one obstacle and be too close to another" {
  found = Swing(lever, origin, [
    shelf(1.5),
    obstacle("block", box(3, -1, 5, 0.1), 0.5),
    obstacle("floor", box(-9, -9, 9, -5), 0.5),
  ])

  expect found.overlapping == [named(1, "block")] and found.too_close == [named(0, "shelf")]
  expect has_ranges(found, [(3.016264822421728, 5.235987755982989)])
  expect found.turn(1.0) fails :starts_in_overlap
  expect found.turn(1.0, start: 4.0) == full(5.0)
}

test "no angle is free if the shape is too close at the pivot" {
  found = Swing(lever, origin, [shelf(each(2.5, 1e300))])
  expect found.free == :ranges([])
  expect found.too_close == [named(0, "shelf")] and found.overlapping.is_empty()
}

test "a gap of 0 is the same as none, and its two points are one" {
  found = Swing(lever, origin, [shelf(each(0.0, -0.0))])
  expect found.free
    == Swing(lever, origin, [Obstacle { label: "shelf", corners: box(-9, 2, 9, 3) }]).free
  contact = ranges_of(found)[0].high.contacts[0]
  expect contact.shape_point() == contact.point
}

test "a gap that's too small to show in the points still reads as near" {
  expect names(ranges_of(Swing(lever, origin, [shelf(5e-324)]))[0].high.contacts)
    == ["corner 1 of the shape near edge 0 of shelf"]
}

test "the room around a corner is round, and a corner that faces one is four ties" {
  (pointer, post) = (corners([(0, -0.1), (4, 0), (0, 0.1)]), box(3, 4, 5, 6))
  expect Swing(pointer, origin, [obstacle("post", post, 1)]).free is :everywhere

  stop = ranges_of(Swing(pointer, origin, [obstacle("post", post, 1.2)]))[0].high
  expect stop.angle.is_near(0.7788349470049525, 1e-14)
  expect names(stop.contacts) == [
    "corner 1 of the shape near edge 0 of post",
    "corner 1 of the shape near edge 3 of post",
    "corner 0 of post near edge 0 of the shape",
    "corner 0 of post near edge 1 of the shape",
  ]
  expect stop.contacts.all(contact => ends(contact) == [Point(3, 4), Point(2.846930, 2.809803)])
}

test "a fit with exactly the gap is a range of one angle" {
  found = Swing(box(-1, -1, 1, 1), origin, [
    obstacle("a", box(-9, 1.4, 9, 2), 0.4),
    obstacle("b", box(-9, -2, 9, -1.4), 0.4),
  ])

  expect has_ranges(found, [0.0, 0.5, 1.0, 1.5].map(halves => (halves * pi, halves * pi)))
  expect ranges_of(found).all(range => range.low.angle == range.high.angle)
  expect names(ranges_of(found)[0].high.contacts)
    == ["corner 2 of the shape near edge 0 of a", "corner 0 of the shape near edge 2 of b"]
}

test "an obstacle with a gap ties with one that has none, unless it's the least bit wider" {
  floor = Obstacle { label: "floor", corners: box(-9, -3, 9, -1) }
  tied = ranges_of(Swing(diamond, origin, [shelf(1), floor]))[0].high
  expect tied.angle.is_near(0.25268025514207865, 1e-14)
  expect names(tied.contacts)
    == ["corner 0 of the shape near edge 0 of shelf", "corner 2 of the shape on edge 2 of floor"]
  expect names(
    ranges_of(Swing(diamond, origin, [shelf(1.0000000000000002), floor]))[0].high.contacts
  ) == ["corner 0 of the shape near edge 0 of shelf"]
}

test "slanted edges tie exactly" {
  Range { low, high } = ranges_of(Swing(diamond, origin, [
    obstacle("a", corners([(6, 1), (6, 6), (-1, 3)]), 0.3),
    obstacle("b", corners([(-6, -1), (-6, -6), (1, -3)]), 0.3),
  ]))[0]

  expect high.angle.is_near(0.3373177294078134, 1e-14)
  expect names(high.contacts)
    == ["corner 0 of the shape near edge 2 of a", "corner 2 of the shape near edge 2 of b"]
  expect low.angle.is_near(-1.118901084741883, 1e-14)
  expect names(low.contacts)
    == ["corner 2 of a near edge 1 of the shape", "corner 2 of b near edge 3 of the shape"]
  expect ends(low.contacts[0]) == [Point(-1, 3), Point(-1.251554, 2.836535)]
}

test "real overlap blocks, though every corner is far from every edge" {
  found = Swing(box(-5, -0.5, 5, 0.5), origin, [obstacle("wall", box(2, -9, 3, 9), 0.1)])
  expect found.overlapping == [named(0, "wall")] and found.too_close.is_empty()
  (low, high) = (1.282706636808267, 1.8588860167815264)
  expect has_ranges(found, [(low, high), (low + pi, high + pi)])
}

test "a shape that's wholly inside an obstacle overlaps it, however near its outline comes" {
  found = Swing(lever, origin, [obstacle("room", box(-5, -5, 5, 5), each(0.5, 1.1, 9.0))])
  expect found.free == :ranges([])
  expect found.overlapping == [named(0, "room")] and found.too_close.is_empty()
}

test "a door keeps a gap from a chest, and far boxes change nothing" {
  var room: List<Obstacle> = [
    Obstacle { label: "frame", corners: box(0.78, -0.1, 2, 0) },
    Obstacle { label: "wall", corners: box(-2, -0.1, -0.05, 0) },
    obstacle("chest", box(-0.9, 0.5, -0.2, 1.1), 0.025),
  ]

  found = Swing(door, origin, room)
  Range { low, high } = ranges_of(found)[0]
  expect low == ranges_of(Swing(door, origin, room[..2]))[0].low
  expect low.angle == 0.0 and high.angle.is_near(1.7410915008177081, 1e-14)
  expect names(high.contacts) == ["corner 2 of the shape near edge 1 of chest"]
  expect high.contacts[0].point.x == -0.2 and high.contacts[0].shape_point().x == -0.175

  for x in 3..=202 {
    for y in 0..=99 {
      room.push(obstacle("box", box(F64(x), F64(y), F64(x) + 0.5, F64(y) + 0.5), 0.025))
    }
  }

  expect Swing(door, origin, room).free == found.free
}

test "a wall may be exactly its gap from the hinge, which isn't listed" {
  found = Swing(door, origin, [obstacle("wall", box(-2, -0.1, -0.05, 0), 0.05)])
  high = ranges_of(found)[0].high
  expect high.angle == 0.0 and names(high.contacts) == ["corner 2 of wall near edge 3 of the shape"]
  expect ends(high.contacts[0]) == [Point(-0.05, 0), origin]
}

test "a cross has backlash in its socket, until a gap takes it up" {
  cross = corners([(5, -1), (5, 1), (1, 1), (1, 5), (-1, 5), (-1, 1)])
    + corners([(-5, 1), (-5, -1), (-1, -1), (-1, -5), (1, -5), (1, -1)])
  upper = corners([(6, 0), (6, 1.1), (1.1, 1.1), (1.1, 6), (-1.1, 6), (-1.1, 1.1)])
    + corners([(-6, 1.1), (-6, 0), (-9, 0), (-9, 9), (9, 9), (9, 0)])
  lower = upper.map(point => Point(point.x, -point.y))
  (gap, play, ties) =
    each((0.0, 0.02004150647869994, 4), (0.05, 0.010010187477382129, 4), (0.1, 0.0, 8))
  found = Swing(cross, origin, [obstacle("upper", upper, gap), obstacle("lower", lower, gap)])
  expect has_ranges(found, [0.0, 0.5 * pi, pi, 1.5 * pi].map(at => (at - play, at + play)))
  for Range { low, high } in ranges_of(found) {
    expect (low.angle == high.angle) == (play == 0.0)
    expect low.contacts.size == ties and high.contacts.size == ties
  }
}
