// A second slow model, for decimal coordinates and any pivot. It works to 300 places, so it tells a
// tie from a near miss that no float can show, and it shares no code with the package.
//
// It solves for each angle where a corner is on an edge, or a gap away from one. Then it turns the
// shape to each of those, and to the angles between them. There it looks for two triangles that no
// line separates, and measures from every corner to every opposing edge.
//
// The coordinates have to be less than about 1e4, with at most about 35 places.

import big { Integer }
import math { tau }
import swing { Body, Obstacle, Point }
import ./model

fn ten_to(exponent: Size) -> Integer { Integer.from_int(10).pow(exponent) }

const places = 300
const one = ten_to(places)

// Edges that are nearly parallel cross far from their contact, so `window` is many steps wide. A
// graze only digs in by the square of `step`, so `noise` is far less than that.
const window = ten_to(places - 60)
const step = ten_to(places - 110)
const noise = ten_to(places - 270)
const product_noise = noise.mul(one)

fn over(a: Integer, b: Integer) -> Integer {
  a.div_rounded(b, :floor) else panic("the divisor isn't 0")
}

fn to_float(number: Integer) -> F64 { number.divide_to_float(one) else panic("it's small") }

// This reads the text that a coordinate prints as.
fn exactly(coordinate: F64) -> Integer {
  text = "{coordinate}"
  (mantissa, exponent) = text.cut('e')
  (whole, fraction) = mantissa.cut('.')
  digits = Integer.parse_decimal(whole + (fraction else "")) else panic("it's a number")
  shift = (exponent else "0").to_int() else panic("it's a number")
  digits.mul(ten_to(places + shift - (fraction else "").size))
}

data Dot { x: Integer, y: Integer }
type Polygon = List<Dot>

fn Dot.of(point: Point) -> Dot { Dot { x: exactly(point.x), y: exactly(point.y) } }
fn Dot.plus(self, other: Dot) -> Dot { Dot { x: @x.add(other.x), y: @y.add(other.y) } }
fn Dot.minus(self, other: Dot) -> Dot { Dot { x: @x.sub(other.x), y: @y.sub(other.y) } }
fn Dot.dot(self, other: Dot) -> Integer { @x.mul(other.x).add(@y.mul(other.y)) }
fn Dot.cross(self, other: Dot) -> Integer { @x.mul(other.y).sub(@y.mul(other.x)) }
fn Dot.mirrored(self) -> Dot { Dot { x: @x, y: @y.neg() } }
fn Dot.is_pivot(self) -> Bool { @x.is_zero() and @y.is_zero() }

// Multiplies the two as complex numbers, and divides by the divisor.
fn Dot.times(self, other: Dot, divisor: Integer = one) -> Dot {
  Dot { x: over(@mirrored().dot(other), divisor), y: over(@mirrored().cross(other), divisor) }
}

fn rough_sign(product: Integer) -> Int {
  if product.magnitude.compare(product_noise.magnitude) < 0 { 0 } else { product.sign() }
}

// This is 1 if c is to the left of the line from a to b.
fn side(a: Dot, b: Dot, c: Dot) -> Int { rough_sign(b.minus(a).cross(c.minus(a))) }

fn ends(polygon: Polygon, edge: Int) -> (Dot, Dot) {
  (polygon[edge], polygon[(edge + 1) % polygon.size])
}

fn Dot.is_on_edge(self, polygon: Polygon, edge: Int) -> Bool {
  (a, b) = ends(polygon, edge)
  side(a, b, self) == 0 and rough_sign(@minus(a).dot(@minus(b))) <= 0
}

fn Dot.nearest_on(self, polygon: Polygon, edge: Int) -> Dot {
  (a, b) = ends(polygon, edge)
  (ahead, length) = (@minus(a).dot(b.minus(a)), b.minus(a).dot(b.minus(a)))
  if ahead.negative { return a }
  if ahead.compare(length) > 0 { return b }
  a.plus(b.minus(a).times(Dot { x: ahead, y: Integer.from_int(0) }, length))
}

// This is -1 if the dot is less than the gap from the edge, 0 if it's just that far, or else 1.
fn Dot.room(self, polygon: Polygon, edge: Int, gap: Integer) -> Int {
  across = @minus(@nearest_on(polygon, edge))
  rough_sign(across.dot(across).sub(gap.mul(gap)))
}

fn are_too_close(moving: Polygon, fixed: Polygon, gap: Integer) -> Bool {
  not gap.is_zero() and [(moving, fixed), (fixed, moving)].any(((own, other)) => {
    own.any(dot => any edge in 0..other.size { dot.room(other, edge, gap) < 0 })
  })
}

// An angle is kept as a distance around the diamond |x| + |y| = 1, where each side counts as one.
const full_turn = one.mul_int(4)

fn angle_of(direction: Dot) -> Integer {
  rise = over(direction.y.mul(one), direction.x.abs().add(direction.y.abs()))
  angle = if direction.x.negative { one.mul_int(2).sub(rise) } else { rise }
  if angle.add(noise).negative { angle.add(full_turn) } else { angle }
}

// Returns the cosine and the sine.
fn direction_of(angle: Integer) -> Dot {
  wrapped = angle.sub(over(angle, full_turn).mul(full_turn))
  x = wrapped.sub(one.mul_int(2)).abs().sub(one)
  rise = one.sub(x.abs())
  on_diamond = Dot { x, y: if wrapped.compare(one.mul_int(2)) > 0 { rise.neg() } else { rise } }
  length = on_diamond.dot(on_diamond).magnitude.sqrt().to_integer()
  on_diamond.times(Dot.of(Point(1, 0)), length)
}

fn radians_of(angle: Integer) -> F64 {
  direction = direction_of(angle)
  signed = to_float(direction.y).atan2(to_float(direction.x))
  if angle.compare(one) > 0 and signed < 0.0 { signed + tau } else { signed }
}

fn turned(polygon: Polygon, direction: Dot) -> Polygon { polygon.map(dot => dot.times(direction)) }

// Returns each rotation that puts a corner of own on an edge of other.
fn rotations_onto(own: Polygon, other: Polygon) -> List<Dot> {
  var rotations = List<Dot>()
  for corner in own.filter(dot => not dot.is_pivot()) {
    for edge in 0..other.size {
      // The corner is on the edge's line when weights.x * cos + weights.y * sin is the target.
      (a, b) = ends(other, edge)
      weights = Dot { x: b.minus(a).cross(corner), y: b.minus(a).dot(corner) }
      for rotation in solved(weights, b.cross(a)) {
        if corner.times(rotation).is_on_edge(other, edge) { rotations.push(rotation) }
      }
    }
  }

  rotations
}

// Returns each rotation that puts a corner of own exactly the gap from an edge of other.
fn rotations_near(own: Polygon, other: Polygon, gap: Integer) -> List<Dot> {
  var rotations = List<Dot>()
  for corner in own.filter(dot => not dot.is_pivot()) {
    for edge in 0..other.size {
      // The corner is then that far from the edge's line, or from one of its ends.
      (a, b) = ends(other, edge)
      weights = Dot { x: b.minus(a).cross(corner), y: b.minus(a).dot(corner) }
      shift = gap.mul(b.minus(a).dot(b.minus(a)).magnitude.sqrt().to_integer())
      var found = solved(weights, b.cross(a).add(shift)) + solved(weights, b.cross(a).sub(shift))
      for end in [a, b].filter(dot => not dot.is_pivot()) {
        target = corner.dot(corner).add(end.dot(end)).sub(gap.mul(gap)).shr(1)
        found += solved(Dot { x: corner.dot(end), y: corner.cross(end) }, target)
      }

      rotations += found.filter(rotation => corner.times(rotation).room(other, edge, gap) == 0)
    }
  }

  rotations
}

// Returns each rotation for which weights.x * cos + weights.y * sin is the target.
fn solved(weights: Dot, target: Integer) -> List<Dot> {
  slack = weights.dot(weights).sub(target.mul(target))
  sign = rough_sign(over(slack, one.mul(one)))
  if sign < 0 { return [] }
  root = slack.magnitude.sqrt().to_integer().mul_int(sign)
  [root, root.neg()].map(y => weights.times(Dot { x: target, y }, over(weights.dot(weights), one)))
}

fn triangles(polygon: Polygon) -> List<Polygon> {
  var area = Integer.from_int(0)
  for i, dot in polygon { area = area.add(dot.cross(ends(polygon, i).1)) }
  ring = if area.negative { polygon.reversed() } else { polygon }
  model
    .ears(List.filled_by(ring.size, i => i), (a, b, c) => side(ring[a], ring[b], ring[c]))
    .map(ear => ear.map(i => ring[i]))
}

fn has_separating_edge(triangle: Polygon, other: Polygon) -> Bool {
  any i in 0..3 {
    other.all(dot => side(triangle[i], triangle[(i + 1) % 3], dot) <= 0)
  }
}

fn any_overlap(moving: [Polygon], fixed: [Polygon]) -> Bool {
  moving.any(a => fixed.any(b => not has_separating_edge(a, b) and not has_separating_edge(b, a)))
}

fn Scene.is_free(self, moving: [Polygon], fixed: [Polygon], angle: Integer) -> Bool {
  direction = direction_of(angle)
  not any_overlap(moving.map(triangle => turned(triangle, direction)), fixed)
    and every i, gap in @gaps {
      not are_too_close(turned(@shape, direction), @obstacles[i], gap)
    }
}

fn Dot.is_in(self, polygon: Polygon) -> Bool {
  triangles(polygon).any(piece => every i in 0..3 { side(piece[i], piece[(i + 1) % 3], self) >= 0 })
}

// Whether an edge of moving crosses one of fixed's, right beside a spot on fixed's outline.
fn crosses_near(spot: Dot, moving: Polygon, fixed: Polygon) -> Bool {
  shrink = Dot { x: window, y: Integer.from_int(0) }
  for edge in 0..fixed.size {
    if not spot.is_on_edge(fixed, edge) { continue }
    (start, end) = ends(fixed, edge)
    (a, b) = (spot.plus(start.minus(spot).times(shrink)), spot.plus(end.minus(spot).times(shrink)))
    for other in 0..moving.size {
      (c, d) = ends(moving, other)
      if side(start, end, c) * side(start, end, d) < 0 and side(c, d, a) * side(c, d, b) < 0 {
        return true
      }
    }
  }

  false
}

pub data Contact {
  obstacle: Int,
  corner_of: Body,
  corner: Int,
  edge: Int,
  point: Point,
  shape_point: Point,
}

pub data Stop { radians: F64, contacts: List<Contact> }

// The stops are in counterclockwise order, beginning with those of the range around angle 0.
// `near_ties` counts the touches that come after another by less than 1e-14.
pub data Answer {
  is_ever_free: Bool,
  lows: List<Stop>,
  highs: List<Stop>,
  overlapping: List<Int>,
  too_close: List<Int>,
  near_ties: Int,
}

// The polygons are as they're seen from the pivot.
data Scene { pivot: Dot, shape: Polygon, obstacles: List<Polygon>, gaps: List<Integer> }

// Returns angle 0 and every angle where something touches or is a gap away, once each and in order.
fn Scene.angles(self) -> List<Integer> {
  var angles: List<Integer> = [Integer.from_int(0)]
  for i, obstacle in @obstacles {
    angles += rotations_onto(@shape, obstacle).map(angle_of)
    angles += rotations_onto(obstacle, @shape).map(back => angle_of(back.mirrored()))
    if @gaps[i].is_zero() { continue }
    angles += rotations_near(@shape, obstacle, @gaps[i]).map(angle_of)
    angles += rotations_near(obstacle, @shape, @gaps[i]).map(back => angle_of(back.mirrored()))
  }

  angles.sort_with((a, b) => a.compare(b) < 0)
  var distinct = List<Integer>()
  for i, angle in angles {
    if i == 0 or angle.sub(angles[i - 1]).compare(noise) > 0 { distinct.push(angle) }
  }

  distinct
}

// Lists each corner that's on an opposing edge, where overlap appears after a little more turn.
fn Scene.stop(self, angle: Integer, onward: Integer) -> Stop {
  moving = turned(@shape, direction_of(angle))
  beyond = turned(@shape, direction_of(angle.add(onward)))
  var contacts = List<Contact>()
  for obstacle, fixed in @obstacles {
    if not @gaps[obstacle].is_zero() {
      contacts += @getting_too_close(obstacle, moving, beyond)
      continue
    }

    for (corner_of, own, other) in [(Body.shape, moving, fixed), (Body.obstacle, fixed, moving)] {
      for corner, spot in own {
        for edge in 0..other.size {
          if spot.is_pivot() or not spot.is_on_edge(other, edge) { continue }
          point = @point(spot)
          if crosses_near(spot, beyond, fixed) or spot.is_in(beyond) {
            contacts.push(Contact { obstacle, corner_of, corner, edge, point, shape_point: point })
          }
        }
      }
    }
  }

  Stop { radians: radians_of(angle), contacts }
}

// Lists each corner and opposing edge that are exactly the gap apart, and are closer beyond that.
fn Scene.getting_too_close(self, obstacle: Int, moving: Polygon, beyond: Polygon) -> List<Contact> {
  (fixed, gap) = (@obstacles[obstacle], @gaps[obstacle])
  var contacts = List<Contact>()
  for (corner_of, own, other, own_beyond, other_beyond) in [
    (Body.shape, moving, fixed, beyond, fixed),
    (Body.obstacle, fixed, moving, fixed, beyond),
  ] {
    for corner, dot in own {
      for edge in 0..other.size {
        if dot.room(other, edge, gap) == 0
            and own_beyond[corner].room(other_beyond, edge, gap) < 0 {
          (at, across) = (@point(dot), @point(dot.nearest_on(other, edge)))
          (point, shape_point) = if corner_of is :shape { (across, at) } else { (at, across) }
          contacts.push(Contact { obstacle, corner_of, corner, edge, point, shape_point })
        }
      }
    }
  }

  contacts
}

fn Scene.point(self, dot: Dot) -> Point {
  Point(to_float(dot.x.add(@pivot.x)), to_float(dot.y.add(@pivot.y)))
}

fn seen_from(pivot: Dot, points: [Point]) -> Polygon {
  points.map(point => Dot.of(point).minus(pivot))
}

fn with_last_first(stops: [Stop]) -> List<Stop> {
  last = stops.last() else return []
  [Stop { ..last, radians: last.radians - tau }] + stops[..stops.size - 1]
}

pub fn answer(shape: [Point], pivot_point: Point, obstacles: [Obstacle]) -> Answer {
  pivot = Dot.of(pivot_point)
  scene = Scene {
    pivot,
    shape: seen_from(pivot, shape),
    obstacles: obstacles.map(obstacle => seen_from(pivot, obstacle.corners)),
    gaps: obstacles.map(obstacle => exactly(obstacle.gap)),
  }

  (moving, pieces) = (triangles(scene.shape), scene.obstacles.map(triangles))
  fixed = scene.obstacles.flat_map(triangles)
  angles = scene.angles()
  widths = List.filled_by(angles.size, i => (angles.get(i + 1) else full_turn).sub(angles[i]))
  is_free_after = List.filled_by(angles.size, i => {
    scene.is_free(moving, fixed, angles[i].add(widths[i].shr(1)))
  })

  var lows = List<Stop>(), highs = List<Stop>()
  for i, angle in angles {
    if not scene.is_free(moving, fixed, angle) { continue }
    if not is_free_after[(i - 1).floor_mod(angles.size)] {
      lows.push(scene.stop(angle, step.neg()))
    }

    if not is_free_after[i] { highs.push(scene.stop(angle, step)) }
  }

  if is_free_after[angles.size - 1] { lows = with_last_first(lows) }

  // When a start of 0 counts as a stop, that's listed near 0, and its range comes first.
  if highs.any(stop => tau - stop.radians <= 1e-9) and lows.all(stop => stop.radians > 1e-9) {
    lows = with_last_first(lows)
    highs = with_last_first(highs)
  }

  indexes = List.filled_by(pieces.size, i => i)
  overlapping = indexes.filter(i => any_overlap(moving, pieces[i]))
  Answer {
    is_ever_free: not highs.is_empty() or is_free_after.has(true),
    lows,
    highs,
    overlapping,
    too_close: indexes.filter(i => {
      not overlapping.has(i) and are_too_close(scene.shape, scene.obstacles[i], scene.gaps[i])
    }),
    near_ties: widths.count(width => to_float(width) < 1e-14),
  }
}
