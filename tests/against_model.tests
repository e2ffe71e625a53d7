// Scenes with small whole coordinates and a pivot at the origin, against the exact model.

import math { tau }
import random
import swing { Body, ObstacleName, Point, Range, Stop, Swing }
import ./helpers { full, labeled, named, stopped, swing_of, with_gaps }
import ../geometry/shapes { origin }
import ./model { Angle, Dot, Polygon, Spot }
import ./random_scenes { Scene, points, random_dots, random_gap, random_scene }

// In scenes this small, every range and every overlap is wider than this.
const nudge = 2e-6

fn Scene.is_free(self, angle: Angle) -> Bool {
  not @obstacles.any(obstacle => model.overlaps(@shape, obstacle, angle))
}

// Whether an angle is in a range, and so is the given width after it.
fn is_listed(found: Swing, radians: F64, width: F64 = 0.0) -> Bool {
  :ranges(ranges) = found.free else return true
  ranges.any(range => {
    (radians - range.low.angle + 1e-13).floor_mod(tau) + width
      <= range.high.angle - range.low.angle + 2e-13
  })
}

data Expected { obstacle: Int, corner_of: Body, corner: Int, edge: Int, spot: Spot }

// Returns each corner that's on an opposing edge, where overlap appears after a little more turn.
fn Scene.contacts(self, radians: F64, beyond: Angle) -> List<Expected> {
  var contacts = List<Expected>()
  moving = model.turned(@shape, radians)
  for obstacle, polygon in @obstacles {
    fixed = model.turned(polygon, 0.0)
    for (corner_of, own, other) in [(Body.shape, moving, fixed), (Body.obstacle, fixed, moving)] {
      for corner, spot in own {
        if spot == Spot { x: 0.0, y: 0.0 } { continue }  // A corner on the pivot is never named.
        for edge in 0..other.size {
          if spot.is_on_edge(other, edge) and model.overlaps_near(spot, @shape, polygon, beyond) {
            contacts.push(Expected { obstacle, corner_of, corner, edge, spot })
          }
        }
      }
    }
  }

  contacts
}

fn Scene.check_stop(self, stop: Stop, onward: F64) {
  expected = @contacts(stop.angle, Angle.near(stop.angle + onward))
  expect stop.contacts.map(
    one => (Int(one.obstacle), one.corner_of, Int(one.corner), Int(one.edge))
  ) == expected.map(one => (one.obstacle, one.corner_of, one.corner, one.edge))
  for i, contact in stop.contacts {
    expect (contact.point.x - expected[i].spot.x).hypot(contact.point.y - expected[i].spot.y)
      < 1e-13
  }
}

fn Scene.check(self) {
  obstacles = @obstacles.map(points)
  found = swing_of(points(@shape), obstacles)

  var overlapping = List<ObstacleName>()
  for i, obstacle in labeled(obstacles) {
    if model.overlaps(@shape, @obstacles[i], Angle { rise: 0, run: 1 }) {
      overlapping.push(named(i, obstacle.label))
    }
  }

  expect found.overlapping == overlapping

  // These angles bring grid points onto grid points, so they find the ranges that have no width.
  for rise in 0..=5 {
    for run in -5..=5 {
      angle = Angle { rise, run }
      if rise.gcd(run) == 1 { expect is_listed(found, angle.radians()) == @is_free(angle) }
    }
  }

  :ranges(ranges) = found.free else return
  for range in ranges {
    @check_stop(range.low, -nudge)
    @check_stop(range.high, nudge)
    (low, high) = (range.low.angle, range.high.angle)
    expect low == high
      or [low + nudge, (low + high) / 2.0, high - nudge].all(inside => @is_free(Angle.near(inside)))
    check_laps(found, range)
    check_rounded_stop(found, range.low, -1.0)
    check_rounded_stop(found, range.high, 1.0)
  }
}

// A start that's whole turns away is in the same range, or is refused if it's just outside.
fn check_laps(found: Swing, range: Range) {
  (low, high) = (range.low.angle, range.high.angle)
  for laps in [-1000.0, -2.0, -1.0, 0.0, 1.0, 2.0, 1000.0] {
    expect found.turn(0.0, start: low - nudge + laps * tau) fails :starts_in_overlap
    expect found.turn(0.0, start: high + nudge + laps * tau) fails :starts_in_overlap
    if low == high { continue }
    for inside in [low + nudge, high - nudge] {
      expect found.turn(0.0, start: inside + laps * tau).angle.is_near(inside, 1e-11)
    }
  }
}

// However a caller keeps a stop's angle, the shape can turn away from the stop and not through it.
fn check_rounded_stop(found: Swing, stop: Stop, onward: F64) {
  degrees = stop.angle.to_degrees()
  starts = [degrees, degrees.floor_mod(360.0), degrees - 360_000.0, degrees + 360_000.0]
  for start in starts.map(kept => kept.to_radians()) + [stop.angle + onward * 9e-10] {
    expect found.turn(onward, start) == stopped(stop)
    expect found.turn(-onward, start).angle.is_near(found.turn(-onward, stop.angle).angle, 1e-11)
  }

  expect found.turn(0.0, start: stop.angle + onward * 1.1e-9) fails :starts_in_overlap
}

test "ranges, stops and contacts agree with the model" {
  var rng = random.new(u64(each(0..20)))
  for _ in 0..100 { random_scene(edit rng).check() }
}

fn Scene.swing(self, gaps: [F64]) -> Swing {
  Swing(points(@shape), origin, with_gaps(@obstacles.map(points), gaps))
}

// Returns how much farther than its gap the shape is from the obstacle that leaves it least room.
fn Scene.room_to_spare(self, gaps: [F64], radians: F64) -> F64 {
  var least = F64.infinity()
  for i, obstacle in @obstacles {
    least = min(least, model.distance(@shape, obstacle, radians) - gaps[i])
  }

  least
}

test "a turn keeps every gap, and only what's too close or overlaps isn't free" {
  var rng = random.new(u64(each(20..25)))
  for _ in 0..100 {
    scene = random_scene(edit rng)
    gaps = scene.obstacles.map(obstacle => F64(random_gap(edit rng, scene, obstacle)) / 10.0)
    found = scene.swing(gaps)
    for _ in 0..20 {
      angle = Angle.near(tau * rng.float())
      (start, is_clear) = (angle.radians(), scene.is_free(angle))
      if not is_listed(found, start) {
        expect not is_clear or scene.room_to_spare(gaps, start) < 0.0
        continue
      }

      expect is_clear
      (from, to) =
        (found.turn(0.0, start).angle, found.turn(20.0 * rng.float() - 10.0, start).angle)
      expect every step in 0..=10 {
        scene.room_to_spare(gaps, from + (to - from) * F64(step) / 10.0) > -1e-13
      }
    }

    :ranges(ranges) = found.free else continue
    for range in ranges {
      check_laps(found, range)
      check_rounded_stop(found, range.low, -1.0)
      check_rounded_stop(found, range.high, 1.0)
    }
  }
}

// A slow model of settling. It writes out every notch in the range, and measures to each.
fn settled(range: Range, end: F64, amount: F64, notches: Int) -> F64 {
  reached = List
    .filled_by(4 * notches, i => (360.0 * F64(i) / F64(notches) - 720.0).to_radians())
    .filter(notch => range.low.angle - 1e-13 <= notch <= range.high.angle + 1e-13)
  least = reached.map(notch => (notch - end).abs()).min() else return end
  tied = reached.filter(notch => (notch - end).abs() <= least + 2e-9)
  if amount >= 0.0 { tied[0] } else { tied[tied.size - 1] }
}

test "a turn settles where the model does, keeps every gap, and then stays" {
  var rng = random.new(u64(each(40..45))), kept_back = 0, at_stops = 0
  for _ in 0..100 {
    scene = random_scene(edit rng)
    scale = F64(rng.below(2))  // Half of the scenes have no gaps.
    gaps =
      scene.obstacles.map(obstacle => scale * F64(random_gap(edit rng, scene, obstacle)) / 10.0)
    found = scene.swing(gaps)
    :ranges(ranges) = found.free else continue
    for range in ranges {
      notches = [1, 2, 3, 4, 8, 12, 13, 360][rng.below(8)]
      var start = range.low.angle, seen = List<F64>()
      for _ in 0..10 {
        // Half steps make ties.
        amount = F64(rng.between(-5, 5))
          * if rng.chance(0.7) { tau / F64(2 * notches) } else { 0.7 }
        (plain, turn) = (found.turn(amount, start), found.turn_to_notch(amount, notches, start))
        expect turn.angle.is_near(settled(range, plain.angle, amount, notches), 1e-14)
        expect turn.stopped_by == plain.stopped_by and range.has(turn.angle)
        expect found.turn_to_notch(0.0, notches, start: turn.angle) == full(turn.angle)
        expect scene.room_to_spare(gaps, turn.angle) > -1e-13
        if (turn.angle / tau * F64(notches) + 0.5).floor_mod(1.0).is_near(0.5, 1e-12) {
          expect seen.all(angle => angle == turn.angle or not angle.is_near(turn.angle, 1e-6))
          seen.push(turn.angle)
        }

        if (turn.angle - plain.angle).abs() > tau / F64(2 * notches) + 1e-9 { kept_back += 1 }
        if turn.angle != plain.angle and turn.angle == range.high.angle { at_stops += 1 }
        start = turn.angle
      }
    }
  }

  expect kept_back >= 50 and at_stops >= 1
}

test "raising a gap never frees an angle, or changes what overlaps" {
  var rng = random.new(u64(each(30..33)))
  for _ in 0..100 {
    scene = random_scene(edit rng)
    var gaps = List.filled(scene.obstacles.size, 0.0), before = scene.swing(gaps)
    for i, obstacle in scene.obstacles {
      tight = F64(random_gap(edit rng, scene, obstacle)) / 10.0
      for gap in [tight / 2.0, tight] {
        gaps[i] = gap
        after = scene.swing(gaps)
        expect after.overlapping == before.overlapping
        expect before.too_close.all(name => after.too_close.has(name))
        match after.free {
          :everywhere => expect before.free is :everywhere
          :ranges(ranges) => expect ranges.all(range => {
            is_listed(before, range.low.angle, range.high.angle - range.low.angle)
          })
        }

        before = after
      }
    }
  }
}

test "a polygon is accepted just if the model finds it simple" {
  var rng = random.new(1)
  for _ in 0..5000 {
    dots = random_dots(edit rng)
    var distinct = dots + [dots[0]]
    distinct.dedup()
    if model.is_simple(distinct[1..]) {
      expect swing_of(points(dots), []).free is :everywhere
    } else {
      expect swing_of(points(dots), []) fails :shape(_)
    }
  }
}

// Each step adds a corner to a simple polygon, so that any flaw is a small part of a winding whole.
test "a polygon that's nearly simple is refused for two edges that really meet" (seed: u64) {
  var rng = random.new(seed)
  var polygon: Polygon = [Dot { x: 0, y: 0 }, Dot { x: 2, y: 0 }, Dot { x: 0, y: 2 }]
  for _ in 0..200 {
    at = rng.below(polygon.size)
    dot = Dot { x: polygon[at].x + rng.between(-3, 3), y: polygon[at].y + rng.between(-3, 3) }
    if dot == polygon[at] or dot == polygon[(at + 1) % polygon.size] { continue }
    grown = polygon[..at + 1] + [dot] + polygon[at + 1..]
    _ = swing_of(points(grown), []) catch invalid {
      expect invalid is :shape(:edges_meet(one, other))
        and one < other
        and model.edges_meet(grown, one, other)
      continue
    }

    expect model.is_simple(grown)
    polygon = grown
  }
}
