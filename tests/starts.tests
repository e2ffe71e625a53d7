// Starts that aren't in a listed range: they're whole turns from one, or in an overlap near a stop.

import math { pi, tau }
import random
import swing { Direction, Point, Range, Swing }
import ../geometry/shapes { box, corners, door, lever, origin, polar, turned }
import ./helpers {
  corridor, full, has_ranges, named, names, outcome, pawl, ranges_of, stopped, swing_of, with_gaps,
}

// The lever is free from -30 to 30 degrees, and from 150 to 210.
fn between_walls() -> Swing { swing_of(lever, [box(-9, 2, 9, 3), box(-9, -3, 9, -2)]) }

test "a start may be whole turns away from its range" {
  found = swing_of(lever, corridor)
  laps = each(-3.0, -1.0, 1.0, 50.0) * tau
  expect outcome(found.turn(-pi / 18.0, start: laps - pi / 18.0)) == "-20"
  expect outcome(found.turn(1.0, start: laps + pi)) == "210 on b"
}

test "a stop at -30 degrees may be given as 330" {
  (found, start) = (between_walls(), 5.759586531581287)
  Range { low, high } = ranges_of(found)[0]
  expect found.turn(0.1, start) == full(low.angle + 0.1)
  expect found.turn(0.1, start).angle.is_near(-0.4235987755983, 1e-13)
  expect found.turn(-0.1, start) == stopped(low)
  expect names(found.turn(-0.1, start).stopped_by) == ["corner 1 of the shape on edge 2 of b"]
  expect found.first_stop(:counterclockwise, start) == high
  expect high.angle.is_near(pi / 6.0, 1e-15)
}

test "a free start stays put, one just past a stop moves to it, and a deeper one is refused" {
  found = between_walls()
  expect found.turn(0.0, start: 0.523598775) == full(0.523598775)
  expect found.turn(0.0, start: 0.523598776) == full(ranges_of(found)[0].high.angle)
  expect found.turn(0.0, start: 0.523598778) fails :starts_in_overlap
}

test "a start that's one float outside its range counts as the stop" {
  resting = swing_of(box(0, 0, 4, 1), [box(-9, -9, 9, 0)])
  expect resting.turn(1.0, start: each(-5e-324, -1e-17)) == full(1.0)

  found = swing_of(lever, [box(-9, -9, 9, each(-0.1, -1.0, -2.0, -3.0))])
  stop = found.turn(-2.0).angle
  expect found.turn(1.0, start: stop.nextafter(-9.0)) == full(stop + 1.0)
}

test "a turn from an overlap is refused, if it's too deep to be rounding" {
  expect swing_of(lever, corridor).turn(0.0, start: 1.0) fails :starts_in_overlap
  found = swing_of(box(0, 0, 4, 1), [each(box(2, -1, 3, 1e-8), box(2, 0.99999999, 3, 2))])
  expect found.overlapping == [named(0, "a")]
  expect found.turn(each(-1.0, 1.0)) fails :starts_in_overlap
  expect found.first_stop(:clockwise) fails :starts_in_overlap
}

test "a stop is a start after up to a thousand whole turns" {
  found = between_walls()
  range = ranges_of(found)[each(0, 1)]
  (stop, push) = each((range.low, -1.0), (range.high, 1.0))
  for laps in -1000..=1000 {
    start = stop.angle + F64(laps) * tau
    expect found.turn(push, start) == stopped(stop)
    expect found.turn(-push, start).stopped_by.is_empty()
  }
}

test "a door that's closed a little into its jamb can be opened" {
  found = swing_of(door, [box(0.78, -0.1, 2, 1e-12)])
  expect found.overlapping == [named(0, "a")]
  [range] = ranges_of(found) else panic("there's one range")
  expect range.low.angle.is_near(1.282e-12, 1e-15)
  expect found.turn(1.0) == full(range.low.angle + 1.0)
  expect found.turn(1.0).angle.is_near(1.000000000001282, 1e-15)
  expect found.turn(-1.0) == stopped(range.low)
  expect names(found.turn(-1.0).stopped_by) == ["corner 3 of a on edge 0 of the shape"]
  expect found.first_stop(:clockwise) == range.low
}

test "the slightest overlap is named, but the shape can turn out of it" {
  (obstacle, away) = each((box(2, -1, 3, 1e-300), 1.0), (box(2, 0.9999999999999999, 3, 2), -1.0))
  found = swing_of(box(0, 0, 4, 1), [obstacle])
  expect found.overlapping == [named(0, "a")]
  expect outcome(found.turn(away)) == if away > 0.0 { "57.3" } else { "-57.3" }
  expect found.turn(-away).stopped_by[0].label == "a"
  expect found.turn(-away).angle == found.turn(0.0).angle
}

test "a start that's near both ends of its overlap is refused" {
  needle = corners([(0, 0.999999999), (0.1, 2), (-0.1, 2)])
  found = swing_of(corners([(0, -0.1), (1, 0), (0, 0.1)]), [needle])
  start = 1.5707963267948966
  expect found.turn(each(-1.0, 0.0, 1.0), start) fails :starts_in_overlap
  expect found.first_stop(each(Direction.all), start) fails :starts_in_overlap
}

test "a start near a tight fit is stopped both ways" {
  found = swing_of(box(-1, -1, 1, 1), [box(-9, 1, 9, 2), box(-9, -2, 9, -1)])
  Range { low, high } = ranges_of(found)[1]
  expect low.angle == pi / 2.0 and high.angle == pi / 2.0
  expect found.turn(0.5, start: 1.5707963272) == stopped(high)
  expect found.turn(-0.5, start: 1.5707963272) == stopped(low)
}

test "the far end of the only range isn't near, however narrow the range is" {
  found = swing_of(box(-2, 0, 2, 1), [box(-9, -9, 9, each(0.0, -2e-10))])
  [range] = ranges_of(found) else panic("there's one range")
  expect found.turn(0.0, start: 4e-10) == full(range.high.angle)
  expect found.turn(0.0, start: -4e-10) == full(range.low.angle)
}

test "a start that's exactly 1e-9 from a stop is near, and the next float isn't" {
  (wall, start) = each((box(2, -1, 3, 0), -1e-9), (box(2, 1, 3, 2), 1e-9))
  found = swing_of(box(0, 0, 4, 1), [wall])
  expect found.turn(0.0, start) == full(0.0)
  expect found.turn(0.0, start: start.nextafter(2.0 * start)) fails :starts_in_overlap
}

test "every start is refused if no angle is free" {
  found = swing_of(box(0, 0, 1, 1), [box(-9, -9, 9, 9)])
  start = each(0.0, -1e-10, 1.0, tau)
  expect found.turn(1.0, start) fails :starts_in_overlap
  expect found.first_stop(:clockwise, start) fails :starts_in_overlap
}

test "a closed door opens, and goes no further in, however its plan has been turned" {
  var overlaps = 0
  for degree in 0..360 {
    angle = F64(degree).to_radians()
    found = swing_of(turned(door, angle), [turned(box(0.78, -0.1, 2, 0), angle)])
    overlaps += found.overlapping.size
    expect found.turn(1.0).stopped_by.is_empty() and found.turn(1.0).angle.is_near(1.0, 1e-14)
    expect found.turn(-1.0).stopped_by[0].label == "a"
      and found.turn(-1.0).angle.is_near(0.0, 1e-14)
  }

  expect overlaps >= 100
}

// Overlaps that are too thin for floats to show.

test "a start that's just behind a hair doesn't jump over it" {
  found = swing_of(box(1, 0, 4, 1e-300), [box(2, -1e-300, 3, 0)])
  expect outcome(found.turn(1.0, start: -1e-17)) == "360 on a"
  expect outcome(found.turn(-1.0, start: -1e-17)) == "302.7"
}

test "a start that's just past a hair doesn't jump back over it" {
  found = swing_of(box(1, -1e-300, 4, 0), [box(2, 0, 3, 1e-300)])
  expect outcome(found.turn(-1.0, start: 1e-17)) == "-360 on a"
  expect outcome(found.turn(1.0, start: 1e-17)) == "-302.7"
}

test "a stop's angle, moved by a whole turn, isn't on the far side of what stopped it" {
  found = swing_of(lever, [pawl])
  behind = found.turn(-7.0)
  expect found.turn(-1.0, start: behind.angle + tau) == behind
}

// Callers often keep an angle from 0 to tau, or from -pi to pi.
fn wrapped(angle: F64, least: F64) -> F64 {
  if angle < least { angle + tau } else if angle >= least + tau { angle - tau } else { angle }
}

// Rounding decides whether the lever's tip misses this pawl, or overlaps it by about a float.
fn pawl_at(angle: F64) -> List<Point> {
  [polar(4, angle), polar(6, angle - 0.1), polar(6, angle + 0.1)]
}

test "a caller who wraps angles never gets past a stop" {
  (least, pawl_count) = (each(0.0, -pi), each(1, 2))
  var stops = 0
  for degree in 0..360 {
    pawls = List.filled_by(pawl_count, i => pawl_at(F64(degree + 100 * i).to_radians()))
    found = swing_of(lever, pawls)
    :ranges(ranges) = found.free else continue
    for range in ranges {
      for (stop, push) in [(range.low, -1.0), (range.high, 1.0)] {
        expect found.turn(push, start: wrapped(stop.angle, least)) == stopped(stop)
        stops += 1
      }
    }
  }

  expect stops >= 300
}

// A door that opens clockwise, whose jamb is above it.

const upper_jamb = box(0.5, 0.039999999999, 2, 1)

test "a door that's closed a little into its upper jamb has its range just below 0" {
  found = swing_of(door, [upper_jamb])
  expect has_ranges(found, [(-5.387520513321721, -2e-12)])
  range = ranges_of(found)[0]
  expect found.overlapping == [named(0, "a")]
  expect found.turn(-1.0) == full(range.high.angle - 1.0)
  expect found.turn(-1.0).angle.is_near(-1.000000000002, 1e-14)
  expect found.turn(1.0) == stopped(range.high)
  expect names(found.turn(1.0).stopped_by) == ["corner 0 of a on edge 2 of the shape"]
  expect found.first_stop(:clockwise) == range.low
  expect found.turn(-1.0, start: -1.0) == full(-2.0)
  expect found.turn(0.0, start: 5.0).angle.is_near(-1.283185307179586, 1e-14)
}

test "that door's notches are below 0 too" {
  found = swing_of(door, [upper_jamb])
  expect found.turn_to_notch(0.0, 12).angle.is_near(-2e-12, 1e-14)
  expect found.turn_to_notch(-1.0, 12).angle.is_near(-1.047197551196598, 1e-14)
}

test "that door's range comes first, and the others keep their angles" {
  found = swing_of(door, [upper_jamb, box(-1, -0.1, -0.5, 0.1)])
  expect has_ranges(found, [(-2.944197093739912, -2e-12), (0.895664793857865, 2.865669958156973)])
}

test "a door that's closed a little into its upper jamb's gap opens too" {
  found = Swing(door, origin, with_gaps([box(0.5, 0.05, 2, 1)], [0.010000000001]))
  expect found.too_close == [named(0, "a")] and found.overlapping.is_empty()
  expect has_ranges(found, [(-5.371608383795041, -2e-12)])
  expect found.turn(-1.0).angle.is_near(-1.000000000002, 1e-14)
  expect found.turn(-1.0).stopped_by.is_empty()
  expect found.turn(1.0) == stopped(ranges_of(found)[0].high)
  expect names(found.turn(1.0).stopped_by) == ["corner 0 of a near edge 2 of the shape"]
}

test "a closed door opens clockwise, however its plan has been turned" {
  angle = F64(each(0..360)).to_radians()
  found = swing_of(turned(door, angle), [turned(box(0.5, 0.04, 2, 1), angle)])
  expect found.turn(-1.0).angle.is_near(-1.0, 1e-9)
}

test "a range stays above 0 unless a start of 0 counts as its high stop" {
  deep = swing_of(door, [box(0.5, 0.039, 2, 1)])
  expect has_ranges(deep, [(0.895664793857865, 6.281185149821441)])
  expect deep.turn(-1.0) fails :starts_in_overlap
  lower = swing_of(door, [box(0.5, -1, 2, 1e-12)])
  expect has_ranges(lower, [(2e-12, 5.336563588217302)])
}

test "a start of 0 is accepted until the far side of its overlap is within 1e-9 too" {
  // The hair's far side is at about this angle.
  far = 1e-9 + 1e-16 * F64(each(-20..=20))
  found = swing_of(box(1, -1e-30, 4, 0), [box(2, -1e-12, 2.1, 2.0 * far)])
  if far > 1e-9 { expect found.turn(-1.0).angle.is_near(-1.0, 1e-12) }
  if far < 1e-9 { expect found.turn(-1.0) fails :starts_in_overlap }
}

test "a turn from 0 that's accepted and isn't stopped ends at its amount, either way" {
  var rng = random.new(u64(each(0..4))), below = 0, above = 0
  for _ in 0..200 {
    // The hairs lie around angle 0, from far too thin for floats to wider than a start's 1e-9.
    width = [1e-20, 1e-15, 1e-12, 1e-9, 3e-9][rng.below(5)]
    hairs = List.filled_by(rng.between(1, 3), _ => {
      bottom = 4.0 * width * (rng.float() - 0.7)
      box(2, bottom, 2.1, bottom + [width, 3e-9, 1.0][rng.below(3)] * (0.1 + rng.float()))
    })

    posts = List.filled_by(rng.below(3), _ => turned(box(2, 0, 3, 0.1), 1.0 + 4.0 * rng.float()))
    side = [-1.0, 1.0][rng.below(2)]
    mirrored = (hairs + posts).map(polygon => polygon.map(at => Point(at.x, side * at.y)))
    found = swing_of(box(1, 0, 4, 1e-30), mirrored)
    still = found.turn(0.0) catch _ { continue }
    expect ranges_of(found)[0].has(still.angle)
    if still.angle < 0.0 { below += 1 }
    if still.angle > 0.0 { above += 1 }
    for amount in [0.0, 0.1 * width, -0.1 * width, 7.0 * rng.float(), -7.0 * rng.float()] {
      turn = found.turn(amount)
      expect not turn.stopped_by.is_empty() or turn.angle.is_near(amount, 1e-9 + 1e-15)
    }
  }

  expect below >= 10 and above >= 10
}

// A slow model. It writes out every stop over several turns, and looks at the two beside a start.

data Unrolled { at: F64, listed: F64, begins_overlap: Bool }

fn unrolled(ranges: [Range]) -> List<Unrolled> {
  var stops = List<Unrolled>()
  for laps in -4..=4 {
    for range in ranges {
      for (listed, begins_overlap) in [(range.low.angle, false), (range.high.angle, true)] {
        stops.push(Unrolled { at: listed + F64(laps) * tau, listed, begins_overlap })
      }
    }
  }

  stops
}

type Verdict = free(F64) | stop(F64) | both_near | neither_near

fn verdict(stops: [Unrolled], start: F64) -> Verdict {
  next = stops.count(stop => stop.at < start)
  (behind, ahead) = (stops[next - 1], stops[next])
  if not behind.begins_overlap { return :free(behind.listed + (start - behind.at)) }
  match [behind, ahead].filter(stop => (stop.at - start).abs() <= 1e-9) {
    [] => :neither_near
    [stop] => :stop(stop.listed)
    else => :both_near
  }
}

test "starts among thin overlaps and narrow ranges agree with the model" {
  // The hairs crowd one angle, which may be where the last range meets the first.
  center = each(0.0, 1.0, pi, -1.0)
  var rng = random.new(7), stop_count = 0, both_count = 0
  for _ in 0..100 {
    hairs = List.filled_by(rng.between(1, 4), _ => {
      bottom = 1.6e-8 * (rng.float() - 0.5)
      turned(box(2, bottom, 2.1, bottom + 1e-11 + 5e-9 * rng.float()), center)
    })

    found = swing_of(box(1, 0, 4, 1e-12), hairs)
    stops = unrolled(ranges_of(found))
    for _ in 0..100 {
      start = center + 1.6e-8 * (rng.float() - 0.5) + F64(rng.between(-2, 2)) * tau
      (amount, direction) = (8.0 * rng.float() - 4.0, Direction.all[rng.below(2)])
      expected = verdict(stops, start)
      if expected is :both_near { both_count += 1 }
      match expected {
        :free(angle) => expect found.turn(0.0, start).angle.is_near(angle, 1e-14)
        :stop(angle) => {
          stop_count += 1
          expect found.turn(0.0, start) == full(angle)
          expect found.turn(amount, start) == found.turn(amount, start: angle)
          expect found.first_stop(direction, start) == found.first_stop(direction, start: angle)
        }
        :both_near | :neither_near => {
          expect found.turn(amount, start) fails :starts_in_overlap
          expect found.first_stop(direction, start) fails :starts_in_overlap
        }
      }
    }
  }

  expect stop_count >= 500 and both_count >= 100
}
