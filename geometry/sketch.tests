import math { tau }
import random { Rng }
import ../exact/angle { Angle }
import ../exact/grid { Grid, Point }
import ../exact/position { Position }
import ./approach { Spacing }
import ./candidates
import ./polygon
import ./shapes { origin, polar }
import ./touch { Pair }

// Returns an angle in ticks, to the nearest one. A float is too rough for that, so this turns the
// angle back by its float, with a sine and a cosine that are good to 100 bits, and adds what's
// left.
fn ticks_in(angle: Angle) -> Int {
  rough = (angle.radians() * ticks_per_radian).to_int() else panic("it's an angle")
  one = Integer.from_int(1).shl(120)
  var sum = Vector.zero(), term = Vector { x: one, y: Integer.from_int(0) }
  for n in 1..70 {
    sum = sum.add(term)
    term = Vector { x: scaled(term.y, rough, n), y: scaled(term.x, -rough, n) }
  }

  turn = match angle {
    :simple(at) => Position.of(at.tip)
    :nested(at) => at
  }

  rest = turn.times(sum).y().divide_to_float(turn.divisor.mul(one))
  rough + ((rest * ticks_per_radian).round().to_int() else panic("it's small"))
}

fn scaled(number: Integer, ticks: Int, divisor: Int) -> Integer {
  number.mul_int(ticks).shr(56).div_rounded(Integer.from_int(divisor), :floor)
    else panic("it's not 0")
}

// This allows just half the slack, which shows that there's room to spare.
fn Estimate.has(self, tick: Int, slacks: Int) -> Bool {
  margin = slacks * @slack / 2
  (tick - @low + margin).floor_mod(full_turn) <= @high - @low + 2 * margin
}

// An exact angle where blocking begins or ends is one that may be blocked, and isn't sure to be.
fn is_at_an_end(angle: Angle, estimates: [Estimate]) -> Bool {
  tick = ticks_in(angle)
  estimates.any(estimate => estimate.has(tick, 1))
    and not estimates.any(estimate => estimate.has(tick, -1))
}

// Its corners are small whole numbers, or close to a circle, or of wildly different sizes.
fn random_triangle(edit rng: Rng, kind: Int) -> List<Point> {
  from = tau * rng.float()
  List.filled_by(3, _ => {
    if kind == 0 {
      return Point(F64(rng.between(-3, 3)), F64(rng.between(-3, 3)))
    }

    angle = from + [1e-7, 1e-3, tau][rng.below(3)] * rng.float()
    radius = if kind == 1 { 1.0 } else { [1e-40, 1e-17, 1e-3, 1.0, 2.0][rng.below(5)] }
    polar(radius, angle)
  })
}

fn outline_of(points: [Point], units: Grid) -> Outline { Outline(polygon.vertices(points, units)) }

test "every touch is at the end of an estimate, for each pair of edges that it's on" {
  kind = each(0..3)
  var rng = random.new(u64(kind)), count = 0
  for _ in 0..200 {
    (one, other) = (random_triangle(edit rng, kind), random_triangle(edit rng, kind))
    units = Grid(origin, one + other)
    (shape, obstacle) = (outline_of(one, units), outline_of(other, units)) catch _ { continue }
    (pair, ruler) = (Pair { shape, obstacle }, Ruler(shape, obstacle))
    (moving, fixed) = (ruler.sketch(shape), ruler.sketch(obstacle))
    for touch in pair.touches(candidates.touching(shape, obstacle, :off)) {
      turn = pair.rotation(touch)
      for (own, opposing) in pair.meeting(touch, turn).ray_pairs() {
        expect is_at_an_end(:simple(turn), moving[own.edge].crossings(fixed[opposing.edge]))
      }

      count += 1
    }
  }

  expect count >= 500
}

test "every approach is at the end of an estimate" {
  kind = each(0..3)
  var rng = random.new(u64(kind)), count = 0
  for _ in 0..200 {
    (one, other) = (random_triangle(edit rng, kind), random_triangle(edit rng, kind))
    units = Grid(origin, one + other)
    (shape, obstacle) = (outline_of(one, units), outline_of(other, units)) catch _ { continue }
    gap = units.measure([1e-40, 1e-16, 1e-3, 0.5, 1.0, 2.0][rng.below(6)])
    (spacing, ruler) = (Spacing { shape, obstacle, gap }, Ruler(shape, obstacle))
    for near in spacing.approaches([], :off) else [] {
      (own, opposing) = spacing.outlines(near.corner_of)
      estimates =
        ruler.sketch(own)[near.corner].too_near(ruler.sketch(opposing)[near.edge], ruler.gap(gap))
      turn = spacing.angle(near)
      expect is_at_an_end(if near.corner_of is :shape { turn } else { turn.inverse() }, estimates)
      count += 1
    }
  }

  expect count >= 500
}
