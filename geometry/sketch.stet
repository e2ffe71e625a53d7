// Rough copies of outlines, which quickly estimate the angles that two opposing parts block.
//
// A sketch has only what a turn needs: how far things are from the pivot, and in which direction.
// In a close fit, two distances may differ by less than a float can show, so they're kept to 120
// bits and only their difference is rounded. Angles are then nearly as good as floats can be.

import big { Integer }
import ../exact/grid { Length, Vector }
import ../exact/rotation { radians_of }
import ../exact/surd { Sign, Surd }
import ./outline { Edge, Outline }
import ./sieve { Estimate, Slack, full_turn, quarter_turn, ticks_per_radian }

// The farthest corner of two outlines is 2^120 units from the pivot. Each length is cut to a whole
// number of units, so a sum of up to three is off by less than `rounding`.
const unit_bits = 120
const longest = i128(1) << 122
const rounding = 4

const half_turn = 2 * quarter_turn

type Units = i128 where -longest <= it <= longest
type Spread = Int where -2 * full_turn <= it <= 2 * full_turn
type Direction = Int where -full_turn <= it <= full_turn

// `farthest` is a squared radius, as in an outline.
pub type Ruler { farthest: Integer }

pub fn Ruler.new(one: Outline, other: Outline) -> Ruler {
  (a, b) = (one.outer_radius(), other.outer_radius())
  Ruler { farthest: if a.compare(b) > 0 { a } else { b } }
}

// Returns sqrt(square / divisor). Only a gap can be longer than `longest`, and that already takes
// in both outlines.
fn Ruler.root(self, square: Integer, divisor: Integer) -> Units {
  scaled = square.shl(2 * unit_bits).div_rounded(divisor.mul(@farthest), :floor)
    else panic("an outline and its edges have some size")
  units = scaled.magnitude.sqrt().to_integer().to_i128() else return longest
  Units.of(units) else longest
}

// Returns a product with an edge, divided by the edge's length.
fn Ruler.per_length(self, product: Integer, along: Vector) -> Units {
  size = @root(product.mul(product), along.dot(along))
  if product.negative { -size } else { size }
}

pub type Gap { units: Units }

pub fn Ruler.gap(self, gap: Length) -> Gap {
  Gap { units: @root(gap.units.mul(gap.units), gap.scale.mul(gap.scale)) }
}

type Corner { radius: Units, direction: Direction }

// An edge's line passes the pivot at `offset`, in the direction `normal`. The edge lies along it
// from `from` to `to`, which are measured from that nearest point, to the normal's left.
type Line { normal: Direction, offset: Units, from: Units, to: Units }

// A part of an edge that only gets farther from the pivot. Its far end is the angle `spread` from
// the line's normal, on this side.
type Leg { far: Units, spread: Spread, side: Sign }

// An edge, with the corners at its ends. Its legs begin at its least radius, `near`. It has two if
// it dips, and otherwise one.
pub type Stroke { line: Line, start: Corner, end: Corner, near: Units, legs: List<Leg> }

// Returns a stroke for each of an outline's edges.
pub fn Ruler.sketch(self, outline: Outline) -> List<Stroke> {
  claim result.size == outline.edges.size

  corners = outline.edges.map(edge => Corner {
    radius: @root(edge.start_radius, Integer.from_int(1)),
    direction: direction_of(edge.start.at),
  })

  List.filled_by(
    corners.size,
    i => @stroke(outline.edges[i], corners[i], corners[(i + 1) % corners.size]),
  )
}

fn Ruler.stroke(self, edge: Edge, start: Corner, end: Corner) -> Stroke {
  // Facing the line keeps spreads small where it's nearly tangent, and so their rounding too.
  as_given = @line(edge)
  (line, onward) = if as_given.offset < 0 { (as_given.reversed(), -1) } else { (as_given, 1) }
  near = if edge.dips() { line.offset } else { min(start.radius, end.radius) }
  var legs = List<Leg>()
  if edge.from_start is :inward { legs.push(line.leg(start, -onward)) }
  if edge.from_end is :inward { legs.push(line.leg(end, onward)) }
  Stroke { line, start, end, near, legs }
}

fn Line.leg(self, end: Corner, side: Sign) -> Leg {
  Leg { far: end.radius, spread: beyond(@offset, end.radius), side }
}

fn Ruler.line(self, edge: Edge) -> Line {
  (at, along) = (edge.start.at, edge.along)
  Line {
    normal: direction_of(Vector { x: along.y, y: along.x.neg() }),
    offset: @per_length(at.cross(along), along),
    from: @per_length(at.dot(along), along),
    to: @per_length(at.dot(along).add(along.dot(along)), along),
  }
}

// Returns the same line, with the opposite normal.
fn Line.reversed(self) -> Line {
  Line {
    normal: @normal + if @normal < 0 { half_turn } else { -half_turn },
    offset: -@offset,
    from: -@to,
    to: -@from,
  }
}

// Whether an end of this stroke is as far from the pivot as any of it.
pub fn Stroke.is_farthest_at_start(self) -> Bool { @start.radius >= @end.radius }
pub fn Stroke.is_farthest_at_end(self) -> Bool { @end.radius >= @start.radius }

// Returns where one stroke meets another as it turns. The two cross all through each estimate, and
// only touch at its ends.
//
// For each circle that meets two legs, one angle brings them together on it. That angle only rises
// or only falls as the circle grows, so the least and the greatest circle give the two ends.
pub fn Stroke.crossings(self, fixed: Stroke) -> List<Estimate> {
  near = max(@near, fixed.near)
  (own_near, fixed_near) = (beyond(@line.offset, near), beyond(fixed.line.offset, near))
  between = fixed.line.normal - @line.normal
  var estimates = List<Estimate>()
  for leg in @legs {
    for other in fixed.legs {
      if near > min(leg.far, other.far) { continue }
      (own_far, fixed_far) = if leg.far < other.far {
        (leg.spread, beyond(fixed.line.offset, leg.far))
      } else {
        (beyond(@line.offset, other.far), other.spread)
      }

      one = between + other.side * fixed_near - leg.side * own_near
      two = between + other.side * fixed_far - leg.side * own_far
      slack = slack_at(near, own_far.abs() + fixed_far.abs())
      estimates.push(Estimate { low: min(one, two), high: max(one, two), slack })
    }
  }

  estimates
}

// Returns where the corner that starts one stroke is less than the gap from another. The angles are
// the corner's own turn, and there are up to six estimates, which may overlap.
pub fn Stroke.too_near(self, edge: Stroke, gap: Gap) -> List<Estimate> {
  var estimates: List<Estimate> = [
    @start.near_corner(edge.start, gap),
    @start.near_corner(edge.end, gap),
  ]
  for line in [edge.line, edge.line.reversed()] { @start.beside(line, gap, edit estimates) }
  estimates
}

fn Corner.near_corner(self, other: Corner, gap: Gap) -> Estimate {
  // This is the law of cosines, as the tangent of half the angle.
  (apart, across) = ((@radius - other.radius).abs(), @radius + other.radius)
  if across + rounding < gap.units { return Estimate { low: 0, high: full_turn, slack: 0 } }
  spread =
    opening(gap.units - apart, across - gap.units, F64(gap.units + apart), F64(across + gap.units))
  around(other.direction - @direction, -spread, spread, min(@radius, other.radius))
}

// Adds the angles where a corner is within the gap of a line and between the edge's ends, on the
// half of its circle that faces along the normal.
fn Corner.beside(self, line: Line, gap: Gap, edit estimates: List<Estimate>) {
  if line.offset + gap.units < 0 { return }
  (entered, passed) =
    (beyond(line.offset - gap.units, @radius), beyond(line.offset + gap.units, @radius))
  low = max(-entered, level_with(line.from, @radius))
  high = min(entered, level_with(line.to, @radius))
  middle = line.normal - @direction
  if passed < 0 {
    estimates.push(around(middle, low, high, @radius))
  } else {
    estimates.push(around(middle, low, min(high, -passed), @radius))
    estimates.push(around(middle, max(low, passed), high, @radius))
  }
}

fn around(middle: Spread, low: Spread, high: Spread, radius: Units) -> Estimate {
  Estimate {
    low: middle + low,
    high: middle + high,
    slack: slack_at(radius, max(low.abs(), high.abs())),
  }
}

// Returns the angle from a line's normal at which a circle is level with a point along the line, or
// a quarter turn if it doesn't get that far.
fn level_with(along: Units, radius: Units) -> Spread {
  size = along.abs()
  angle = ticks_of((F64(max(radius - size, 0)) * F64(radius + size)).sqrt(), F64(size))
  if along < 0 { -angle } else { angle }
}

// Returns how far a circle goes beyond a line, each way from the line's normal.
fn beyond(offset: i128, radius: Units) -> Spread {
  proved require -2 * longest <= offset <= 2 * longest

  opening(radius - offset, radius + offset, 1.0, 1.0)
}

// Returns half the angle of a circle that lies in some region, given how far it reaches into that
// and out of it. If it's clearly all outside or all inside, the result is too far past 0 or half a
// turn for any slack to matter.
fn opening(inside: i128, outside: i128, inside_weight: F64, outside_weight: F64) -> Spread {
  if inside < -rounding { return -2 * full_turn }
  if outside < -rounding { return 2 * full_turn }
  sine = (F64(max(inside, 0)) * inside_weight).sqrt()
  cosine = (F64(max(outside, 0)) * outside_weight).sqrt()
  2 * ticks_of(cosine, sine)
}

// An estimate's end is the sum of two directions and one or two spreads, and std's arctangent is
// good to two floats. So a direction is off by less than 4e-16, and a spread by less than 1.1e-15
// of itself and two ticks. Cutting the lengths also moves a cosine by up to 20 / radius, and so a
// spread by up to 11 / sqrt(radius). On the pivot, that makes the slack a full turn.
fn slack_at(radius: Units, spreads: Int) -> Slack {
  radians = 1e-15 + 32.0 / F64(radius).sqrt()
  (radians * ticks_per_radian + 1.5e-15 * F64(spreads)).to_int(0, full_turn) else full_turn
}

// This measures from the nearest axis, since a small angle has a small rounding.
fn direction_of(vector: Vector) -> Direction {
  size = vector.x.abs().add(vector.y.abs()).add_int(1)
  (x, y) = (share(vector.x.abs(), size), share(vector.y.abs(), size))
  from_axis = if x < y { quarter_turn - ticks_of(y, x) } else { ticks_of(x, y) }
  angle = if vector.x.negative { half_turn - from_axis } else { from_axis }
  if vector.y.negative { -angle } else { angle }
}

fn share(whole: Integer, size: Integer) -> F64 {
  Surd { whole, factor: Integer.from_int(0), radicand: Integer.from_int(0) }.divide_to_float(size)
}

// Returns the angle from the x axis to a point with no negative coordinate.
fn ticks_of(x: F64, y: F64) -> Int {
  claim 0 <= result <= quarter_turn

  (radians_of(x, y, false) * ticks_per_radian).to_int_clamped(0, quarter_turn)
}
