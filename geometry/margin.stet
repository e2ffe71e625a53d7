// The points that are less than a gap from an edge, and where a circle about the pivot passes in
// and out of them. Their rim has two straight sides, and a round cap at each end of the edge.
//
// As in an outline, every radius here is squared.

import big { Integer }
import ../exact/grid { Length, Vector }
import ../exact/nested { Nested }
import ../exact/position { Position }
import ../exact/surd { Sign, Surd }

pub type End = start | end

// A place where a circle meets the rim. A side is 1 on the edge's right and -1 on its left, and has
// the points where it joins the caps. The last sign is the root's, which tells two meetings apart.
pub type RimSpot = cap(End, Sign) | side(Sign, Sign)

// A point on a circle that's exactly the gap from the edge, and each way along the circle that
// brings it closer.
pub data Entry { spot: RimSpot, clockwise: Bool, counterclockwise: Bool }

// These are all in the gap's units, and `scale` of those make one of the grid's.
pub type Margin { start: Vector, end: Vector, along: Vector, gap: Integer, scale: Integer }

// The ends have to be different points, and the gap has to be positive.
pub fn Margin.new(start: Vector, end: Vector, gap: Length) -> Margin {
  Margin {
    start: start.times(gap.scale),
    end: end.times(gap.scale),
    along: end.sub(start).times(gap.scale),
    gap: gap.units,
    scale: gap.scale,
  }
}

// Whether a point is less than the gap from the edge.
pub fn Margin.has(self, point: Vector) -> Bool {
  (from_start, from_end) = (point.times(@scale).sub(@start), point.times(@scale).sub(@end))
  limit = @gap.mul(@gap)
  if from_start.dot(@along).sign() <= 0 { return from_start.dot(from_start).compare(limit) < 0 }
  if from_end.dot(@along).sign() >= 0 { return from_end.dot(from_end).compare(limit) < 0 }
  from_start.cross(@along).pow(2).compare(limit.mul(@along.dot(@along))) < 0
}

// Returns each point where a circle enters the margin, either way. If there are none, the circle is
// all inside it or all outside.
pub fn Margin.entries(self, radius: Integer) -> List<Entry> {
  if radius.is_zero() { return [] }
  fine = @finer(radius)
  found = @cap_entries(:start, fine)
    + @cap_entries(:end, fine)
    + @side_entries(1, fine)
    + @side_entries(-1, fine)
  found.filter(entry => entry.clockwise or entry.counterclockwise)
}

fn Margin.cap_entries(self, which: End, radius: Integer) -> List<Entry> {
  // A cap about the pivot has no entry, since a circle can only run along it.
  center = @corner(which)
  center_radius = center.dot(center)
  (reach, discriminant) = @cap_terms(center, radius)
  if center_radius.is_zero() or discriminant.negative { return [] }

  roots_of(discriminant.sign()).filter_map(root => {
    // The cap is the half of the corner's circle that faces away from the edge.
    ahead = Surd {
      whole: reach.sub(center_radius.mul_int(2)).mul(center.dot(@along)),
      factor: center.cross(@along).mul_int(root),
      radicand: copy discriminant,
    }

    if ahead.sign() != if which is :start { -1 } else { 1 } { return none }
    is_tangent_within = root == 0 and reach.negative
    Entry {
      spot: :cap(which, root),
      clockwise: root > 0 or is_tangent_within,
      counterclockwise: root < 0 or is_tangent_within,
    }
  })
}

fn Margin.side_entries(self, side: Sign, radius: Integer) -> List<Entry> {
  discriminant = @side_discriminant(side, radius)
  roots_of(discriminant.sign()).filter_map(root => {
    (past_start, past_end) =
      (@compare_along(root, discriminant, @start), @compare_along(root, discriminant, @end))
    if past_start < 0 or past_end > 0 { return none }
    spot = RimSpot.side(side, root)
    if root != 0 {
      return Entry { spot, clockwise: root != side, counterclockwise: root == side }
    }

    // A circle that's tangent to the side bends toward the pivot, which may be into the margin.
    // Where the side gives way to a cap, the circle also has to bend more sharply than that does.
    if @side_moment(side).sign() != side { return none }
    is_sharper = radius.compare(@gap.mul(@gap)) < 0
    (back, onward) = (past_start > 0 or is_sharper, past_end < 0 or is_sharper)
    (clockwise, counterclockwise) = if side > 0 { (back, onward) } else { (onward, back) }
    Entry { spot, clockwise, counterclockwise }
  })
}

// Returns the signs that a square root can have, given the sign of its square.
fn roots_of(discriminant: Int) -> List<Sign> {
  if discriminant < 0 { [] } else if discriminant == 0 { [0] } else { [-1, 1] }
}

// For a point p where the circle meets a cap's, returns twice center.dot(p), and then the square of
// twice center.cross(p).
fn Margin.cap_terms(self, center: Vector, radius: Integer) -> (Integer, Integer) {
  center_radius = center.dot(center)
  reach = radius.add(center_radius).sub(@gap.mul(@gap))
  (reach, radius.mul(center_radius).mul_int(4).sub(reach.mul(reach)))
}

// This is p.cross(along), for any point p on a side's line.
fn Margin.side_moment(self, side: Sign) -> Surd {
  Surd { whole: @start.cross(@along), factor: @gap.mul_int(side), radicand: @along.dot(@along) }
}

// The square of p.dot(along), for a point p where the circle meets a side's line.
fn Margin.side_discriminant(self, side: Sign, radius: Integer) -> Surd {
  square = @side_moment(side).squared()
  Surd {
    ..square,
    whole: radius.mul(square.radicand).sub(square.whole),
    factor: square.factor.neg(),
  }
}

// Returns 1 if such a point is farther along the edge than a corner is, 0 if it's level, or
// else -1.
fn Margin.compare_along(self, root: Sign, discriminant: Surd, corner: Vector) -> Sign {
  Nested {
    whole: corner.dot(@along).neg(),
    inner: Integer.from_int(0),
    outer: Integer.from_int(root),
    radicand: discriminant,
  }.sign()
}

// Returns where a spot is, given the radius of the circle that it's on.
pub fn Margin.locate(self, spot: RimSpot, radius: Integer) -> Position {
  match spot {
    :cap(which, root) => {
      center = @corner(which)
      (reach, discriminant) = @cap_terms(center, @finer(radius))
      Position.with_root(
        center.times(reach),
        to_right(center).times(Integer.from_int(-root)),
        discriminant,
        center.dot(center).mul_int(2).mul(@scale),
      )
    }
    :side(side, root) => {
      // This starts at the line's nearest point to the pivot, and goes along it by the root.
      moment = @side_moment(side)
      Position {
        whole: to_right(@along).times(moment.whole),
        inner: to_right(@along).times(moment.factor),
        outer: @along.times(Integer.from_int(root)),
        radicand: @side_discriminant(side, @finer(radius)),
        divisor: @along.dot(@along).mul(@scale),
      }
    }
  }
}

// Returns the edge's nearest point to a spot.
pub fn Margin.nearest(self, spot: RimSpot, radius: Integer) -> Position {
  match spot {
    :cap(which, _) => Position.at(@corner(which)).over(@scale)
    :side(_, _) => Position { ..@locate(spot, radius), inner: Vector.zero() }
  }
}

// Returns where that nearest point is once the margin has turned to bring the spot to a corner.
pub fn Margin.nearest_when_at(self, spot: RimSpot, corner: Vector) -> Position {
  turn = @locate(spot, corner.dot(corner)).rotation_from(corner).mirrored()
  match spot {
    :cap(which, _) => turn.times(@corner(which)).over(@scale)
    :side(side, _) => {
      toward_edge = to_right(@along).times(@gap.mul_int(-side))
      turn.times(toward_edge).over_inner_root().over(@scale).plus(corner)
    }
  }
}

fn Margin.corner(self, which: End) -> read Vector {
  if which is :start { @start } else { @end }
}

fn Margin.finer(self, radius: Integer) -> Integer { radius.mul(@scale).mul(@scale) }

fn to_right(vector: Vector) -> Vector { Vector { x: vector.y, y: vector.x.neg() } }
