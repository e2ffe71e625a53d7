// What happens right around a point where the shape's outline touches an obstacle's.
//
// Near that point each polygon is a wedge between two rays. A turn slides every point along its own
// circle, so the order of the four rays is enough to tell a graze from a blow.

pub type Direction = clockwise | counterclockwise

// A ray's place in counterclockwise order around the point. The point's own circle has bearing 0 on
// its clockwise side and 5 on the other, so a ray outside the circle has 1 to 4, and one inside it
// has 6 to 9. The thin sector that follows a bearing goes by the same number.
pub type Bearing = Int where 0 <= it < 10

pub const inside_circle = 5

// A ray runs along an edge, which dips if it's nearest to the pivot between its ends.
pub data Ray { bearing: Bearing, edge: Size, dips: Bool } where bearing % inside_circle != 0

// The polygon lies counterclockwise of the first ray, as far as the last.
pub data Wedge { first: Ray, last: Ray } where first.bearing != last.bearing

pub data Meeting { shape: Wedge, obstacle: Wedge }

// One of the shape's edges, and one of an obstacle's.
pub data EdgePair { shape: Size, obstacle: Size }

pub fn edges_of(moving: Ray, fixed: Ray) -> EdgePair {
  EdgePair { shape: moving.edge, obstacle: fixed.edge }
}

pub fn Meeting.overlaps(self) -> Bool {
  claim result == any sector in 0..10 { fills(@shape, sector) and fills(@obstacle, sector) }

  @shape.has(@obstacle.first.bearing) or @obstacle.has(@shape.first.bearing)
}

// Whether the least turn would make the wedges overlap, given that they don't yet.
pub fn Meeting.blocks(self, direction: Direction) -> Bool {
  // It blocks exactly when some of the shape would slide into some of the obstacle.
  claim @overlaps()
    or result == any moving in 0..10 {
      any fixed in 0..10 {
        fills(@shape, moving) and fills(@obstacle, fixed) and slides_into(moving, fixed, direction)
      }
    }

  @shape.end_sectors().any(moving => {
    @obstacle.end_sectors().any(fixed => is_behind(moving, fixed, direction))
  })
}

// Returns each of the shape's rays with each of the obstacle's.
pub fn Meeting.ray_pairs(self) -> [(Ray, Ray); 4] {
  (moving, fixed) = (@shape, @obstacle)
  [
    (moving.first, fixed.first),
    (moving.first, fixed.last),
    (moving.last, fixed.first),
    (moving.last, fixed.last),
  ]
}

// Whether the rays' edges cross each other after the least counterclockwise turn.
pub fn will_cross(moving: Ray, fixed: Ray) -> Bool {
  claim moving.bearing == fixed.bearing
    or result == slides_into(moving.bearing, fixed.bearing, :counterclockwise)

  // Edges that lie along each other open like scissors, about their nearest point to the pivot.
  if moving.bearing == fixed.bearing { return moving.dips and fixed.dips }
  is_behind(moving.bearing, fixed.bearing, :counterclockwise)
}

fn Wedge.has(self, sector: Bearing) -> Bool {
  (first, last) = (@first.bearing, @last.bearing)
  if first < last { first <= sector < last } else { sector >= first or sector < last }
}

fn Wedge.end_sectors(self) -> [Bearing; 2] { [@first.bearing, (@last.bearing + 9) % 10] }

fn is_behind(moving: Bearing, fixed: Bearing, direction: Direction) -> Bool {
  is_outside = moving < inside_circle
  if is_outside != (fixed < inside_circle) { return false }
  if is_outside == (direction is :counterclockwise) { moving < fixed } else { moving > fixed }
}

// The claims' own terms.

spec fn fills(wedge: Wedge, sector: Int) -> Bool {
  (sector - wedge.first.bearing).floor_mod(10)
    < (wedge.last.bearing - wedge.first.bearing).floor_mod(10)
}

// A counterclockwise turn carries each sector toward bearing 5, and a clockwise one away from it.
spec fn slides_into(moving: Int, fixed: Int, direction: Direction) -> Bool {
  match direction {
    :counterclockwise => moving < fixed < 5 or 5 <= fixed < moving
    :clockwise => fixed < moving < 5 or 5 <= moving < fixed
  }
}
