// The angles at which a shape is free, and the stops at their ends.

// The last free angle before an overlap.
pub data Stop { angle: F64 }

// The shape is free from low to high, and at both. Low stops a clockwise turn, and high a
// counterclockwise one. If they're equal, the shape fits at that angle but can't turn.
pub data Range { low: Stop, high: Stop } where low.angle <= high.angle

// The ranges are in rising order, and there may be none. If angle 0 is free, it's in the first,
// whose low end is 0 or negative. Every other range lies between 0 and a full turn.
pub type Free = everywhere | ranges(List<Range>)
