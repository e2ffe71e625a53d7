// What the tests of exact arithmetic share.

import big { Integer }
import ./grid { Vector }

pub fn vector(x: Int, y: Int) -> Vector {
  Vector { x: Integer.from_int(x), y: Integer.from_int(y) }
}

// Samples are so small that two of them are either equal or far more than this apart.
pub fn float_sign(x: F64) -> Int {
  if x.abs() < 1e-12 { 0 } else if x < 0.0 { -1 } else { 1 }
}
