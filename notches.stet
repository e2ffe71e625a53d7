// Evenly spaced notches, numbered from the one at angle 0, and on through every lap both ways.

import math { tau }

pub type NotchCount = Int where 1 <= it <= 1_000_000

// An end that's within this many radians of halfway falls back the way it came.
const halfway_tolerance = 1e-9

// Past this notch, they're closer together than floats, so every float is some notch's angle.
const farthest = 1 << 53

type Number = Int where -farthest <= it <= farthest

// A notch's angle comes from its number alone, so steps can't drift. Dividing first gives a whole
// turn the angle `tau`, and gives 1 of 12 the same angle as 30 of 360.
fn angle_of(number: Number, count: NotchCount) -> F64 { tau * (F64(number) / F64(count)) }

// Returns the angles of the notches on both sides of where a turn by `amount` ended, the nearer
// one first.
pub fn beside(end: F64, amount: F64, count: NotchCount) -> (F64, F64) {
  if not (angle_of(-farthest, count) < end < angle_of(farthest, count)) { return (end, end) }

  number = last_up_to(end, count)
  (lower, higher) = (angle_of(number, count), angle_of(number + 1, count))
  past_halfway = ((end - lower) - (higher - end)) / 2.0
  falls = if past_halfway.abs() <= halfway_tolerance { amount >= 0.0 } else { past_halfway < 0.0 }
  if falls { (lower, higher) } else { (higher, lower) }
}

// Returns the number of the last notch that's at or below an angle.
fn last_up_to(angle: F64, count: NotchCount) -> Number {
  proved require angle_of(-farthest, count) < angle < angle_of(farthest, count)

  // Rounding can leave this estimate a notch out, or a few near the farthest.
  var number = (angle / tau * F64(count)).floor().to_int_clamped(-farthest, farthest - 1)
  while angle < angle_of(number, count) { number -= 1 }
  while angle_of(number + 1, count) <= angle { number += 1 }
  number
}
