// Evenly spaced notches, numbered from the one at angle 0, and on through every lap both ways.

part proofs/notches

import math { tau }

pub type NotchCount = Int where 1 <= it <= 1_000_000

// An end that's within this many radians of halfway falls back the way it came.
const halfway_tolerance = 1e-9

// Past this notch, they're closer together than floats, so every float is some notch's angle.
const farthest = 1 << 53

type Number = Int where -farthest <= it <= farthest

// A notch's angle comes from its number alone, so steps can't drift. Dividing first gives a whole
// turn the angle `tau`, and gives 1 of 12 the same angle as 30 of 360.
fn angle_of(number: Number, count: NotchCount) -> F64 { tau * (F64(number) / F64(count)) }

// Returns the angles of the notches on both sides of where a turn by `amount` ended, the nearer
// one first.
pub fn beside(end: F64, amount: F64, count: NotchCount) -> (F64, F64) {
  proved require end.is_finite()

  spec lower_one = min(result.0, result.1)
  spec higher_one = max(result.0, result.1)

  // They're notches, and no other is between them.
  claim is_notch(result.0, count) and is_notch(result.1, count)
  claim lower_one <= end <= higher_one and result.0.is_finite() and result.1.is_finite()
  claim not identical(result.0, -0.0) and not identical(result.1, -0.0)
  claim every angle: F64 {
    not (is_notch(angle, count) and lower_one < angle < higher_one)
  }

  // The first is the nearer, unless the end is within 1e-9 of halfway.
  spec lead = (end - lower_one) - (higher_one - end)
  claim result.0
    == if lead < -2e-9 or (lead <= 2e-9 and amount >= 0.0) { lower_one } else { higher_one }

  // Where a stop can be, they're two different ones, and not far off.
  claim if end.abs() <= 7.0 { -20.0 <= lower_one < higher_one <= 20.0 }

  // A shape that's in a notch stays there.
  claim if is_notch(end, count) and amount >= 0.0 { result.0 == end }

  if not (angle_of(-farthest, count) < end < angle_of(farthest, count)) { return (end, end) }

  number = last_up_to(end, count)
  proof are_neighbors(number, count)
  (lower, higher) = (angle_of(number, count), angle_of(number + 1, count))
  prove if is_notch(end, count) { lower == end }
  (down, up) = (end - lower, higher - end)
  prove if lower == end {
    down == 0.0 and up >= 0.0 and down - up <= 0.0 and (down < up or down - up == 0.0)
  }

  falls = if (down - up).abs() <= 2.0 * halfway_tolerance { amount >= 0.0 } else { down < up }
  if falls { (lower, higher) } else { (higher, lower) }
}

// Returns the number of the last notch that's at or below an angle.
fn last_up_to(angle: F64, count: NotchCount) -> Number {
  proved require angle_of(-farthest, count) < angle < angle_of(farthest, count)

  claim terminates
  claim result < farthest and angle_of(result, count) <= angle < angle_of(result + 1, count)

  // Rounding can leave this estimate a notch out, or a few near the farthest.
  var number = (angle / tau * F64(count)).floor().to_int_clamped(-farthest, farthest - 1)
  while angle < angle_of(number, count) {
    decreases number + farthest

    number -= 1
  }

  while angle_of(number + 1, count) <= angle {
    decreases farthest - number

    number += 1
  }

  number
}

// The claims' own terms.

pub spec fn is_notch(angle: F64, count: NotchCount) -> Bool {
  not (angle_of(-farthest, count) < angle < angle_of(farthest, count))
    or any number: Number { angle == angle_of(number, count) }
}

// They're evenly spaced from 0, so `count` times a notch's angle is `number` whole turns.
pub proof fn are_evenly_spaced(number: Int, count: NotchCount) {
  require -farthest <= number <= farthest

  spec turns = F64(number) * tau
  claim (angle_of(number, count) * F64(count) - turns).abs() <= 2e-15 * turns.abs()
}
