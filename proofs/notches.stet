// The steps that show that rounding keeps notches in order and apart.

part of notches

proof fn are_neighbors(number: Number, count: NotchCount) {
  require number < farthest

  spec lower = angle_of(number, count)
  spec higher = angle_of(number + 1, count)
  claim not identical(lower, -0.0) and not identical(higher, -0.0)
  claim if lower <= 7.0 and higher >= -7.0 { lower >= -20.0 and higher <= 20.0 }
  claim every angle: F64 { not (is_notch(angle, count) and lower < angle < higher) }

  is_never_minus_zero(number, count)
  is_never_minus_zero(number + 1, count)  // Both notches go the same way.
  are_in_order(-farthest, number, count)
  are_in_order(number + 1, farthest, count)
  prove every other: Number {
    angle_of(other, count) <= lower or higher <= angle_of(other, count)
  } by {
    are_in_order(number + 1, other, count)
  }
}

// A shape at a stop that a notch counts as is nearest to that notch.
pub proof fn near_notch_is_nearer(end: F64, notch: F64, count: NotchCount) {
  require end.abs() <= 7.0 and is_notch(notch, count) and (end - notch).abs() <= 1e-9

  claim beside(end, 0.0, count).0 == notch

  (nearer, other) = beside(end, 0.0, count)
  (lower, higher) = (min(nearer, other), max(nearer, other))
  prove notch.abs() <= 8.0
  prove angle_of(-farthest, count) < -8.0 and 8.0 < angle_of(farthest, count)
  prove not lower < notch < higher
  notches_are_apart(notch, lower, count)
  notches_are_apart(higher, notch, count)
  near_one_is_between(lower, end, higher, notch)
  prove notch == lower or notch == higher
  notches_are_apart(lower, higher, count)
  near_one_leads(lower, end, higher, notch)
  prove if notch == lower { nearer == lower }
  prove if notch == higher { nearer == higher }
}

proof fn near_one_is_between(lower: F64, end: F64, higher: F64, notch: F64) {
  require -20.0 <= lower <= end <= higher <= 20.0 and notch.abs() <= 8.0
  require (end - notch).abs() <= 1e-9

  claim lower - notch < 1e-6 and notch - higher < 1e-6
}

proof fn near_one_leads(lower: F64, end: F64, higher: F64, notch: F64) {
  require lower <= end <= higher and end.abs() <= 7.0 and higher - lower >= 1e-6
  require lower >= -20.0 and higher <= 20.0 and notch.abs() <= 8.0 and (end - notch).abs() <= 1e-9

  claim if notch == lower { (end - lower) - (higher - end) < -2e-9 }
  claim if notch == higher { (end - lower) - (higher - end) > 2e-9 }
}

proof fn notches_are_apart(lower: F64, higher: F64, count: NotchCount) {
  require is_notch(lower, count) and is_notch(higher, count)

  claim if -20.0 <= lower < higher <= 20.0 { higher - lower >= 1e-6 }

  prove angle_of(-farthest, count) < -20.0 and 20.0 < angle_of(farthest, count)
  prove every one: Number {
    every other: Number {
      if -20.0 <= angle_of(one, count) < angle_of(other, count) <= 20.0 {
        angle_of(other, count) - angle_of(one, count) >= 1e-6
      }
    }
  } by {
    are_far_apart(one, other, count)
  }
}

proof fn are_in_order(one: Number, other: Number, count: NotchCount) {
  claim if one <= other { angle_of(one, count) <= angle_of(other, count) }
}

proof fn are_far_apart(one: Number, other: Number, count: NotchCount) {
  claim if -20.0 <= angle_of(one, count) < angle_of(other, count) <= 20.0 {
    angle_of(other, count) - angle_of(one, count) >= 1e-6
  }

  if not -20.0 <= angle_of(one, count) < angle_of(other, count) <= 20.0 { return }
  are_in_order(other, one, count)
}

proof fn is_never_minus_zero(number: Number, count: NotchCount) {
  claim not identical(angle_of(number, count), -0.0)

  if number == 0 {
    prove identical(F64(number), 0.0)
    prove identical(0.0 / F64(count), 0.0)
    return
  }

  prove angle_of(number, count).abs() >= 1e-6
}
