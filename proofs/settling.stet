// The steps that show that a shape settles into a notch, and then stays there.

part of swing

spec fn Swing.can_be_at(self, angle: F64) -> Bool {
  angle.is_finite() and (@free is :everywhere or @range_with(angle) is not none)
}

proof fn free_start_stays(found: Swing, start: F64) {
  require found.can_be_at(start)

  claim found.turn(0.0, start) returns turn and is_full(turn, start)
}

proof fn only_range_with(found: Swing, one: F64, other: F64) {
  claim if found.range_with(one) is some(range) and range.has(other) {
    identical(found.range_with(other), some(range))
  }
}

proof fn reached_stands_for(found: Swing, end: F64, notch: F64, angle: F64) {
  claim if found.range_with(end) is some(range)
      and reached(found.listed(), range, notch) == some(angle) {
    range.has(angle) and found.stands_for(angle, notch)
  }

  only_range_with(found, end, notch)
}

proof fn settles_in_a_notch(found: Swing, end: F64, amount: F64, count: NotchCount, angle: F64) {
  require found.can_be_at(end) and angle == found.settled(end, amount, count)

  claim found.is_settled(angle, count)

  (nearer, other) = beside(end, amount, count)
  range = found.range_with(end) else return
  reached_stands_for(found, end, nearer, angle)
  reached_stands_for(found, end, other, angle)
  only_range_with(found, end, angle)
  if reached(found.listed(), range, nearer) is not none { return }
  if reached(found.listed(), range, other) is not none { return }

  // Any notch in the range would have one of those two between it and the end.
  prove every notch: F64 { not (is_notch(notch, count) and range.has(notch)) }
}

proof fn settles_once(found: Swing, end: F64, amount: F64, count: NotchCount, angle: F64) {
  require found.can_be_at(end) and angle == found.settled(end, amount, count)

  claim found.settled(angle, 0.0, count) == angle

  (nearer, other) = beside(end, amount, count)
  range = found.range_with(end) else {
    prove is_notch(angle, count)
    return
  }

  reached_stands_for(found, end, nearer, angle)
  reached_stands_for(found, end, other, angle)
  prove range.has(angle)
  only_range_with(found, end, angle)
  if reached(found.listed(), range, nearer) is not none {
    stays_in(found, range, nearer, count, angle)
    return
  }

  if reached(found.listed(), range, other) is not none {
    stays_in(found, range, other, count, angle)
    return
  }

  // The shape didn't move, so it has the same two notches beside it, and still reaches neither.
  (next, next_other) = beside(angle, 0.0, count)
  prove (next == nearer and next_other == other) or (next == other and next_other == nearer)
}

proof fn stays_in(found: Swing, range: Range, notch: F64, count: NotchCount, angle: F64) {
  require identical(found.range_with(angle), some(range)) and angle.is_finite()
  require is_notch(notch, count) and not identical(notch, -0.0)
  require reached(found.listed(), range, notch) == some(angle) and found.stands_for(angle, notch)

  claim found.settled(angle, 0.0, count) == angle

  next = beside(angle, 0.0, count).0
  if range.has(notch) {
    prove is_notch(angle, count)
    prove next == angle
    return
  }

  prove angle.abs() <= 7.0
  prove range.has(angle) and angle != notch
  prove (angle - notch).abs() <= 1e-9
  notches.near_notch_is_nearer(angle, notch, count)
  prove identical(next, notch)
}
