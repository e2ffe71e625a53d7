// The terms in which the public calls' claims and laws are written.

part of swing

spec fn Swing.range_with(self, angle: F64) -> Range? {
  :ranges(listed) = @free else return none
  listed.first_where(range => range.low.angle <= angle <= range.high.angle)
}

// An angle that's in no range stands for one that's whole turns away, within a turn of 0. There's
// one of those on each side of 0, and the angle's own side comes first.
spec fn Swing.listed_angle(self, angle: F64) -> F64 {
  if @range_with(angle) is not none { return angle }
  if @range_with(angle % tau) is not none { return angle % tau }
  other_side_of_zero(angle % tau)
}

spec fn other_side_of_zero(rest: F64) -> F64 {
  if rest < 0.0 { min(rest + tau, almost_tau) } else { max(rest - tau, -almost_tau) }
}

// A start that's still in no range stands for a stop, if there's one that it counts as.
spec fn Swing.counted_angle(self, start: F64) -> F64 {
  (rest, angle) = (start % tau, @listed_angle(start))
  :ranges(listed) = @free else return angle
  if @range_with(angle) is not none { return angle }
  counted_stop(listed, min(rest, angle), max(rest, angle)) else angle
}

// The start is between the first range and 0, before the first range, between two, or after the
// last.
spec fn counted_stop(listed: [Range], below_zero: F64, angle: F64) -> F64? {
  if listed.size == 0 { return none }
  (first, last) = (listed[0].low.angle, listed[listed.size - 1].high.angle)
  if listed[0].high.angle < below_zero < 0.0 {
    (high, next) =
      (listed[0].high.angle, if listed.size > 1 { listed[1].low.angle } else { first + tau })
    one_near(high, below_zero - high, next, next - below_zero)
  } else if angle < first {
    one_near(last, angle + (tau - last), first, first - angle)
  } else if angle <= last {
    high = (try listed.last_where(range => range.high.angle < angle)).high.angle
    low = (try listed.first_where(range => angle < range.low.angle)).low.angle
    one_near(high, angle - high, low, low - angle)
  } else {
    one_near(last, angle - last, first, first - below_zero)
  }
}

spec fn one_near(stop: F64, distance: F64, other: F64, other_distance: F64) -> F64? {
  if (distance <= 1e-9) == (other_distance <= 1e-9) { return none }
  if distance <= 1e-9 { stop } else { other }
}

// The shape takes the nearer of the notches beside it, or else the other, or else stays.
spec fn Swing.settled(self, end: F64, amount: F64, count: NotchCount) -> F64 {
  if not end.is_finite() { return end }
  (nearer, other) = beside(end, amount, count)
  range = @range_with(end) else return nearer
  @reached(range, nearer) else @reached(range, other) else end
}

// A notch is in a range's reach if it's in the range, or is beside a stop that it counts as.
spec fn Swing.reached(self, range: Range, notch: F64) -> F64? {
  if range.has(notch) { return notch }
  stop = if notch < range.low.angle { range.low.angle } else { range.high.angle }
  if (stop - notch).abs() <= 1e-9 and @counted_angle(notch) == stop { stop } else { none }
}

// The angle depends on nothing but which notch it is. Only a range with no notch is excused.
spec fn Swing.is_settled(self, angle: F64, count: NotchCount) -> Bool {
  range = @range_with(angle) else return is_notch(angle, count)
  (any notch: F64 { is_notch(notch, count) and @stands_for(angle, notch) })
    or every notch: F64 { not (is_notch(notch, count) and range.has(notch)) }
}

spec fn Swing.stands_for(self, angle: F64, notch: F64) -> Bool {
  angle == @counted_angle(notch) and (angle == notch or (angle - notch).abs() <= 1e-9)
}

spec fn is_whole_turns_from(angle: F64, other: F64) -> Bool {
  is_near(angle, other)
    or is_near(angle, other + tau)
    or is_near(angle, other + 2.0 * tau)
    or is_near(angle, other - tau)
}

spec fn is_near(angle: F64, other: F64) -> Bool { (angle - other).abs() <= 1e-9 + 1e-13 }

spec fn is_full(turn: Turn, target: F64) -> Bool {
  turn.angle == target and turn.stopped_by.is_empty()
}

spec fn ends_at(turn: Turn, stop: Stop) -> Bool {
  turn.angle == stop.angle and identical(turn.stopped_by, stop.contacts)
}
