// The terms in which the public calls' claims and laws are written.

part of swing

spec fn Swing.listed(self) -> List<Range> {
  if @free is :ranges(listed) { listed } else { [] }
}

spec fn Swing.range_with(self, angle: F64) -> Range? { free.range_with(@listed(), angle) }

spec fn Swing.counted_angle(self, start: F64) -> F64 { starts.counted_angle(@listed(), start) }

// The shape takes the nearer of the notches beside it, or else the other, or else stays.
spec fn Swing.settled(self, end: F64, amount: F64, count: NotchCount) -> F64 {
  if not end.is_finite() { return end }
  (nearer, other) = beside(end, amount, count)
  range = @range_with(end) else return nearer
  reached(@listed(), range, nearer) else reached(@listed(), range, other) else end
}

// The angle depends on nothing but which notch it is. Only a range with no notch is excused.
spec fn Swing.is_settled(self, angle: F64, count: NotchCount) -> Bool {
  range = @range_with(angle) else return is_notch(angle, count)
  (any notch: F64 { is_notch(notch, count) and @stands_for(angle, notch) })
    or every notch: F64 { not (is_notch(notch, count) and range.has(notch)) }
}

spec fn Swing.stands_for(self, angle: F64, notch: F64) -> Bool {
  angle == @counted_angle(notch) and (angle == notch or (angle - notch).abs() <= 1e-9)
}

spec fn is_whole_turns_from(angle: F64, other: F64) -> Bool {
  is_near(angle, other)
    or is_near(angle, other + tau)
    or is_near(angle, other + 2.0 * tau)
    or is_near(angle, other - tau)
}

spec fn is_near(angle: F64, other: F64) -> Bool { (angle - other).abs() <= 1e-9 + 1e-13 }

spec fn is_full(turn: Turn, target: F64) -> Bool {
  turn.angle == target and turn.stopped_by.is_empty()
}

spec fn ends_at(turn: Turn, stop: Stop) -> Bool {
  turn.angle == stop.angle and identical(turn.stopped_by, stop.contacts)
}
