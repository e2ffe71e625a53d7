// The steps that show how near a start is to the angle that it counts as, and where a turn from it
// ends.

part of swing

proof fn across_zero_is_near(rest: F64, angle: F64) {
  require rest.abs() < tau and angle == starts.other_side_of_zero(rest)

  claim is_whole_turns_from(angle, rest)
  claim min(rest, angle) < 0.0 <= max(rest, angle)
}

spec fn is_beside(stop: F64, below: F64, above: F64) -> Bool {
  (stop < above and above - stop <= 1e-9)
    or (above < stop and stop - above <= 1e-9)
    or (below < stop and stop - below <= 1e-9)
    or (stop < below and below - stop <= 1e-9)
    or (0.0 <= stop < tau and above + (tau - stop) <= 1e-9)
}

proof fn stop_is_near(listed: [Range], below: F64, above: F64, stop: F64) {
  require starts.suit_a_start_of_zero(listed) and below < 0.0 <= above
  require listed.size > 0 and not listed[0].has(below)
  require identical(starts.counted_stop(listed, below, above), some(stop))

  claim is_beside(stop, below, above)
}

proof fn laps_add_up(rest: F64, angle: F64, stop: F64) {
  require rest.abs() < tau and angle == starts.other_side_of_zero(rest)
  require is_beside(stop, min(rest, angle), max(rest, angle))

  claim is_whole_turns_from(stop, rest)
}

proof fn zero_stays_near(found: Swing, start: F64) {
  require start == 0.0 and found.range_with(found.counted_angle(start)) is not none

  claim found.counted_angle(start).abs() <= 1e-9

  :ranges(listed) = found.free else return
  if found.range_with(start) is not none { return }
  prove start % tau == 0.0
  prove starts.other_side_of_zero(start % tau) == -almost_tau
  prove not listed[0].has(start)
  prove found.range_with(-almost_tau) is none
  prove starts.listed_angle(found.listed(), start) == -almost_tau
  prove if starts.counted_stop(listed, -almost_tau, start % tau) is some(stop) {
    stop.abs() <= 1e-9
  }
}

proof fn sum_is_near(from: F64, amount: F64) {
  require from.abs() <= 1e-9 and (from + amount).abs() <= 7.0

  claim is_near(from + amount, amount)
}

proof fn full_turn_leaves(low: F64, high: F64, start: F64, amount: F64) {
  require low <= start <= high and high < low + tau and high - tau < low
  require amount.is_finite()

  claim if amount >= tau { start + amount > high }
  claim if amount <= -tau { start + amount < low }

  prove low.is_finite() and high.is_finite() and start.is_finite()
  prove high - tau == high + -tau
  prove low + tau <= start + tau and start + -tau <= high + -tau
}
