// The steps that show how near a start is to the angle that it counts as.

part of swing

proof fn across_zero_is_near(rest: F64, angle: F64) {
  require rest.abs() < tau and angle == other_side_of_zero(rest)

  claim is_whole_turns_from(angle, rest)
  claim min(rest, angle) < 0.0 <= max(rest, angle)
}

spec fn is_beside(stop: F64, below: F64, above: F64) -> Bool {
  (stop < above and above - stop <= 1e-9)
    or (above < stop and stop - above <= 1e-9)
    or (below < stop and stop - below <= 1e-9)
    or (0.0 <= stop < tau and above + (tau - stop) <= 1e-9)
}

proof fn stop_is_near(listed: [Range], below: F64, above: F64, stop: F64) {
  require free.end_in_first_turn(listed) and below < 0.0 <= above
  require listed.size > 0 and not listed[0].has(below)
  require identical(counted_stop(listed, below, above), some(stop))

  claim is_beside(stop, below, above)
}

proof fn laps_add_up(rest: F64, angle: F64, stop: F64) {
  require rest.abs() < tau and angle == other_side_of_zero(rest)
  require is_beside(stop, min(rest, angle), max(rest, angle))

  claim is_whole_turns_from(stop, rest)
}

proof fn standing_still(found: Swing, start: F64) {
  require found.free is :ranges(_) and start.is_finite()

  claim if found.turn(0.0, start) returns turn { turn.angle == found.counted_angle(start) }

  from = found.counted_angle(start)
  range = found.range_with(from) else return
  prove range.has(from)
  prove from + 0.0 == from
}
