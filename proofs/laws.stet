// What's proved of the public calls besides their own claims. README.md says it in plain words.

part of swing

// A start that's accepted is moved by whole turns, and otherwise by no more than 1e-9 and rounding.
pub proof fn start_stays_near(found: Swing, start: F64) {
  // This holds for every finite start, but the prover can't follow `%`.
  require (start % tau).abs() < tau

  spec from = found.counted_angle(start)
  claim from == start or is_whole_turns_from(from, start % tau)

  :ranges(listed) = found.free else {
    across_zero_is_near(start % tau, starts.listed_angle(found.listed(), start))
    return
  }

  (rest, angle) = (start % tau, starts.listed_angle(found.listed(), start))
  if found.range_with(start) is not none { return }
  if found.range_with(rest) is not none { return }
  across_zero_is_near(rest, angle)
  if found.range_with(angle) is not none { return }
  (below, above) = (min(rest, angle), max(rest, angle))
  stop = starts.counted_stop(listed, below, above) else return
  prove not listed[0].has(below)
  stop_is_near(listed, below, above, stop)
  laps_add_up(rest, angle, stop)
}

// A turn from 0 that isn't stopped ends at its amount, and never a whole turn from it.
pub proof fn turn_from_zero_ends_at_its_amount(found: Swing, amount: F64, start: F64) {
  require start == 0.0

  claim if found.turn(amount, start) returns turn and turn.stopped_by.is_empty() {
    is_near(turn.angle, amount)
  }

  if found.free is :everywhere { return }
  from = found.counted_angle(start)
  range = found.range_with(from) else return
  zero_stays_near(found, start)
  if range.has(from + amount) { sum_is_near(from, amount) }
}

// A shape ends in a notch, at the one angle that the notch has, unless its range has none.
pub proof fn shape_ends_in_a_notch(found: Swing, amount: F64, count: Int, start: F64) {
  require 1 <= count <= 1_000_000

  claim if found.turn_to_notch(amount, count, start) returns turn {
    found.is_settled(turn.angle, count)
  }

  if found.turn_to_notch(amount, count, start) returns turn
      and found.turn(amount, start) returns plain {
    settles_in_a_notch(found, plain.angle, amount, count, turn.angle)
  }
}

// A shape that has settled stays where it is, if it's turned by 0 with the same notches.
pub proof fn settled_shape_stays(found: Swing, amount: F64, count: Int, start: F64) {
  require 1 <= count <= 1_000_000

  claim if found.turn_to_notch(amount, count, start) returns turn {
    found.turn_to_notch(0.0, count, turn.angle) returns again and is_full(again, turn.angle)
  }

  if found.turn_to_notch(amount, count, start) returns turn
      and found.turn(amount, start) returns plain {
    free_start_stays(found, turn.angle)
    if found.turn(0.0, turn.angle) returns still {
      settles_once(found, plain.angle, amount, count, still.angle)
    }
  }
}
