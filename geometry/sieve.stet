// Finds the few pairs, among many, that block all the angles that any of them does.
//
// Each pair comes with a rough idea of the angles that it blocks. It's only dropped if every angle
// that it may block is one that a kept pair surely does. So it adds nothing to what's blocked, and
// has no part in any stop, or in any tie at one.

// Rough angles are counted in ticks, so that adding them doesn't round.
pub const ticks_per_radian = F64(1 << 56)
pub const quarter_turn = 113_187_804_032_455_044
pub const full_turn = 4 * quarter_turn

pub type Ticks = Int where -8 * full_turn <= it <= 8 * full_turn
pub type Slack = Int where 0 <= it <= full_turn

// The angles from low up to high, on any lap. Either end may be off by the slack.
pub data Estimate { low: Ticks, high: Ticks, slack: Slack }

pub fn Estimate.mirrored(self) -> Estimate { Estimate { low: -@high, high: -@low, slack: @slack } }

type Tick = Int where 0 <= it <= full_turn

// The ticks from start up to, but not including, end.
data Stretch { start: Tick, end: Tick }

// As much of an estimate as lies on one lap.
data Piece<Id: Key + Plain> { id: Id?, sure: Stretch, possible: Stretch }

// An `Id` says which pair is meant, as two edges or as a corner and an edge. `blocked` is in order.
// It's worked out again each time that `kept` grows to `limit`.
pub type Sieve<Id: Key + Plain> { kept: List<Piece<Id>>, blocked: List<Stretch>, limit: Int }
  claim are_sure(@blocked, @kept) and every piece in @kept { piece.is_sound() }

pub fn Sieve.new() -> Sieve<Id> {
  claim every id: Id { not result.keeps(id) }

  Sieve { kept: [], blocked: [], limit: 0 }
}

// A pair may be added many times, once for each of its estimates. An estimate with no pair has
// angles that something else is known to block.
pub fn Sieve.add(edit self, id: Id?, estimate: Estimate) {
  // Every angle that a pair may block is accounted for, and stays so.
  claim every tick in 0..full_turn { not estimate.may_have(tick) or @accounts_for(id, tick) }
  claim every other: Id? {
    every tick: Int {
      not (old self).accounts_for(other, tick) or @accounts_for(other, tick)
    }
  }

  // Nothing is taken to be blocked unless an estimate was sure of it.
  claim every other: Id? {
    every tick: Int {
      not @is_blocked_by(other, tick)
        or (old self).is_blocked_by(other, tick)
        or (other == id and estimate.surely_has(tick))
    }
  }

  claim every other: Id {
    not @keeps(other) or (old self).keeps(other) or id == some(other)
  }

  Estimate { low, high, slack } = estimate
  if high + slack <= low - slack { return }
  start = (low - slack).floor_mod(full_turn)
  end = start + (high - low) + 2 * slack
  for lap in [0, full_turn] {
    piece = Piece {
      id,
      sure: on_lap(start + 2 * slack - lap, end - 2 * slack - lap),
      possible: on_lap(start - lap, end - lap),
    }

    if not is_covered(piece.possible, @blocked) { @kept.push(piece) }
  }

  if @kept.size >= @limit { @thin() }
}

fn on_lap(start: Int, end: Int) -> Stretch {
  Stretch { start: start.clamp(0, full_turn), end: end.clamp(0, full_turn) }
}

// Whether every angle is known to be blocked, so that no other pair would be kept.
pub fn Sieve.is_full(self) -> Bool {
  claim not result or every tick in 0..full_turn { is_sure(tick, @kept) }

  is_covered(on_lap(0, full_turn), @blocked)
}

// Returns the pairs that are kept, and the angles that are surely blocked.
pub fn Sieve.finish(take self) -> (Set<Id>, List<Estimate>) {
  claim every id in result.0 { (old self).keeps(id) }
  claim every sure in result.1 {
    every tick in sure.low..sure.high { is_sure(tick, old @kept) }
  }

  // Whatever a dropped pair may block, a kept one surely does, or something else was known to.
  claim every id: Id {
    every tick: Int {
      result.0.has(id)
        or not (old self).accounts_for(id, tick)
        or (old self).is_blocked_by(none, tick)
        or any other in result.0 { (old self).is_blocked_by(other, tick) }
    }
  }

  @thin()
  pairs = Set.of(@kept.filter_map(piece => piece.id))

  prove every piece in @kept {
    every tick: Int {
      not piece.sure.has(tick) or (old self).is_blocked_by(piece.id, tick)
    }
  }

  (pairs, @blocked.map(sure => Estimate { low: sure.start, high: sure.end, slack: 0 }))
}

fn Sieve.thin(edit self) {
  claim every piece in @kept { (old @kept).has(piece) }
  claim every piece in old @kept {
    @kept.has(piece) or every tick: Int { not piece.possible.has(tick) or is_sure(tick, @kept) }
  }

  (links, others) = chained(@kept.sorted_by(piece => piece.sure.start))
  blocked = joined(links)
  @kept = links + others.filter(piece => not is_covered(piece.possible, blocked))
  @blocked = blocked
  @limit = 2 * @kept.size + 16
}

// Returns a few pieces that surely block as much as all of them do, and then the others. The pieces
// have to be in order of their starts.
fn chained<Id: Key + Plain>(pieces: [Piece<Id>]) -> (List<Piece<Id>>, List<Piece<Id>>) {
  claim every piece: Piece<Id> {
    pieces.has(piece) == (result.0.has(piece) or result.1.has(piece))
  }

  var links = List<Piece<Id>>(), others = List<Piece<Id>>()
  for piece in pieces {
    Stretch { start, end } = piece.sure
    if end <= start or (links.last() is some(last) and end <= last.sure.end) {
      others.push(piece)
    } else if links.size >= 2 and start <= links[links.size - 2].sure.end {
      others.push(replace(edit links[links.size - 1], piece))
    } else {
      links.push(piece)
    }
  }

  (links, others)
}

fn joined<Id: Key + Plain>(links: [Piece<Id>]) -> List<Stretch> {
  claim are_sure(result, links)

  var stretches = List<Stretch>()
  for link in links {
    if stretches.last() is some(last) and link.sure.start <= last.end {
      stretches[stretches.size - 1].end = link.sure.end
    } else {
      stretches.push(link.sure)
    }
  }

  stretches
}

fn is_covered(stretch: Stretch, blocked: [Stretch]) -> Bool {
  claim not result
    or stretch.end <= stretch.start
    or any other in blocked { other.start <= stretch.start and stretch.end <= other.end }

  if stretch.end <= stretch.start { return true }
  before = blocked.partition_point(other => other.start <= stretch.start)
  before > 0 and stretch.end <= blocked[before - 1].end
}

// The claims' own terms.

spec fn Stretch.has(self, tick: Int) -> Bool { @start <= tick < @end }

spec fn Estimate.may_have(self, tick: Int) -> Bool {
  (tick - (@low - @slack)).floor_mod(full_turn) < @high - @low + 2 * @slack
}

spec fn Estimate.surely_has(self, tick: Int) -> Bool {
  (tick - (@low + @slack)).floor_mod(full_turn) < @high - @low - 2 * @slack
}

spec fn Piece.is_sound(self) -> Bool {
  @sure.end <= @sure.start or (@possible.start <= @sure.start and @sure.end <= @possible.end)
}

spec fn is_sure<Id: Key + Plain>(tick: Int, pieces: [Piece<Id>]) -> Bool {
  any piece in pieces { piece.sure.has(tick) }
}

spec fn are_sure<Id: Key + Plain>(stretches: [Stretch], pieces: [Piece<Id>]) -> Bool {
  every stretch in stretches {
    every tick: Int { not stretch.has(tick) or is_sure(tick, pieces) }
  }
}

pub spec fn Sieve.keeps(self, id: Id) -> Bool {
  any piece in @kept { piece.id == some(id) }
}

spec fn Sieve.is_blocked_by(self, id: Id?, tick: Int) -> Bool {
  any piece in @kept { piece.id == id and piece.sure.has(tick) }
}

// The pair is kept for this angle, or the angle is surely blocked without it.
spec fn Sieve.accounts_for(self, id: Id?, tick: Int) -> Bool {
  is_sure(tick, @kept) or any piece in @kept { piece.id == id and piece.possible.has(tick) }
}
