// The terms for a Tracker's state, partway through a lap.

part of overlaps

// What the tracker has found so far, if each overlap that's open goes on forever.
spec fn Tracker.has(self, cause: Cause, position: Int) -> Bool {
  lists(@ended, cause, position) or (@open.get(cause) is some(start) and start <= position)
}

// The tracker has got no further than the position `reached`.
spec fn Tracker.is_within(self, reached: Int, full_turn: Int) -> Bool {
  (every overlap in @ended {
    fits(overlap.span, full_turn) and overlap.span.end <= reached
  })
    and every cause: Cause {
      if @open.get(cause) is some(start) { start <= reached and start < full_turn }
    }
}

spec fn Tracker.has_ended(self, before: Tracker, causes: [Cause], end: Int) -> Bool {
  are_closed = every cause: Cause {
    @open.get(cause) == if causes.has(cause) { none } else { before.open.get(cause) }
  }

  are_listed = every cause: Cause {
    every position: Size {
      is_new =
        causes.has(cause) and before.open.get(cause) is some(start) and start <= position < end
      lists(@ended, cause, position) == (is_new or lists(before.ended, cause, position))
    }
  }

  are_closed and are_listed and every overlap in @ended {
    before.ended.has(overlap)
      or (before.open.get(overlap.cause) == some(overlap.span.start) and overlap.span.end == end)
  }
}

spec fn Tracker.outlasts(self, mark: [Event], cause: Cause) -> Bool {
  @open.has(cause) and not mark_ends(mark, cause)
}
