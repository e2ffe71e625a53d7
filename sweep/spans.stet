// Finds the positions that a list of spans leaves uncovered.

// The positions from start up to, but not including, end.
pub data Span { start: Size, end: Size }

pub fn Span.has(self, position: Int) -> Bool { @start <= position < @end }

// Returns the positions in 0..size that no span has, as spans. Those given may be in any order.
pub fn uncovered(spans: [Span], size: Size) -> List<Span> {
  proved require every span in spans { span.start < size }

  // No span is overlooked, however short it is, and no opening between two is either.
  claim every position in 0..size { covers(result, position) != covers(spans, position) }

  // The openings are in order, and each is as long as it can be.
  claim every opening in result { opening.start < opening.end <= size }
  claim every i in 1..result.size { result[i - 1].end < result[i].start }
  claim every opening in result { opening.start == 0 or covers(spans, opening.start - 1) }
  claim every opening in result { opening.end == size or covers(spans, opening.end) }

  spans_where(flag_uncovered(spans, size))
}

fn flag_uncovered(spans: [Span], size: Size) -> List<Bool> {
  proved require every span in spans { span.start < size }

  claim result.size == size
  claim every position in 0..size { result[position] != covers(spans, position) }

  var is_uncovered = List<Bool>(), covered_until = 0
  for position, end in farthest_ends(spans, size) {
    invariant every span in spans { span.start >= position or span.end <= covered_until }
    invariant covered_until == 0
      or any span in spans { span.start < position and span.end == covered_until }

    covered_until = max(covered_until, end)
    is_uncovered.push(position >= covered_until)
  }

  is_uncovered
}

// For each position, returns the end of the longest span that starts there, or 0 if none does.
fn farthest_ends(spans: [Span], size: Size) -> List<Int> {
  proved require every span in spans { span.start < size }

  claim result.size == size
  claim every span in spans { span.end <= result[span.start] }
  claim every start, end in result {
    end == 0 or any span in spans { span.start == start and span.end == end }
  }

  var ends = List.filled(size, 0)
  for span in spans { ends[span.start] = max(ends[span.start], span.end) }
  ends
}

// Returns the positions that are true, as spans.
fn spans_where(flags: [Bool]) -> List<Span> {
  claim every position, flag in flags { covers(result, position) == flag }
  claim every span in result { span.start < span.end <= flags.size }
  claim every i in 1..result.size { result[i - 1].end < result[i].start }

  var found = List<Span>(), start = 0
  for position, flag in flags {
    invariant 0 <= start <= position and every open in start..position { flags[open] }
    invariant every done in 0..start { covers(found, done) == flags[done] }
    invariant every span in found { span.start < span.end < start }

    if flag { continue }
    if start < position { found.push(Span { start, end: position }) }
    start = position + 1
  }

  if start < flags.size { found.push(Span { start, end: flags.size }) }
  found
}

pub spec fn covers(spans: [Span], position: Int) -> Bool {
  any span in spans { span.start <= position < span.end }
}
