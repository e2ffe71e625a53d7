fn span(start: Size, end: Size) -> Span { Span { start, end } }

expect uncovered([], 4) == [span(0, 4)]
expect uncovered([span(2, 4), span(0, 2)], 4) == []
expect uncovered([span(2, 2)], 4) == [span(0, 4)]
expect uncovered([span(7, 8), span(1, 6), span(2, 3)], 9) == [span(0, 1), span(6, 7), span(8, 9)]
