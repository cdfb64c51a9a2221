fn settled(found: [(Size, Size)], off_limits: [(Size, Size)]) -> List<(Size, Size)> {
  matches = found.map(((start, end)) => Match { span: Span { start, end }, pair: 0 })
  spans = off_limits.map(((start, end)) => Span { start, end })
  settle(matches, spans).map(chosen => (chosen.span.start, chosen.span.end))
}

test "the earliest match wins, and then the longest" {
  expect settled([(0, 2), (1, 9)], []) == [(0, 2)]
  expect settled([(0, 5), (0, 2), (3, 4), (5, 6)], []) == [(0, 5), (5, 6)]
  expect settled([], [(0, 1)]) == []
}

test "a protected phrase beats a match that starts earlier, or is longer" {
  expect settled([(0, 4)], [(3, 6)]) == []
  expect settled([(0, 9)], [(3, 6)]) == []
  expect settled([(0, 3), (6, 7)], [(3, 6)]) == [(0, 3), (6, 7)]
}

test "a match that touches a protected phrase doesn't hide the others" {
  expect settled([(0, 4), (0, 1), (1, 3)], [(3, 6)]) == [(0, 1), (1, 3)]
}

test "protected phrases may overlap and nest" {
  expect settled([(4, 5), (10, 11), (12, 13)], [(0, 9), (1, 2), (8, 12)]) == [(12, 13)]
}
