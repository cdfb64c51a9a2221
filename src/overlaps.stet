// Spans of a text, and which one wins where two overlap.

// The bytes from `start` up to `end` of a text.
pub data Span { start: Size, end: Size } where start < end

// A place where the old term of the glossary's pair number `pair` was found.
pub data Match { span: Span, pair: Size }

pub fn Span.overlaps(self, other: Span) -> Bool { @start < other.end and other.start < @end }

// The earliest comes first, and then the longest.
pub fn Span.ranks_with_or_above(self, other: Span) -> Bool {
  @start < other.start or (@start == other.start and @end >= other.end)
}

pub spec fn touches(span: Span, off_limits: [Span]) -> Bool {
  any other in off_limits { other.overlaps(span) }
}

pub spec fn are_in_order(spans: [Span]) -> Bool {
  every j in 0..spans.size {
    every i in 0..j { spans[i].start <= spans[j].start }
  }
}

// Like `touches`, for just the spans that start at `from` or later. They're the last ones.
pub fn touches_since(span: Span, off_limits: [Span], from: Size) -> Bool {
  proved require are_in_order(off_limits)
  claim result == any other in off_limits { other.start >= from and other.overlaps(span) }

  for other in reverse off_limits {
    if other.start < from { break }
    if other.overlaps(span) { return true }
  }

  false
}

// The span was chosen, or it overlaps one that was chosen and doesn't rank below it.
pub spec fn is_decided(span: Span, chosen: [Match]) -> Bool {
  any winner in chosen {
    winner.span.overlaps(span) and winner.span.ranks_with_or_above(span)
  }
}
