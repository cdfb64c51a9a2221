// Chooses which of the terms that were found get replaced.

// The bytes from `start` up to `end` of a text.
pub data Span { start: Size, end: Size } where start < end

// A place where the old term of the glossary's pair number `pair` was found.
pub data Match { span: Span, pair: Size }

pub fn Span.overlaps(self, other: Span) -> Bool { @start < other.end and other.start < @end }

// The earliest comes first, and then the longest.
pub fn Span.ranks_with_or_above(self, other: Span) -> Bool {
  @start < other.start or (@start == other.start and @end >= other.end)
}

pub spec fn touches(span: Span, off_limits: [Span]) -> Bool {
  any other in off_limits { other.overlaps(span) }
}

pub spec fn are_in_order(spans: [Span]) -> Bool {
  every j in 0..spans.size {
    every i in 0..j { spans[i].start <= spans[j].start }
  }
}

// Like `touches`, for just the spans that start at `from` or later. They're the last ones.
pub fn touches_since(span: Span, off_limits: [Span], from: Size) -> Bool {
  proved require are_in_order(off_limits)
  claim result == any other in off_limits { other.start >= from and other.overlaps(span) }

  for other in reverse off_limits {
    if other.start < from { break }
    if other.overlaps(span) { return true }
  }

  false
}

// The span was chosen, or it overlaps one that was chosen and doesn't rank below it.
pub spec fn is_decided(span: Span, chosen: [Match]) -> Bool {
  any winner in chosen {
    winner.span.overlaps(span) and winner.span.ranks_with_or_above(span)
  }
}

// Returns the matches to replace. `found` has to be in order of rank, and `off_limits` in order of
// start.
pub fn settle(found: [Match], off_limits: [Span]) -> List<Match> {
  require every i in 1..found.size { found[i - 1].span.ranks_with_or_above(found[i].span) }
  require every i in 1..off_limits.size { off_limits[i - 1].start <= off_limits[i].start }

  // Only what was found is replaced, and no byte of it twice.
  claim every winner in result { found.has(winner) }
  claim every i in 1..result.size { result[i - 1].span.end <= result[i].span.start }

  // No byte that's off limits is replaced.
  claim every winner in result { not touches(winner.span, off_limits) }

  // A match is only left out for what's off limits, or for an earlier or longer one that's chosen.
  claim every other in found {
    touches(other.span, off_limits) or is_decided(other.span, result)
  }

  var chosen = List<Match>(), free_from: Size = 0, passed: Size = 0
  for at, candidate in found {
    invariant if at < found.size {
      every i in 0..passed { off_limits[i].end <= found[at].span.start }
    }

    invariant free_from == if chosen.last() is some(last) { last.span.end } else { 0 }
    invariant if at < found.size and chosen.last() is some(last) {
      last.span.ranks_with_or_above(found[at].span)
    }

    invariant every winner in chosen { found.has(winner) and not touches(winner.span, off_limits) }

    // Each match that's been passed was chosen, or left out for a reason.
    invariant every i in 0..at {
      touches(found[i].span, off_limits) or is_decided(found[i].span, chosen)
    }

    span = candidate.span
    while passed < off_limits.size and off_limits[passed].end <= span.start { passed += 1 }

    is_off_limits = passed < off_limits.size and off_limits[passed].start < span.end
    if span.start >= free_from and not is_off_limits {
      chosen.push(candidate)
      free_from = span.end
    }
  }

  chosen
}
