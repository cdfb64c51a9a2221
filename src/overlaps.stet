// Chooses which of the terms that were found get replaced.

// The bytes from `start` up to `end` of a text.
pub data Span { start: Size, end: Size } where start < end

// A place where the old term of the glossary's pair number `pair` was found.
pub data Match { span: Span, pair: Size }

pub fn Span.overlaps(self, other: Span) -> Bool { @start < other.end and other.start < @end }

// The earliest comes first, and then the longest.
pub fn Span.ranks_with_or_above(self, other: Span) -> Bool {
  @start < other.start or (@start == other.start and @end >= other.end)
}

// Returns the matches to replace. `found` has to be in order of rank, and `protected` in order of
// start.
pub fn settle(found: [Match], protected: [Span]) -> List<Match> {
  require every i in 1..found.size { found[i - 1].span.ranks_with_or_above(found[i].span) }
  require every i in 1..protected.size { protected[i - 1].start <= protected[i].start }

  var chosen = List<Match>(), free_from: Size = 0, passed: Size = 0
  for candidate in found {
    span = candidate.span
    while passed < protected.size and protected[passed].end <= span.start { passed += 1 }
    is_protected = passed < protected.size and protected[passed].start < span.end
    if span.start >= free_from and not is_protected {
      chosen.push(candidate)
      free_from = span.end
    }
  }

  chosen
}
