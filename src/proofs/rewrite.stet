part of rewrite

// The rules hold so far. Each term that they don't decide yet is at one of these hits, past the
// last match that was chosen.
spec fn Rewriter.is_settled_but(
  self,
  hits: [Hit],
  text: [u8],
  open: Open,
  chosen: [Match],
) -> Bool {
  opaque

  @index.are_ranked(hits, text)
    and (every winner in chosen { rules.may_replace(@terms(), text, open, winner) })
    and (every i in 1..chosen.size { chosen[i - 1].span.end <= chosen[i].span.start })
    and every other: Match {
      if rules.may_replace(@terms(), text, open, other) {
        overlaps.is_decided(other.span, chosen)
          or (other.span.start >= rules.end_of(chosen)
            and any hit in hits { @index.has_match(hit, text, other) })
      }
    }
}

spec fn Rewriter.is_written(self, text: [u8], open: Open, progress: Progress, out: [u8]) -> Bool {
  progress.copied == rules.end_of(progress.chosen)
    and progress.written <= out.size
    and out[..progress.written] == rules.through_last(@terms(), text, open, progress.chosen)
}

spec fn are_counted(
  counts: [Int],
  chosen: [Match],
  earlier_counts: [Int],
  earlier: [Match],
) -> Bool {
  counts.size == earlier_counts.size and every pair, count in counts {
    count - rules.count_of(chosen, pair) == earlier_counts[pair] - rules.count_of(earlier, pair)
  }
}

spec fn limit_at(off_limits: [Span], passed: Int, text: [u8]) -> Int {
  if off_limits.get(passed) is some(next) { next.start } else { text.size }
}

// No byte from `start` up to `limit` is off limits.
spec fn Rewriter.is_clear(self, text: [u8], open: Open, start: Int, limit: Int) -> Bool {
  every span: Span {
    if start <= span.start and span.end <= limit {
      not rules.is_off_limits(@terms(), text, open, span)
    }
  }
}

// No term that starts here and goes past `limit` may be replaced.
spec fn Rewriter.is_blocked(self, text: [u8], open: Open, start: Int, limit: Int) -> Bool {
  every other: Match {
    if other.span.start == start and rules.may_replace(@terms(), text, open, other) {
      other.span.end <= limit
    }
  }
}

// These spans have just the bytes before `end` that are off limits.
spec fn Rewriter.are_passed(self, passed: [Span], text: [u8], open: Open, end: Int) -> Bool {
  opaque

  claim if result { overlaps.are_in_order(passed) }

  overlaps.are_in_order(passed) and every span: Span {
    if span.end <= end {
      overlaps.touches(span, passed) == rules.is_off_limits(@terms(), text, open, span)
    }
  }
}

// What's off limits can't reach across the last match, so only the spans since that need a look.
proof fn article_is_checked(
  rewriter: Rewriter,
  hits: [Hit],
  text: [u8],
  open: Open,
  chosen: [Match],
  passed: [Span],
  found: Match,
) {
  require rewriter.is_settled_but(hits, text, open, chosen)
  require rewriter.are_passed(passed, text, open, found.span.start)

  spec from = rules.end_of(chosen)
  claim if articles.before(text, found.span.start) is some(span) and from <= span.start {
    rules.is_off_limits(rewriter.terms(), text, open, span)
      == any other in passed { other.start >= from and other.overlaps(span) }
  }
}

proof fn limit_is_clear(
  rewriter: Rewriter,
  text: [u8],
  open: Open,
  off_limits: [Span],
  passed: Int,
  start: Int,
) {
  require rules.are_off_limits(rewriter.terms(), text, open, off_limits),
    0 <= passed <= off_limits.size
  require every i in 0..passed { off_limits[i].end <= start }

  spec limit = limit_at(off_limits, passed, text)
  claim rewriter.is_clear(text, open, start, limit)
  claim if passed == off_limits.size or off_limits[passed].end > start {
    rewriter.is_blocked(text, open, start, limit)
  }
}

proof fn hit_is_taken(
  rewriter: Rewriter,
  hits: [Hit],
  text: [u8],
  open: Open,
  chosen: [Match],
  found: Match,
  limit: Int,
) {
  require hits.size > 0, rewriter.is_settled_but(hits, text, open, chosen)
  require rewriter.index.has_match(hits[0], text, found), rules.end_of(chosen) <= found.span.start
  require rewriter.is_clear(text, open, found.span.start, limit), found.span.end <= limit
  require every other: Match {
    if rewriter.index.has_match(hits[0], text, other)
        and rules.may_replace(rewriter.terms(), text, open, other) {
      found.span.end >= other.span.end
    }
  }

  claim rewriter.is_settled_but(hits[1..], text, open, chosen + [found])

  prove rewriter.index.are_ranked(hits, text) and rewriter.index.are_ranked(hits[1..], text)
}
