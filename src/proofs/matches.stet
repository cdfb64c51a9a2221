part of search

spec fn Index.end_of(self, number: Int, text: [u8], start: Int) -> Int? {
  found = try @phrases.get(number)
  found.pattern().end_from(text, start)
}

spec fn are_left(left: u64, lanes: u8, passed: Int) -> Bool {
  0 <= passed <= lane_count and every lane in 0..64 {
    has_bit(left, lane) == (lane >= passed and has_bit(lanes, lane))
  }
}

spec fn Index.are_sound(self, text: [u8], spans: [Span], last_start: Int) -> Bool {
  (every span in spans {
    rules.is_protected(@terms, text, span) and span.start <= last_start
  })
    and every j in 0..spans.size {
      every i in 0..j { spans[i].start <= spans[j].start }
    }
}

// There's a span for each phrase that stands, in the hit's first `count` lanes.
spec fn Index.has_spans(self, text: [u8], spans: [Span], hit: Hit, count: Int) -> Bool {
  every lane, next in @openings_in(hit.row) {
    if lane < count
        and has_bit(hit.lanes, lane)
        and @end_of(next.phrase, text, hit.start) is some(end) {
      any span in spans { span.start == hit.start and span.end == end }
    }
  }
}

proof fn protected_is_listed(index: Index, text: [u8], hits: Hits, spans: [Span], span: Span) {
  require index.are_hits_of(text, hits), rules.is_protected(index.terms, text, span)
  require every hit in hits.protected { index.has_spans(text, spans, hit, lane_count) }
  claim spans.has(span)

  prove every number in 0..index.phrases.size {
    if index.is_protected(number) and index.end_of(number, text, span.start) == span.end {
      spans.has(span)
    }
  } by {
    prove index.has_hit(hits.terms, hits.protected, span.start, number)
  }
}

// A term's number in the index is its pair's.
proof fn term_is_phrase(index: Index, text: [u8], found: Match) {
  claim rules.is_term(index.terms, text, found)
    == (not index.is_protected(found.pair)
      and index.end_of(found.pair, text, found.span.start) == found.span.end)
}

proof fn larger_ends_later(index: Index, text: [u8], one: Match, other: Match) {
  require rules.is_term(index.terms, text, one),
    rules.is_term(index.terms, text, other),
    one.span.start == other.span.start
  require phrase_size(index.phrases, one.pair) >= phrase_size(index.phrases, other.pair)
  claim one.span.end >= other.span.end

  term_is_phrase(index, text, one)
  rules.longer_ends_later(
    index.phrases[one.pair].pattern(),
    index.phrases[other.pair].pattern(),
    0,
    text,
    one.span.start,
  )
}

proof fn earlier_lane_is_longer(
  index: Index,
  text: [u8],
  hit: Hit,
  lane: Int,
  one: Match,
  other: Match,
) {
  require index.has_match(hit, text, one), index.has_match(hit, text, other)
  require index.openings_in(hit.row).get(lane) is some(first) and first.phrase == one.pair
  require every i, next in index.openings_in(hit.row) {
    if i < lane and has_bit(hit.lanes, i) { next.phrase != other.pair }
  }

  claim one.span.end >= other.span.end

  prove index.table.has_row(hit.row, index.phrases, index.tags)

  larger_ends_later(index, text, one, other)
}

// A hit's tag is that of its longest term.
pub proof fn tag_is_first(index: Index, hit: Hit) {
  require index.is_hit(hit, false)
  claim index.tags.get(index.first_in(hit)) == hit.tag and index.offers(hit, index.first_in(hit))
}

pub proof fn first_is_longest(index: Index, text: [u8], hit: Hit, first: Match) {
  require index.is_hit(hit, false),
    index.has_match(hit, text, first),
    first.pair == index.first_in(hit)
  claim every other: Match {
    if index.has_match(hit, text, other) { first.span.end >= other.span.end }
  } by {
    earlier_lane_is_longer(index, text, hit, hit.lanes.trailing_zeros(), first, other)
  }
}

// No term is missed, and the hits are in the order in which overlaps are settled.
pub proof fn terms_are_hit(index: Index, text: [u8], hits: Hits) {
  require index.are_hits_of(text, hits)
  claim index.are_ranked(hits.terms, text)
  claim every found: Match {
    if rules.is_term(index.terms, text, found) {
      any hit in hits.terms { index.has_match(hit, text, found) }
    }
  }

  prove every j in 0..hits.terms.size {
    every i in 0..j { index.outranks(hits.terms[i], hits.terms[j], text) }
  } by {
    earlier_hit_outranks(index, text, hits.terms[i], hits.terms[j])
  }
}

proof fn earlier_hit_outranks(index: Index, text: [u8], earlier: Hit, later: Hit) {
  require index.comes_before(earlier, later)
  claim index.outranks(earlier, later, text)

  prove every one: Match {
    every other: Match {
      if index.has_match(earlier, text, one) and index.has_match(later, text, other) {
        one.span.ranks_with_or_above(other.span)
      }
    }
  } by {
    if earlier.start == later.start { larger_ends_later(index, text, one, other) }
  }
}
