part of rules

// The rules leave no freedom: two choices that follow them replace the same spans.
pub proof fn choice_is_unique(
  terms: Glossary,
  text: [u8],
  open: Open,
  one: [Match],
  other: [Match],
) {
  require is_choice(terms, text, open, one), is_choice(terms, text, open, other)
  claim one.size == other.size and every i in 0..one.size { one[i].span == other[i].span }

  prove every i in 0..min(one.size, other.size) + 1 { agree_before(one, other, i) }

  size = min(one.size, other.size)
  if size < one.size { comes_no_later(terms, text, open, one, other, size) }
  if size < other.size { comes_no_later(terms, text, open, other, one, size) }
}

spec fn agree_before(one: [Match], other: [Match], end: Int) -> Bool {
  end <= min(one.size, other.size) and every i in 0..end { one[i].span == other[i].span }
}

proof fn comes_no_later(
  terms: Glossary,
  text: [u8],
  open: Open,
  one: [Match],
  other: [Match],
  at: Int,
) {
  require is_choice(terms, text, open, one), is_choice(terms, text, open, other), 0 <= at < one.size
  require agree_before(one, other, at) or agree_before(other, one, at)
  claim at < other.size and other[at].span.ranks_with_or_above(one[at].span)

  prove every i in 0..at { one[i].span.end <= one[at].span.start }
}

// A term matches any text that folds to the same letters.
pub proof fn folding_alike_matches(
  term: Pattern,
  done: Int,
  found: [u8],
  at: Int,
  text: [u8],
  start: Int,
) {
  require not term.is_protected, is_utf8(found), appears_at(text, found, start)
  require 0 <= at <= found.size, not is_continuation_byte(found, at)
  require 0 <= done <= term.folded.size, term.folded[done..] == folded_from(found, at)
  claim if term.may_end(text, start + found.size) {
    term.rest_end(done, text, start + at) == start + found.size
  }

  decreases found.size - at

  if at < found.size {
    (c, next) = (char_in(found, at), at + size_at(found, at))
    wanted = chars.bytes_of(fold(c))
    folding_alike_matches(term, done + wanted.size, found, next, text, start)
  }
}

// Of two terms that are spelled at one position, the one with more bytes ends no sooner.
pub proof fn longer_ends_later(longer: Pattern, shorter: Pattern, done: Int, text: [u8], at: Int) {
  require not longer.is_protected,
    not shorter.is_protected,
    longer.folded.size >= shorter.folded.size
  claim if longer.rest_end(done, text, at) is some(late)
      and shorter.rest_end(done, text, at) is some(early) {
    late >= early
  }

  decreases shorter.folded.size - done

  if done < shorter.folded.size
      and is_char_at(longer.folded, done)
      and is_char_at(shorter.folded, done) {
    longer_ends_later(
      longer,
      shorter,
      done + size_at(shorter.folded, done),
      text,
      at + size_at(text, at),
    )
  }
}

// A gap can take all the white space that's there, and that's its only reading if nothing that it
// could take follows, and the pattern goes on with a word.
pub proof fn gap_takes_spaces(pattern: Pattern, done: Int, text: [u8], at: Int, gap: Gap) {
  require is_char_at(pattern.folded, done), pattern.is_gap_at(done)
  require is_char_at(text, at), char_in(text, at).is_space()

  spec end = skip_spaces_spec(text, at)
  spec whole = pattern.reading_end(done, text, at, gap)
  claim further(whole, pattern.rest_end(done + 1, text, end)) == whole
  claim if text.get(end) != '>'
      and not edges.has_invisible_spec(text, end)
      and is_char_at(pattern.folded, done + 1)
      and not char_in(pattern.folded, done + 1).is_space() {
    whole == pattern.rest_end(done + 1, text, end)
  }

  decreases text.size - at

  after = at + size_at(text, at)
  if is_char_at(text, after) and char_in(text, after).is_space() {
    gap_takes_spaces(pattern, done, text, after, gap.after(char_in(text, at)) else gap)
  }
}

proof fn gap_takes_spaces_and_invisibles(
  pattern: Pattern,
  done: Int,
  text: [u8],
  at: Int,
  gap: Gap,
) {
  require is_char_at(pattern.folded, done), pattern.is_gap_at(done)
  require is_char_at(text, at), letters.is_space_or_invisible(char_in(text, at))
  require gap is not :empty or char_in(text, edges.invisibles_end(text, at)).is_space()

  spec whole = pattern.reading_end(done, text, at, gap)
  claim further(whole, pattern.rest_end(done + 1, text, after_spaces_and_invisibles(text, at)))
    == whole

  decreases text.size - at

  after = at + size_at(text, at)
  if is_char_at(text, after) and letters.is_space_or_invisible(char_in(text, after)) {
    gap_takes_spaces_and_invisibles(
      pattern,
      done,
      text,
      after,
      gap.after(char_in(text, at)) else gap,
    )
  }
}

proof fn edge_is_across(text: [u8], start: Int, end: Int) {
  require 0 <= start <= end <= text.size, is_utf8(text), not is_continuation_byte(text, start)
  claim if has_edge_without(text, start, end) { edges.is_word_edge_across_spec(text, start, end) }

  joined = text[..start] + text[end..]
  if 0 < start and end < text.size and is_char_at(joined, start) {
    chars.same_step_back(joined, 0, start, start)
  }
}

proof fn plain_is_a_reading(pattern: Pattern, done: Int, text: [u8], at: Int, end: Int) {
  require pattern.is_protected, pattern.plain_end(done, text, at) == end, pattern.may_end(text, end)
  claim pattern.rest_end(done, text, at) is some(furthest) and furthest >= end
  decreases pattern.folded.size - done

  if done < pattern.folded.size {
    next = done + size_at(pattern.folded, done)
    if pattern.is_gap_at(done) {
      gap_takes_spaces_and_invisibles(pattern, done, text, at, :empty)
      plain_is_a_reading(pattern, next, text, after_spaces_and_invisibles(text, at), end)
    } else {
      plain_is_a_reading(pattern, next, text, at + size_at(text, at), end)
    }
  }
}

spec fn is_all_off_limits(terms: Glossary, text: [u8], open: Open, span: Span) -> Bool {
  every other: Span {
    if other.overlaps(span) { is_off_limits(terms, text, open, other) }
  }
}

proof fn plain_phrase_is_untouched(
  terms: Glossary,
  text: [u8],
  open: Open,
  chosen: [Match],
  span: Span,
) {
  require text.size <= 1 << 48, is_choice(terms, text, open, chosen)
  require has_edges(text, span)
  claim every phrase in terms.protected {
    if protected_pattern(phrase) is some(pattern)
        and pattern.plain_end(0, text, span.start) == span.end {
      is_all_off_limits(terms, text, open, span)
    }
  } by {
    if protected_pattern(phrase) is some(pattern)
        and pattern.plain_end(0, text, span.start) == span.end {
      if is_utf8(text) {
        edge_is_across(text, edges.invisibles_start(text, span.start), span.start)
      }

      plain_is_a_reading(pattern, 0, text, span.start, span.end)
      if pattern.rest_end(0, text, span.start) is some(end) {
        prove is_protected(terms, text, Span { start: span.start, end })
      }
    }
  }
}

proof fn untouched_survives(
  terms: Glossary,
  text: [u8],
  open: Open,
  chosen: [Match],
  span: Span,
  end: Int,
) {
  require span.end <= end <= text.size, end_of(chosen) <= end
  require is_all_off_limits(terms, text, open, span)
  require every winner in chosen { not span.overlaps(winner.span) }
  require every i in 1..chosen.size { chosen[i - 1].span.end <= chosen[i].span.start }

  spec done = through_last(terms, text, open, chosen)
  spec part = text[span.start..span.end]
  claim has_part(done + between(text, end_of(chosen), end), part)

  decreases chosen.size

  rest = between(text, end_of(chosen), end)
  if end_of(chosen) <= span.start {
    prove appears_at(done + rest, part, done.size + span.start - end_of(chosen))
  } else {
    (earlier, last) = (chosen[..chosen.size - 1], chosen[chosen.size - 1])
    (first, lead) =
      (through_last(terms, text, open, earlier), lead_up(terms, text, open, end_of(earlier), last))
    after = replacement(terms, text, last) + rest
    if end_of(earlier) <= span.start {
      lead_up_keeps(terms, text, open, end_of(earlier), last, span)
      part_stays(first, lead, after, part)
    } else {
      untouched_survives(terms, text, open, earlier, span, end_of(earlier))
    }
  }
}

proof fn part_stays(before: [u8], bytes: [u8], after: [u8], part: [u8]) {
  require has_part(bytes, part)
  claim has_part(before + bytes + after, part)
}

proof fn lead_up_keeps(
  terms: Glossary,
  text: [u8],
  open: Open,
  from: Int,
  found: Match,
  span: Span,
) {
  require 0 <= from <= span.start, span.end <= found.span.start <= text.size
  require is_all_off_limits(terms, text, open, span)

  spec lead = lead_up(terms, text, open, from, found)
  spec part = text[span.start..span.end]
  claim has_part(lead, part)

  if article_for(terms, text, open, from, found) is some(article) and article.end <= span.start {
    prove appears_at(lead, part, lead.size - (found.span.start - span.start))
  } else {
    prove appears_at(lead, part, span.start - from)
  }
}

spec fn is_whole(text: [u8], span: Span) -> Bool {
  span.end <= text.size
    and not is_continuation_byte(text, span.start)
    and not is_continuation_byte(text, span.end)
}

proof fn whole_stays_utf8(terms: Glossary, text: [u8], open: Open, chosen: [Match], end: Int) {
  require is_utf8(text), end_of(chosen) <= end <= text.size, not is_continuation_byte(text, end)
  require every winner in chosen { is_whole(text, winner.span) }
  require every i in 1..chosen.size { chosen[i - 1].span.end <= chosen[i].span.start }
  claim is_utf8(through_last(terms, text, open, chosen) + between(text, end_of(chosen), end))
  decreases chosen.size

  if chosen.last() is some(last) {
    earlier = chosen[..chosen.size - 1]
    (first, lead) =
      (through_last(terms, text, open, earlier), lead_up(terms, text, open, end_of(earlier), last))
    whole_stays_utf8(terms, text, open, earlier, end_of(earlier))
    lead_up_is_utf8(terms, text, open, end_of(earlier), last)
    utf8_join(first + lead, replacement(terms, text, last))
  } else if text.size > 0 {}
}

proof fn lead_up_is_utf8(terms: Glossary, text: [u8], open: Open, from: Int, found: Match) {
  require is_utf8(text), 0 <= from <= found.span.start, is_whole(text, found.span)
  require not is_continuation_byte(text, from)
  claim is_utf8(lead_up(terms, text, open, from, found))

  if terms.pairs.get(found.pair) is some(pair)
      and pair.article is some(wanted)
      and article_for(terms, text, open, from, found) is some(span) {
    is_term_upper = is_upper(pair, between(text, found.span.start, found.span.end))
    article = articles.respelled(text[span.start..span.end], wanted, is_term_upper)
    utf8_join(text[from..span.start], article)
  }
}
