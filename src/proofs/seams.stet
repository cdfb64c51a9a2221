part of seams

spec fn moved(found: Match, by_size: Int) -> Match {
  if not (0 <= found.span.start + by_size and found.span.end + by_size <= 1 << 56) { return found }
  Match {
    span: Span { start: found.span.start + by_size, end: found.span.end + by_size },
    pair: found.pair,
  }
}

spec fn all_moved(chosen: [Match], by_size: Int) -> [Match] {
  claim result.size == chosen.size
    and every i, found in chosen { result[i] == moved(found, by_size) }

  last = chosen.last() else return []
  all_moved(chosen[..chosen.size - 1], by_size) + [moved(last, by_size)]
}

// A piece runs from `from` up to `to`.
spec fn is_piece(cuts: Cuts, text: [u8], from: Int, to: Int) -> Bool {
  is_utf8(text)
    and 0 <= from <= to <= text.size <= 1 << 56
    and (from == 0 or from == text.size or cuts.is_at(text, from))
    and (to == 0 or to == text.size or cuts.is_at(text, to))
}

proof fn cut_is_edge(cuts: Cuts, text: [u8], at: Int) {
  require is_utf8(text), at == 0 or at == text.size or cuts.is_at(text, at)
  claim is_word_edge_spec(text, at) and not is_continuation_byte(text, at)
  claim at == 0 or at == text.size or text[at] is ' ' | '\n' | '\r'
}

// The markup that's open at this position of the file.
spec fn open_at(cuts: Cuts, text: [u8], at: Int) -> Open {
  if cuts.terms.is_markdown { markdown.open_at(text, at) } else { :nothing }
}

proof fn same_markup(cuts: Cuts, text: [u8], from: Int, to: Int) {
  require is_piece(cuts, text, from, to)

  spec piece = text[from..to]
  spec open = open_at(cuts, text, from)
  claim rules.left_open(cuts.terms, piece, open) == open_at(cuts, text, to)
  claim not cuts.terms.is_markdown or every at in from..to {
    markdown.is_markup(piece, open, at - from) == markdown.is_markup(text, :nothing, at)
  }

  if cuts.terms.is_markdown { markdown.piece_reads_alike(text, from, to) }
}

proof fn same_rest(
  cuts: Cuts,
  text: [u8],
  from: Int,
  to: Int,
  pattern: Pattern,
  done: Int,
  at: Int,
  gap: Gap,
) {
  require is_piece(cuts, text, from, to), from <= at <= to

  spec in_whole = pattern.reading_end(done, text, at, gap)
  spec in_piece = pattern.reading_end(done, text[from..to], at - from, gap)

  require (in_whole else to) <= to

  claim if in_whole is some(end) { in_piece == end - from } else { in_piece is none }

  decreases to - at

  same_edge(cuts, text, from, to, at)
  same_phrase_edges(cuts, text, from, to, at)
  if from < at < to { same_emphasis(cuts, text, from, to, at) }
  if at < to and done < pattern.folded.size {
    (c, next) = (char_in(text, at), at + size_at(text, at))
    if is_char_at(text, at) and is_char_at(pattern.folded, done) {
      later = done + size_at(pattern.folded, done)
      if not pattern.is_gap_at(done) {
        if pattern.accepts(char_in(pattern.folded, done), c) {
          same_rest(cuts, text, from, to, pattern, later, next, :empty)
        }
      } else if gap.after(c) is some(longer) {
        if longer is not :empty {
          same_rest(cuts, text, from, to, pattern, later, next, :empty)
        }

        same_rest(cuts, text, from, to, pattern, done, next, longer)
      }
    }
  }
}

proof fn same_edge(cuts: Cuts, text: [u8], from: Int, to: Int, at: Int) {
  require is_piece(cuts, text, from, to), from <= at <= to
  claim is_word_edge_spec(text[from..to], at - from) == is_word_edge_spec(text, at)
  claim edges.is_term_edge_spec(text[from..to], at - from) == edges.is_term_edge_spec(text, at)
  claim entities.is_inside_one(text[from..to], at - from) == entities.is_inside_one(text, at)

  cut_is_edge(cuts, text, to)
  entities.same_in_part(text, from, to, at)
  if from < at < to { chars.same_step_back(text, from, to, at) }
}

proof fn same_invisibles_start(cuts: Cuts, text: [u8], from: Int, to: Int, at: Int) {
  require is_piece(cuts, text, from, to), from < at <= to

  spec start = edges.invisibles_start(text, at)
  claim from + edges.invisibles_start(text[from..to], at - from) == start
  claim from == 0 or from < start

  decreases at

  before = chars.step_back_spec(text, at)
  chars.same_step_back(text, from, to, at)
  if from < before { same_invisibles_start(cuts, text, from, to, before) }
}

proof fn same_invisibles_end(cuts: Cuts, text: [u8], from: Int, to: Int, at: Int) {
  require is_piece(cuts, text, from, to), from <= at <= to, from < to
  claim from + edges.invisibles_end(text[from..to], at - from)
    == edges.invisibles_end(text, at)
    <= to
  decreases to - at

  if at < to {
    if is_char_at(text, at) {
      same_invisibles_end(cuts, text, from, to, at + size_at(text, at))
    }
  }
}

proof fn same_edge_across(cuts: Cuts, text: [u8], from: Int, to: Int, start: Int, end: Int) {
  require is_piece(cuts, text, from, to), from <= start <= end <= to, from == 0 or from < start
  require from < to
  claim edges.is_word_edge_across_spec(text[from..to], start - from, end - from)
    == edges.is_word_edge_across_spec(text, start, end)

  cut_is_edge(cuts, text, to)
  if from < start {
    chars.same_step_back(text, from, to, start)
    chars.char_in_part(text, from, to, chars.step_back_spec(text, start) - from)
  }
}

proof fn same_phrase_edges(cuts: Cuts, text: [u8], from: Int, to: Int, at: Int) {
  require is_piece(cuts, text, from, to), from <= at <= to
  claim edges.is_phrase_start_spec(text[from..to], at - from)
    == edges.is_phrase_start_spec(text, at)
  claim edges.is_phrase_end_spec(text[from..to], at - from) == edges.is_phrase_end_spec(text, at)

  same_edge(cuts, text, from, to, at)
  if from < at < to {
    same_invisibles_start(cuts, text, from, to, at)
    same_invisibles_end(cuts, text, from, to, at)
    same_edge_across(cuts, text, from, to, edges.invisibles_start(text, at), at)
    same_edge_across(cuts, text, from, to, at, edges.invisibles_end(text, at))
  }
}

proof fn same_underscores_end(text: [u8], from: Int, to: Int, at: Int) {
  require 0 <= from <= at <= to <= text.size, text.get(to) != '_'
  claim from + edges.underscores_end(text[from..to], at - from) == edges.underscores_end(text, at)
  decreases to - at

  if at < to { same_underscores_end(text, from, to, at + 1) }
}

// At a piece's ends there's a term's edge anyway.
proof fn same_emphasis(cuts: Cuts, text: [u8], from: Int, to: Int, at: Int) {
  require is_piece(cuts, text, from, to), from < at < to

  spec piece = text[from..to]
  claim edges.is_after_emphasis_spec(piece, at - from) == edges.is_after_emphasis_spec(text, at)
  claim edges.is_before_emphasis_spec(piece, at - from) == edges.is_before_emphasis_spec(text, at)

  cut_is_edge(cuts, text, to)
  same_underscores_end(text, from, to, at)
  (start, end) = (edges.underscores_start(text, at), edges.underscores_end(text, at))
  if from < start {
    chars.same_step_back(text, from, to, start)
    chars.char_in_part(text, from, to, chars.step_back_spec(text, start) - from)
  }

  if end < to { chars.char_in_part(text, from, to, end - from) }
}

proof fn same_end(
  cuts: Cuts,
  text: [u8],
  from: Int,
  to: Int,
  pattern: Pattern,
  start: Int,
  end: Int,
) {
  require is_piece(cuts, text, from, to), from <= start < end <= to, cuts.knows(pattern)
  claim (pattern.end_from(text[from..to], start - from) == end - from)
    == (pattern.end_from(text, start) == end)

  if to < text.size { stops_at_cut(cuts, pattern, 0, text, start, :empty, to) }
  same_rest(cuts, text, from, to, pattern, 0, start, :empty)
  same_edge(cuts, text, from, to, start)
  same_phrase_edges(cuts, text, from, to, start)
  if from < start { same_emphasis(cuts, text, from, to, start) }
}

// Inside a piece, the same terms and protected phrases stand as in the whole.
proof fn same_phrases(cuts: Cuts, text: [u8], from: Int, to: Int, found: Match) {
  require is_piece(cuts, text, from, to), found.span.end <= to - from

  spec outer = moved(found, from)
  claim rules.is_term(cuts.terms, text[from..to], found) == rules.is_term(cuts.terms, text, outer)
  claim rules.is_protected(cuts.terms, text[from..to], found.span)
    == rules.is_protected(cuts.terms, text, outer.span)

  (start, end) = (from + found.span.start, from + found.span.end)
  if cuts.terms.pairs.get(found.pair) is some(pair) {
    same_end(cuts, text, from, to, rules.term_pattern(pair, cuts.terms.is_markdown), start, end)
  }

  prove every phrase in cuts.terms.protected {
    if rules.protected_pattern(phrase) is some(pattern) {
      (pattern.end_from(text[from..to], found.span.start) == found.span.end)
        == (pattern.end_from(text, start) == end)
    }
  } by {
    if rules.protected_pattern(phrase) is some(pattern) {
      same_end(cuts, text, from, to, pattern, start, end)
    }
  }
}

// A phrase that has a byte in a piece is all inside it.
proof fn stays_inside(cuts: Cuts, text: [u8], from: Int, to: Int, found: Match) {
  require is_piece(cuts, text, from, to), found.span.start < to, from < found.span.end
  require rules.is_term(cuts.terms, text, found) or rules.is_protected(cuts.terms, text, found.span)
  claim from <= found.span.start and found.span.end <= to

  if cuts.is_at(text, from) { nothing_spans(cuts, text, from, found) }
  if cuts.is_at(text, to) { nothing_spans(cuts, text, to, found) }
}

proof fn same_limits(cuts: Cuts, text: [u8], from: Int, to: Int, found: Match) {
  require is_piece(cuts, text, from, to), found.span.end <= to - from
  claim rules.is_off_limits(cuts.terms, text[from..to], open_at(cuts, text, from), found.span)
    == rules.is_off_limits(cuts.terms, text, :nothing, moved(found, from).span)

  (piece, outer) = (text[from..to], moved(found, from))
  same_markup(cuts, text, from, to)

  prove every span: Span {
    if rules.is_protected(cuts.terms, piece, span) and span.overlaps(found.span) {
      rules.touches_protected(cuts.terms, text, outer.span)
    }
  } by {
    inner = Match { span, pair: 0 }
    same_phrases(cuts, text, from, to, inner)
  }

  prove every span: Span {
    if rules.is_protected(cuts.terms, text, span) and span.overlaps(outer.span) {
      rules.touches_protected(cuts.terms, piece, found.span)
    }
  } by {
    stays_inside(cuts, text, from, to, Match { span, pair: 0 })
    inner = moved(Match { span, pair: 0 }, -from)
    same_phrases(cuts, text, from, to, inner)
  }
}

proof fn same_permission(cuts: Cuts, text: [u8], from: Int, to: Int, found: Match) {
  require is_piece(cuts, text, from, to), found.span.end <= to - from
  claim rules.may_replace(cuts.terms, text[from..to], open_at(cuts, text, from), found)
    == rules.may_replace(cuts.terms, text, :nothing, moved(found, from))

  same_phrases(cuts, text, from, to, found)
  same_limits(cuts, text, from, to, found)
}

// Like `rules.is_choice`, for the text up to `end`.
spec fn is_choice_before(terms: Glossary, text: [u8], chosen: [Match], end: Int) -> Bool {
  rules.end_of(chosen) <= end
    and (every winner in chosen { rules.may_replace(terms, text, :nothing, winner) })
    and (every i in 1..chosen.size { chosen[i - 1].span.end <= chosen[i].span.start })
    and every other: Match {
      if rules.may_replace(terms, text, :nothing, other) and other.span.start < end {
        overlaps.is_decided(other.span, chosen)
      }
    }
}

proof fn choice_grows(
  cuts: Cuts,
  text: [u8],
  from: Int,
  to: Int,
  earlier: [Match],
  chosen: [Match],
) {
  require is_piece(cuts, text, from, to), is_choice_before(cuts.terms, text, earlier, from)
  require rules.is_choice(cuts.terms, text[from..to], open_at(cuts, text, from), chosen)
  claim every found in chosen { found.span.end <= to - from }
  claim is_choice_before(cuts.terms, text, earlier + all_moved(chosen, from), to)

  later = all_moved(chosen, from)
  prove every found in chosen { found.span.end <= to - from }
  prove every i, found in chosen { rules.may_replace(cuts.terms, text, :nothing, later[i]) } by {
    same_permission(cuts, text, from, to, found)
  }

  prove every other: Match {
    if rules.may_replace(cuts.terms, text, :nothing, other) and other.span.start < to {
      overlaps.is_decided(other.span, earlier + later)
    }
  } by {
    if other.span.start < from {} else {
      stays_inside(cuts, text, from, to, other)
      inner = moved(other, -from)
      same_permission(cuts, text, from, to, inner)
    }
  }
}

// The new text, as far as `end` of the old one.
spec fn replaced_before(
  terms: Glossary,
  text: [u8],
  open: Open,
  chosen: [Match],
  end: Int,
) -> [u8] {
  rules.through_last(terms, text, open, chosen) + between(text, rules.end_of(chosen), end)
}

// In the whole, the last match ended at `copied`. That's before the piece, if this is its first.
proof fn same_lead_up(cuts: Cuts, text: [u8], from: Int, to: Int, copied: Int, found: Match) {
  require is_piece(cuts, text, from, to), found.span.end <= to - from
  require rules.is_term(cuts.terms, text[from..to], found), 0 <= copied <= from + found.span.start

  spec start = max(copied, from)
  claim rules.lead_up(cuts.terms, text, :nothing, copied, moved(found, from))
    == between(text, copied, start)
      + rules.lead_up(cuts.terms, text[from..to], open_at(cuts, text, from), start - from, found)

  (piece, outer) = (text[from..to], moved(found, from))
  if cuts.terms.pairs[found.pair].article is not none {
    same_phrases(cuts, text, from, to, found)
    cut_is_edge(cuts, text, from)
    cut_is_edge(cuts, text, to)
    if from > 0 { keeps_article(cuts, text, from, outer) }
    articles.same_in_part(text, from, to, found.span.start)
    if articles.before(piece, found.span.start) is some(span) {
      same_limits(cuts, text, from, to, Match { span, pair: 0 })
      prove between(piece, found.span.start, found.span.end)
        == between(text, outer.span.start, outer.span.end)
      prove between(piece, span.start, span.end)
        == between(text, from + span.start, from + span.end)
    }
  }
}

proof fn output_grows(
  cuts: Cuts,
  text: [u8],
  from: Int,
  to: Int,
  earlier: [Match],
  chosen: [Match],
  end: Int,
) {
  require is_piece(cuts, text, from, to), rules.end_of(earlier) <= from
  require rules.end_of(chosen) <= end <= to - from
  require every found in chosen { rules.is_term(cuts.terms, text[from..to], found) }
  require every i in 1..chosen.size { chosen[i - 1].span.end <= chosen[i].span.start }
  claim replaced_before(cuts.terms, text, :nothing, earlier + all_moved(chosen, from), from + end)
    == replaced_before(cuts.terms, text, :nothing, earlier, from)
      + replaced_before(cuts.terms, text[from..to], open_at(cuts, text, from), chosen, end)
  decreases chosen.size

  if chosen.last() is some(last) {
    (rest, outer) = (chosen[..chosen.size - 1], moved(last, from))
    output_grows(cuts, text, from, to, earlier, rest, rules.end_of(rest))
    same_lead_up(cuts, text, from, to, rules.end_of(earlier + all_moved(rest, from)), last)
  }
}

proof fn first_pieces_join(source: Source, cuts: Cuts, text: [u8], choices: [List<Match>]) {
  require is_utf8(text), text.size == source.size
  require every number, chosen in choices {
    open = open_before(source, cuts, text, number)
    rules.is_choice(cuts.terms, source.piece(cuts, text, number), open, chosen)
  }

  spec whole = joined_choice(source, cuts, text, choices)
  spec to = source.piece_start(cuts, text, choices.size)
  claim is_choice_before(cuts.terms, text, whole, to)
  claim open_before(source, cuts, text, choices.size) == open_at(cuts, text, to)
  claim joined_output(source, cuts, text, choices)
    == replaced_before(cuts.terms, text, :nothing, whole, to)
  claim every pair: Size {
    rules.count_of(whole, pair) == choices.sum(chosen => rules.count_of(chosen, pair))
  }

  decreases choices.size

  if choices.last() is some(last) {
    rest = choices[..choices.size - 1]
    (from, earlier) =
      (source.piece_start(cuts, text, rest.size), joined_choice(source, cuts, text, rest))
    first_pieces_join(source, cuts, text, rest)
    same_markup(cuts, text, from, to)
    choice_grows(cuts, text, from, to, earlier, last)
    output_grows(cuts, text, from, to, earlier, last, to - from)
    prove every pair: Size {
      rules.count_of(whole, pair) == rules.count_of(earlier, pair) + rules.count_of(last, pair)
    }
  }
}
