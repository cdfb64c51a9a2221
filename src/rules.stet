// What it means to apply a glossary. These definitions never run. The claims about the command's
// rewriter, and about the reference, are in their terms.
part proofs/rules

import ./articles
import ./casing
import ./chars { char_in, is_char_at, size_at, skip_spaces_spec }
import ./edges { is_word_edge_spec }
import ./entities
import ./glossary { Glossary, Pair }
import ./markdown { Open }
import ./overlaps { Match, Span }
import ./letters { fold, folded_from }

// A phrase whose letters are folded. In a protected one, each space is a gap, which stands for any
// run of white space, and for what else `Gap.after` takes.
pub spec data Pattern { folded: [u8], is_protected: Bool, is_markdown: Bool = false }

// Whether a gap has had white space so far, and whether that has had a line break.
pub type Gap = empty | spaced | broken

// A gap takes in invisible characters, and after a line break, a quotation's `>` marks. Returns
// none if it can't take this character.
pub spec fn Gap.after(self, c: Char) -> Gap? {
  if letters.is_line_break(c) { return :broken }
  if c.is_space() {
    return if self is :empty { :spaced } else { self }
  }

  if letters.is_invisible(c) or (c == '>' and self is :broken) { self } else { none }
}

pub spec fn Pattern.is_gap_at(self, at: Int) -> Bool {
  @is_protected and char_in(@folded, at) == ' '
}

pub spec fn Pattern.begins_with_char(self) -> Bool { is_char_at(@folded, 0) and not @is_gap_at(0) }

// A letter matches in any case, and in a protected phrase an apostrophe matches either one.
pub spec fn Pattern.accepts(self, wanted: Char, found: Char) -> Bool {
  fold(found) == wanted
    or (@is_protected and letters.is_apostrophe(wanted) and letters.is_apostrophe(found))
}

// In Markdown, a term may be inside emphasis, but not inside an entity.
pub spec fn Pattern.may_start(self, text: [u8], at: Int) -> Bool {
  if @is_protected {
    edges.is_phrase_start_spec(text, at)
  } else if @is_markdown and entities.is_inside_one(text, at) {
    false
  } else {
    edges.is_term_edge_spec(text, at) or (@is_markdown and edges.is_after_emphasis_spec(text, at))
  }
}

pub spec fn Pattern.may_end(self, text: [u8], at: Int) -> Bool {
  if @is_protected {
    edges.is_phrase_end_spec(text, at)
  } else if @is_markdown and entities.is_inside_one(text, at) {
    false
  } else {
    edges.is_term_edge_spec(text, at) or (@is_markdown and edges.is_before_emphasis_spec(text, at))
  }
}

pub spec fn further(one: Int?, other: Int?) -> Int? {
  if one is some(a) and other is some(b) { max(a, b) } else { one else other }
}

// Returns where the pattern's bytes from `done` on end, if they're spelled at `at` and may end so.
pub spec fn Pattern.rest_end(self, done: Int, text: [u8], at: Int) -> Int? {
  @reading_end(done, text, at, :empty)
}

// A `>` may be part of a gap or of the phrase, so this is the furthest end that any reading has.
// If there's a gap at `done`, `gap` is what it has had so far.
pub spec fn Pattern.reading_end(self, done: Int, text: [u8], at: Int, gap: Gap) -> Int? {
  claim if result is some(end) and done < @folded.size { 0 <= at < end <= text.size }
  claim if result is some(end) { at <= end and @may_end(text, end) }
  decreases text.size - at

  if done >= @folded.size {
    return if @may_end(text, at) { at } else { none }
  }

  if not (is_char_at(@folded, done) and is_char_at(text, at)) { return none }
  (found, after) = (char_in(text, at), at + size_at(text, at))
  rest = @reading_end(done + size_at(@folded, done), text, after, :empty)
  if not @is_gap_at(done) {
    return if @accepts(char_in(@folded, done), found) { rest } else { none }
  }

  longer = try gap.after(found)
  further(if longer is :empty { none } else { rest }, @reading_end(done, text, after, longer))
}

// Returns where the pattern ends, if it's spelled at `start`, and may start and end there.
pub spec fn Pattern.end_from(self, text: [u8], start: Int) -> Int? {
  end = try @rest_end(0, text, start)
  if start < end and @may_start(text, start) { end } else { none }
}

pub spec fn term_pattern(pair: Pair, is_markdown: Bool) -> Pattern {
  Pattern { folded: folded_from(pair.old_term, 0), is_protected: false, is_markdown }
}

pub spec fn protected_pattern(phrase: Str) -> Pattern? {
  require phrase.size <= 1 << 48

  Pattern { folded: folded_from(try glossary.single_spaced(phrase), 0), is_protected: true }
}

// The span holds the old term of the match's pair.
pub spec fn is_term(terms: Glossary, text: [u8], found: Match) -> Bool {
  terms.pairs.get(found.pair) is some(pair)
    and term_pattern(pair, terms.is_markdown).end_from(text, found.span.start) == found.span.end
}

// The span holds a protected phrase.
pub spec fn is_protected(terms: Glossary, text: [u8], span: Span) -> Bool {
  any phrase in terms.protected {
    protected_pattern(phrase) is some(pattern) and pattern.end_from(text, span.start) == span.end
  }
}

pub spec fn touches_protected(terms: Glossary, text: [u8], span: Span) -> Bool {
  any other: Span { is_protected(terms, text, other) and other.overlaps(span) }
}

// From here on, `open` is the markup that's open where the text begins. A whole file has none.
pub spec fn is_off_limits(terms: Glossary, text: [u8], open: Open, span: Span) -> Bool {
  touches_protected(terms, text, span)
    or (terms.is_markdown and markdown.has_markup(text, open, span))
}

pub spec fn left_open(terms: Glossary, text: [u8], open: Open) -> Open {
  if terms.is_markdown { markdown.left_open(text, open) } else { open }
}

pub spec fn may_replace(terms: Glossary, text: [u8], open: Open, found: Match) -> Bool {
  is_term(terms, text, found) and not is_off_limits(terms, text, open, found.span)
}

// `chosen` has the matches to replace.
pub spec fn is_choice(terms: Glossary, text: [u8], open: Open, chosen: [Match]) -> Bool {
  // Only terms are replaced, no byte of a protected phrase or of markup is, and none twice.
  (every winner in chosen { may_replace(terms, text, open, winner) })
    and (every i in 1..chosen.size { chosen[i - 1].span.end <= chosen[i].span.start })
    // Any other term is left only for an earlier or a longer one that overlaps it.
    and every other: Match {
      if may_replace(terms, text, open, other) { overlaps.is_decided(other.span, chosen) }
    }
}

// The pair's new term, with the capitals of the text that was found.
pub spec fn wording(pair: Pair, found: [u8]) -> [u8] {
  opaque

  if found.size > 1 << 48 { return [] }
  spelling = found.utf8() else return []
  style = casing.style_of(spelling, pair.old_term)
  if casing.styled_term(style, pair.new_term) is some(term) { term.bytes } else { [] }
}

pub spec fn between(text: [u8], start: Int, end: Int) -> [u8] {
  if 0 <= start <= end <= text.size { text[start..end] } else { [] }
}

pub spec fn replacement(terms: Glossary, text: [u8], found: Match) -> [u8] {
  pair = terms.pairs.get(found.pair) else return []
  wording(pair, between(text, found.span.start, found.span.end))
}

pub spec fn end_of(chosen: [Match]) -> Int {
  if chosen.last() is some(last) { last.span.end } else { 0 }
}

// All capitals are carried over from the text that was found.
pub spec fn is_upper(pair: Pair, found: [u8]) -> Bool {
  opaque

  found.size <= 1 << 48
    and found.utf8() is some(spelling)
    and casing.style_of(spelling, pair.old_term) is :upper
}

// The article before a match, unless it's off limits, or starts before the last match's end,
// `from`.
pub spec fn article_for(terms: Glossary, text: [u8], open: Open, from: Int, found: Match) -> Span? {
  span = try articles.before(text, found.span.start)
  if from <= span.start and not is_off_limits(terms, text, open, span) { span } else { none }
}

// The original from `from` up to a match, but for its article, if the match's pair gives one.
pub spec fn lead_up(terms: Glossary, text: [u8], open: Open, from: Int, found: Match) -> [u8] {
  opaque

  (start, end) = (found.span.start, found.span.end)
  if terms.pairs.get(found.pair) is some(pair)
      and pair.article is some(wanted)
      and article_for(terms, text, open, from, found) is some(span) {
    is_term_upper = is_upper(pair, between(text, start, end))
    return between(text, from, span.start)
      + articles.respelled(between(text, span.start, span.end), wanted, is_term_upper)
      + between(text, span.end, start)
  }

  between(text, from, start)
}

// Each replacement, after the bytes that lead up to it.
pub spec fn through_last(terms: Glossary, text: [u8], open: Open, chosen: [Match]) -> [u8] {
  last = chosen.last() else return []
  earlier = chosen[..chosen.size - 1]
  through_last(terms, text, open, earlier)
    + lead_up(terms, text, open, end_of(earlier), last)
    + replacement(terms, text, last)
}

// The original, byte for byte, but for the replacements and their articles.
pub spec fn replaced(terms: Glossary, text: [u8], open: Open, chosen: [Match]) -> [u8] {
  through_last(terms, text, open, chosen) + between(text, end_of(chosen), text.size)
}

pub spec fn count_of(chosen: [Match], pair: Int) -> Int {
  chosen.count(found => found.pair == pair)
}

// These are all the places where a protected phrase stands, in order of their starts.
pub spec fn are_all_protected(terms: Glossary, text: [u8], spans: [Span]) -> Bool {
  (every span in spans { is_protected(terms, text, span) })
    and (every span: Span {
      if is_protected(terms, text, span) { spans.has(span) }
    })
    and overlaps.are_in_order(spans)
}

// These spans have just the bytes that are off limits, in order of their starts.
pub spec fn are_off_limits(terms: Glossary, text: [u8], open: Open, spans: [Span]) -> Bool {
  overlaps.are_in_order(spans) and every span: Span {
    overlaps.touches(span, spans) == is_off_limits(terms, text, open, span)
  }
}

// These seven say what must never happen to a manual, apart from how the rules above prevent it.
//
// A protected phrase comes through whole, byte for byte.
pub proof fn protected_survives(
  terms: Glossary,
  text: [u8],
  open: Open,
  chosen: [Match],
  span: Span,
) {
  require is_choice(terms, text, open, chosen), is_protected(terms, text, span)
  claim has_part(replaced(terms, text, open, chosen), text[span.start..span.end])

  untouched_survives(terms, text, open, chosen, span, text.size)
}

// So does one that's spelled in the plainest way, even if its own `>` could be a quotation's, and
// whatever invisible characters stand beside its words.
pub proof fn plain_phrase_survives(
  terms: Glossary,
  text: [u8],
  open: Open,
  chosen: [Match],
  span: Span,
) {
  require text.size <= 1 << 48, is_choice(terms, text, open, chosen)
  require has_edges(text, span)
  require any phrase in terms.protected {
    protected_pattern(phrase) is some(pattern)
      and pattern.plain_end(0, text, span.start) == span.end
  }

  claim has_part(replaced(terms, text, open, chosen), text[span.start..span.end])

  plain_phrase_is_untouched(terms, text, open, chosen, span)
  untouched_survives(terms, text, open, chosen, span, text.size)
}

// Each end is at a word's edge, or would be if the invisible characters outside it weren't there.
spec fn has_edges(text: [u8], span: Span) -> Bool {
  (start, end) = (edges.invisibles_start(text, span.start), edges.invisibles_end(text, span.end))
  (is_word_edge_spec(text, span.start) or has_edge_without(text, start, span.start))
    and (is_word_edge_spec(text, span.end) or has_edge_without(text, span.end, end))
}

spec fn has_edge_without(text: [u8], start: Int, end: Int) -> Bool {
  is_utf8(text)
    and is_word_edge_spec(between(text, 0, start) + between(text, end, text.size), start)
}

// Returns where the pattern ends, if it's there with its own punctuation, and only white space and
// invisible characters in its gaps.
spec fn Pattern.plain_end(self, done: Int, text: [u8], at: Int) -> Int? {
  claim if result is some(end) and done < @folded.size { 0 <= at < end <= text.size }
  claim if result is some(end) and is_utf8(text) and not is_continuation_byte(text, at) {
    not is_continuation_byte(text, end)
  }

  decreases @folded.size - done

  if done >= @folded.size { return at }
  if not (is_char_at(@folded, done) and is_char_at(text, at)) { return none }
  (wanted, found, next) = (char_in(@folded, done), char_in(text, at), done + size_at(@folded, done))
  if @is_gap_at(done) {
    has_space = char_in(text, edges.invisibles_end(text, at)).is_space()
    if has_space {
      @plain_end(next, text, after_spaces_and_invisibles(text, at))
    } else {
      none
    }
  } else {
    if fold(found) == wanted { @plain_end(next, text, at + size_at(text, at)) } else { none }
  }
}

spec fn after_spaces_and_invisibles(text: [u8], at: Int) -> Int {
  claim at <= result <= max(at, text.size)
  claim if is_utf8(text) and not is_continuation_byte(text, at) {
    not is_continuation_byte(text, result)
  }

  decreases text.size - at

  if not (is_char_at(text, at) and letters.is_space_or_invisible(char_in(text, at))) { return at }
  after_spaces_and_invisibles(text, at + size_at(text, at))
}

// Any run of markup comes through whole too, however long it is.
pub proof fn markup_survives(terms: Glossary, text: [u8], open: Open, chosen: [Match], span: Span) {
  require terms.is_markdown, is_choice(terms, text, open, chosen), span.end <= text.size
  require every at in span.start..span.end { markdown.is_markup(text, open, at) }
  claim has_part(replaced(terms, text, open, chosen), text[span.start..span.end])

  untouched_survives(terms, text, open, chosen, span, text.size)
}

// In Markdown, a match that has any of an entity has all of it.
pub proof fn no_entity_is_torn(
  terms: Glossary,
  text: [u8],
  open: Open,
  chosen: [Match],
  entity: Span,
) {
  require terms.is_markdown, is_choice(terms, text, open, chosen), entities.is_entity(text, entity)
  claim every winner in chosen {
    if winner.span.overlaps(entity) {
      winner.span.start <= entity.start and entity.end <= winner.span.end
    }
  }
}

// No character is torn.
pub proof fn output_is_utf8(terms: Glossary, text: [u8], open: Open, chosen: [Match]) {
  require is_utf8(text), is_choice(terms, text, open, chosen)
  claim is_utf8(replaced(terms, text, open, chosen))

  prove every winner in chosen { is_whole(text, winner.span) }

  whole_stays_utf8(terms, text, open, chosen, text.size)
}

// A third column changes nothing about which terms are replaced, and so none of their counts.
pub proof fn articles_change_no_choice(
  terms: Glossary,
  other: Glossary,
  text: [u8],
  open: Open,
  chosen: [Match],
) {
  require other.protected == terms.protected, other.is_markdown == terms.is_markdown
  require other.pairs.size == terms.pairs.size
  require every number, pair in terms.pairs { other.pairs[number].old_term == pair.old_term }
  claim is_choice(other, text, open, chosen) == is_choice(terms, text, open, chosen)
}

// The text between two matches can only gain or lose one n, after an a. It stays as it is unless
// the second one's pair has a third column.
pub proof fn only_an_n_changes(terms: Glossary, text: [u8], open: Open, from: Size, found: Match) {
  require found.span.end <= text.size

  spec original = between(text, from, found.span.start)
  spec written = lead_up(terms, text, open, from, found)
  claim written == original or match terms.pairs.get(found.pair)?.article {
    some(:an) => any at in 1..written.size { has_added_n(written, original, at) }
    some(:a) => any at in 1..original.size { has_added_n(original, written, at) }
    none => false
  }
}

spec fn has_added_n(longer: [u8], shorter: [u8], at: Int) -> Bool {
  0 < at < longer.size
    and longer[at - 1] is 'a' | 'A'
    and longer[at] is 'n' | 'N'
    and shorter == longer[..at] + longer[at + 1..]
}

spec fn has_part(bytes: [u8], part: [u8]) -> Bool {
  any at in 0..bytes.size + 1 { appears_at(bytes, part, at) }
}
