// Where a text can be cut, so that its pieces can be rewritten separately with the same result.
//
// A cut is at the start of the white space between two words. No phrase can reach across it, unless
// the phrase has white space between those same two characters, or a quotation's `>` stands for
// one of them. There's none beside an invisible character, which hides the word's own. Only the
// bytes near a position decide, so two cores that read different parts of a file agree on it.
//
// If the glossary has articles, there's no cut after "a" or "an", whose term may be next.
//
// Markdown is only cut before an empty line, where nothing looks ahead for what closes it.
part proofs/cuts

import ./articles
import ./chars { char_in, is_char_at, size_at, skip_spaces_spec }
import ./glossary { Glossary }
import ./letters
import ./markdown
import ./overlaps { Match }
import ./rules { Gap, Pattern }

const max_char_size = 4
const max_gap = 8
const gap_bytes = ascii_set(" \n\r")

// How many bytes decide, before a position and from it on.
pub const reach_back = max_char_size
pub const reach = max_gap + max_char_size

// The characters that can be on the two sides of white space in a phrase, folded.
type Joins = Set<(Char, Char)>

// A protected phrase matches with either apostrophe, so a join doesn't tell them apart.
fn join_of(before: Char, after: Char) -> (Char, Char) {
  (letters.straighten(before), letters.straighten(after))
}

pub type Cuts {
  joins: Joins,
  is_markdown: Bool,
  has_articles: Bool,
  pub readonly terms: ProofOnly<Glossary>,
}
  claim @is_markdown == @terms.is_markdown and @has_articles == @terms.has_articles()
  claim every pair in @terms.pairs { has_joins(@joins, letters.folded_from(pair.old_term, 0)) }
  claim every pair in @terms.pairs { not gap_bytes.has(pair.old_term[0]) }
  claim every phrase in @terms.protected {
    if rules.protected_pattern(phrase) is some(pattern) { has_joins(@joins, pattern.folded) }
  }

pub fn Cuts.new(terms: Glossary) -> Cuts {
  require terms.pairs.all(pair => not gap_bytes.has(pair.old_term[0]))
  claim identical(result.terms, terms)

  var joins: Joins = Set()
  for at, pair in terms.pairs {
    invariant every i in 0..at {
      has_joins(joins, letters.folded_from(terms.pairs[i].old_term, 0))
    }

    add_joins(edit joins, letters.fold_text(pair.old_term))
  }

  for at, phrase in terms.protected {
    invariant every pair in terms.pairs { has_joins(joins, letters.folded_from(pair.old_term, 0)) }
    invariant every i in 0..at {
      if rules.protected_pattern(terms.protected[i]) is some(pattern) {
        has_joins(joins, pattern.folded)
      }
    }

    add_joins(edit joins, letters.fold_text(glossary.single_spaced(phrase) else continue))
  }

  Cuts {
    joins,
    is_markdown: terms.is_markdown,
    has_articles: terms.has_articles(),
    terms: proof_only(terms),
  }
}

// The phrase can't end in white space.
fn add_joins(edit joins: Joins, folded: Str) {
  claim has_joins(joins, folded) and joins.has_all(old joins)

  var at: Size = 0
  while at < folded.size {
    invariant joins.has_all(old joins) and every i in 0..at { has_join_at(joins, folded, i) }

    (c, size) = chars.char_at(folded, at)
    next = chars.skip_spaces(folded, at + size)
    if c.is_space() or next > at + size {
      before = if c.is_space() { '>' } else { c }
      joins.add(join_of(before, chars.char_at(folded, next).0))
      joins.add(join_of(before, '>'))
    }

    at += size
  }
}

// There's a cut at this position. There's none in the last `reach` bytes.
pub spec fn Cuts.is_at(self, bytes: [u8], at: Int) -> Bool {
  opaque

  if not (0 < at < bytes.size - reach and gap_bytes.has(bytes[at])) { return false }
  if @is_markdown and not markdown.is_before_empty_line(bytes, at) { return false }
  if @has_articles and may_end_article(bytes, at) { return false }
  (start, end) =
    (start_of_last(bytes, at, max(at - reach_back, 0)), end_of_gap(bytes, at, at + max_gap))
  (before, after) = (char_in(bytes, start), char_in(bytes, end))
  is_char_at(bytes, start)
    and is_char_at(bytes, end)
    and not (letters.is_space_or_invisible(before)
      or letters.is_space_or_invisible(after)
      or @joins.has(join_of(letters.fold(before), letters.fold(after))))
}

// The first cut that's at or after `from`, or else the end.
pub spec fn Cuts.first_from(self, bytes: [u8], from: Int) -> Int {
  claim min(from, bytes.size) <= result <= bytes.size
    and (result == bytes.size or @is_at(bytes, result))
  claim every at in from..result { not @is_at(bytes, at) }
  decreases bytes.size - from

  if from >= bytes.size {
    bytes.size
  } else if @is_at(bytes, from) {
    from
  } else {
    @first_from(bytes, from + 1)
  }
}

// Returns the first cut that's at or after `from`, and before `to`. The bytes needn't be UTF-8.
pub fn Cuts.find(self, bytes: [u8], from: Size, to: Size) -> Size? {
  claim if result is some(cut) { from <= cut < to and @is_at(bytes, cut) }
  claim every at in from..(result else to) { not @is_at(bytes, at) }

  end = min(to, bytes.size - reach)
  var at = max(from, 1)
  while at < end {
    invariant every i in from..at { not @is_at(bytes, i) }

    at += try bytes[at..end].find_in(gap_bytes)
    if @is_cut(bytes, at) { return at }
    at = bytes[..end].skip(at, gap_bytes)
  }

  none
}

fn Cuts.is_cut(self, bytes: [u8], at: Size) -> Bool {
  proved require 0 < at < bytes.size - reach and gap_bytes.has(bytes[at])
  claim result == @is_at(bytes, at)

  if @is_markdown and not is_before_empty_line(bytes[at..]) { return false }
  if @has_articles and is_after_article(bytes[..at]) { return false }
  var start = at - 1, end = at
  first = max(at - reach_back, 0)
  while start > first and chars.is_continuation_byte(bytes[start]) {
    invariant start_of_last(bytes, start + 1, first) == start_of_last(bytes, at, first)

    start -= 1
  }

  while end < at + max_gap and gap_bytes.has(bytes[end]) {
    invariant end_of_gap(bytes, end, at + max_gap) == end_of_gap(bytes, at, at + max_gap)

    end += 1
  }

  (before, _) = bytes.decode_char(start) else return false
  (after, _) = bytes.decode_char(end) else return false
  prove before == char_in(bytes, start) and after == char_in(bytes, end)
  not (letters.is_space_or_invisible(before)
    or letters.is_space_or_invisible(after)
    or @joins.has(join_of(letters.fold(before), letters.fold(after))))
}

inline fn is_before_empty_line(rest: [u8]) -> Bool {
  match rest {
    ['\n', '\n', ..] | ['\n', '\r', '\n', ..] => true
    ['\r', '\n', '\n', ..] | ['\r', '\n', '\r', '\n', ..] => true
    else => false
  }
}

// Any "a" or "an" counts, unless it ends a longer word.
inline fn is_after_article(before: [u8]) -> Bool {
  match before {
    [.., 'a'..='z' | 'A'..='Z', 'a' | 'A'] | [.., 'a'..='z' | 'A'..='Z', 'a' | 'A', 'n' | 'N'] =>
      false
    [.., 'a' | 'A'] | [.., 'a' | 'A', 'n' | 'N'] => true
    else => false
  }
}

// No term and no protected phrase reaches across a cut.
pub proof fn nothing_spans(cuts: Cuts, text: [u8], cut: Int, found: Match) {
  require is_utf8(text), cuts.is_at(text, cut)
  require rules.is_term(cuts.terms, text, found) or rules.is_protected(cuts.terms, text, found.span)
  claim found.span.end <= cut or cut <= found.span.start

  if found.span.start < cut {
    if rules.is_term(cuts.terms, text, found) {
      stops_at_cut(
        cuts,
        rules.term_pattern(cuts.terms.pairs[found.pair], cuts.terms.is_markdown),
        0,
        text,
        found.span.start,
        :empty,
        cut,
      )
    } else {
      prove every phrase in cuts.terms.protected {
        if rules.protected_pattern(phrase) is some(pattern)
            and pattern.rest_end(0, text, found.span.start) is some(end) {
          end <= cut
        }
      } by {
        if rules.protected_pattern(phrase) is some(pattern) {
          stops_at_cut(cuts, pattern, 0, text, found.span.start, :empty, cut)
        }
      }
    }
  }
}

// No cut parts a term from its article.
pub proof fn keeps_article(cuts: Cuts, text: [u8], cut: Int, found: Match) {
  require is_utf8(text), cuts.is_at(text, cut), cuts.terms.has_articles()
  require rules.is_term(cuts.terms, text, found)
  claim found.span.start != cut and not markdown.has_any_at(text, cut - 1, " \t\r\n")
  claim not articles.is_article(text, cut - 1, cut) and not articles.is_article(text, cut - 2, cut)

  term = cuts.terms.pairs[found.pair].old_term
  letters.folds_well(char_in(term, 0))
  letters.folds_well(char_in(text, cut))
  prove may_end_article(text, cut) == false
}

// A part of a file has the same cuts as the whole, wherever it has the bytes that decide.
pub proof fn part_agrees(cuts: Cuts, whole: [u8], from: Int, to: Int, at: Int) {
  require 0 <= from <= to <= whole.size
  require from == 0 or at >= reach_back, to == whole.size or from + at < to - reach
  claim cuts.is_at(whole[from..to], at) == cuts.is_at(whole, from + at)

  part = whole[from..to]
  if 0 < at < part.size - reach {
    same_start(whole, from, to, at, max(at - reach_back, 0))
    same_gap_end(whole, from, to, at, at + max_gap)
  }
}
