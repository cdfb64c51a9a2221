// The plain way to apply a glossary: try every phrase at every position, settle the overlaps, and
// splice the replacements in. The command runs nothing in this folder. Tests compare the rewriter
// with it.
import ../articles
import ../casing
import ../chars
import ../glossary { Glossary }
import ../markdown
import ../markup
import ../overlaps { Match, Span }
import ../phrase { Phrase }
import ../rules
import ./splice { Edit }
import ./settling

// `counts` has the number of replacements for each pair, in the glossary's order.
pub data Rewritten { bytes: List<u8>, counts: List<Int> }

// Both lists are in the order that `settling.settle` needs, and their spans may overlap.
data Found { matches: List<Match> = [], protected: List<Span> = [] }

type Reference { terms: read Glossary, phrases: List<Phrase> }
  claim phrase.are_phrases_of(@terms, @phrases)

pub fn rewrite(glossary: Glossary, text: Str) -> Rewritten { Reference(glossary).rewrite(text) }

fn Reference.new(terms: Glossary) -> Reference {
  claim identical(result.terms, terms)

  // Of two terms that match at one position, the shorter is a prefix of the longer.
  var phrases = phrase.list_all(terms)
  phrases.sort_by(next => -next.folded.size)
  Reference { terms, phrases }
}

// The phrase is in `found`, if it stands at `start`.
spec fn Found.has(self, next: Phrase, text: [u8], start: Int) -> Bool {
  end = next.pattern().end_from(text, start) else return true
  match next.role {
    :term(pair) => any other in @matches {
      other.pair == pair and other.span.start == start and other.span.end == end
    }
    :protected => any span in @protected { span.start == start and span.end == end }
  }
}

spec fn Found.is_sound(self, terms: Glossary, text: [u8]) -> Bool {
  (every other in @matches { rules.is_term(terms, text, other) })
    and every span in @protected { rules.is_protected(terms, text, span) }
}

fn Reference.find_all(self, text: Str) -> Found {
  // Nothing is made up, and nothing is missed.
  claim result.is_sound(@terms, text)
  claim every other: Match {
    if rules.is_term(@terms, text, other) { result.matches.has(other) }
  }

  claim every span: Span {
    if rules.is_protected(@terms, text, span) { result.protected.has(span) }
  }

  var found = Found {}
  for start in 0..text.size {
    // All that's been found is there.
    invariant found.is_sound(@terms, text)
    invariant every earlier in 0..start {
      every next in @phrases { found.has(next, text, earlier) }
    }

    if chars.is_continuation_byte(text[start]) { continue }
    for at, next in @phrases {
      invariant every i in 0..at { found.has(@phrases[i], text, start) }

      found.add(@terms, next, text, start)
    }
  }

  found
}

fn Found.add(edit self, terms: Glossary, next: Phrase, text: Str, start: Size) {
  require start < text.size
  proved require next.is_from(terms) and @is_sound(terms, text)
  claim @is_sound(terms, text) and @has(next, text, start)
  claim every other: Phrase {
    every at in 0..text.size {
      if (old self).has(other, text, at) { @has(other, text, at) }
    }
  }

  end = next.end_from(text, start) else return
  match next.role {
    :term(pair) => @matches.push(Match { span: Span { start, end }, pair })
    :protected => @protected.push(Span { start, end })
  }
}

// Every match is chosen in the original text, so no replacement is ever searched.
fn Reference.rewrite(self, text: Str) -> Rewritten {
  claim result.bytes == splice.edited(text, @edits_for(text, @choose(text)))
  claim result.bytes == rules.replaced(@terms, text, :nothing, @choose(text))
  claim result.counts.size == @terms.pairs.size
  claim every pair, count in result.counts { count == rules.count_of(@choose(text), pair) }

  chosen = @choose(text)
  edits = @edits_for(text, chosen)
  proof splice.follows_rules(@terms, text, chosen, edits)
  Rewritten { bytes: splice.apply(text, edits), counts: count_by_pair(chosen, @terms.pairs.size) }
}

fn Reference.choose(self, text: Str) -> List<Match> {
  // Everything that was found is settled, against every protected phrase that was found, and any
  // markup.
  claim result
    == settling.settle(@find_all(text).matches, @with_markup(text, @find_all(text).protected))
  claim rules.is_choice(@terms, text, :nothing, result)

  found = @find_all(text)
  settling.settle(found.matches, @with_markup(text, found.protected))
}

fn Reference.with_markup(self, text: Str, protected: [Span]) -> List<Span> {
  claim @terms.is_markdown or result == protected
  claim every span: Span {
    overlaps.touches(span, result)
      == (overlaps.touches(span, protected)
        or (@terms.is_markdown and markdown.has_markup(text, :nothing, span)))
  }

  var spans = copy protected
  if @terms.is_markdown { _ = markup.find(text, :nothing, edit spans) }
  spans
}

fn Reference.edits_for(self, text: Str, chosen: [Match]) -> List<Edit> {
  claim result.size == chosen.size
  claim every i, next in chosen {
    splice.is_edit_for(@terms, text, rules.end_of(chosen[..i]), next, result[i])
  }

  off_limits = @with_markup(text, @find_all(text).protected)
  var edits = List<Edit>(), from: Size = 0
  for next in chosen {
    edits.push(@edit_for(text, off_limits, from, next))
    from = next.span.end
  }

  edits
}

// The edit begins at the match's article, if that's put right. The last match ended at `from`.
fn Reference.edit_for(self, text: Str, off_limits: [Span], from: Size, chosen: Match) -> Edit {
  proved require every span: Span {
    overlaps.touches(span, off_limits) == rules.is_off_limits(@terms, text, :nothing, span)
  }

  claim splice.is_edit_for(@terms, text, from, chosen, result)

  (pair, span) = (@terms.pairs[chosen.pair], chosen.span)
  new_term = @replacement_for(text, chosen)
  if pair.article is some(wanted)
      and articles.find(text, from, span.start) is some(article)
      and not off_limits.any(other => other.overlaps(article)) {
    is_upper = casing.style_of(text[span.start..span.end], pair.old_term) is :upper
    new_article = articles.respell(text[article.start..article.end], wanted, is_upper)
    return Edit {
      span: Span { start: article.start, end: span.end },
      replacement: concat([new_article, text[article.end..span.start], new_term]),
    }
  }

  Edit { span, replacement: new_term.into_bytes() }
}

fn Reference.replacement_for(self, text: Str, chosen: Match) -> Text {
  claim result.bytes == rules.replacement(@terms, text, chosen)

  pair = @terms.pairs[chosen.pair]
  style = casing.style_of(text[chosen.span.start..chosen.span.end], pair.old_term)
  casing.styled_term(style, pair.new_term) else panic("a term keeps its letters")
}

fn count_by_pair(chosen: [Match], pair_count: Size) -> List<Int> {
  claim result.size == pair_count
  claim every pair, count in result { count == chosen.count(next => next.pair == pair) }

  var counts = List.filled(pair_count, 0)
  for next in chosen { counts[next.pair] += 1 }

  counts
}
