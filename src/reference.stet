// The plain way to apply a glossary: try every phrase at every position, settle the overlaps, and
// splice the replacements in. The command doesn't run this. It's what the rewriter has to equal.
import unicode
import ./casing
import ./glossary { Glossary, Pair }
import ./overlaps { Match, Span }
import ./phrase { Phrase }
import ./splice { Edit }

// `counts` has the number of replacements for each pair, in the glossary's order.
pub data Rewritten { bytes: List<u8>, counts: List<Int> }

// Both lists are in the order that `overlaps.settle` needs, and their spans may overlap.
data Found { matches: List<Match> = [], protected: List<Span> = [] }

// A pair's old term, and its new term in each of `Style.all`.
type Replacement { old_term: Text, styled: List<Text> }

type Reference { phrases: List<Phrase>, replacements: List<Replacement> }

pub fn rewrite(glossary: Glossary, text: Str) -> Rewritten { Reference(glossary).rewrite(text) }

fn Reference.new(glossary: Glossary) -> Reference {
  var phrases = glossary.protected.filter_map(text => Phrase.of_protected(text))
  for number, pair in glossary.pairs { phrases.push(Phrase.of_term(pair.old_term, number)) }

  // Of two terms that match at one position, the shorter is a prefix of the longer.
  phrases.sort_by(phrase => -phrase.folded.size)
  replacements = glossary.pairs.map(pair => Replacement {
    old_term: pair.old_term,
    styled: casing.Style.all.map(style => casing.apply(style, pair.new_term)),
  })

  Reference { phrases, replacements }
}

fn Reference.find_all(self, text: Str) -> Found {
  var found = Found {}
  for (start, _) in unicode.char_indices(text) {
    for phrase in @phrases {
      end = phrase.end_from(text, start) else continue
      match phrase.role {
        :term(pair) => found.matches.push(Match { span: Span { start, end }, pair })
        :protected => found.protected.push(Span { start, end })
      }
    }
  }

  found
}

// Every match is chosen in the original text, so no replacement is ever searched.
fn Reference.rewrite(self, text: Str) -> Rewritten {
  claim result.bytes == splice.edited(text, @edits_for(text, @choose(text)))
  claim result.counts.size == @replacements.size
  claim every pair, count in result.counts {
    count == @choose(text).count(next => next.pair == pair)
  }

  chosen = @choose(text)
  bytes = splice.apply(text, @edits_for(text, chosen))
  Rewritten { bytes, counts: count_by_pair(chosen, @replacements.size) }
}

fn Reference.choose(self, text: Str) -> List<Match> {
  // Everything that was found is settled, against every protected phrase that was found.
  claim result == overlaps.settle(@find_all(text).matches, @find_all(text).protected)

  found = @find_all(text)
  overlaps.settle(found.matches, found.protected)
}

fn Reference.edits_for(self, text: Str, chosen: [Match]) -> List<Edit> {
  claim result.size == chosen.size
  claim every i, next in chosen { result[i].span == next.span }

  chosen.map(next => Edit { span: next.span, replacement: @replacement_for(text, next) })
}

fn Reference.replacement_for(self, text: Str, chosen: Match) -> Str {
  replacement = @replacements[chosen.pair]
  style = casing.style_of(text[chosen.span.start..chosen.span.end], replacement.old_term)
  replacement.styled[Int(style)]
}

fn count_by_pair(chosen: [Match], pair_count: Size) -> List<Int> {
  claim result.size == pair_count
  claim every pair, count in result { count == chosen.count(next => next.pair == pair) }

  var counts = List.filled(pair_count, 0)
  for next in chosen { counts[next.pair] += 1 }

  counts
}
