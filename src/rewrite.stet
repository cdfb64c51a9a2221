// Applies a whole glossary to one text.
import ./casing { Style }
import ./glossary { Glossary }
import ./overlaps { Match }
import ./search { Index }
import ./splice { Edit }

// A pair's old term, and its new term in each of `Style.all`.
type Replacement { old_term: Text, styled: List<Text> }

pub type Rewriter { index: Index, replacements: List<Replacement> }

// `counts` has the number of replacements for each pair, in the glossary's order.
pub data Rewritten { bytes: List<u8>, counts: List<Int> }

pub fn Rewriter.new(glossary: Glossary) -> Rewriter {
  replacements = glossary.pairs.map(pair => Replacement {
    old_term: pair.old_term,
    styled: Style.all.map(style => casing.apply(style, pair.new_term)),
  })

  Rewriter { index: Index(glossary), replacements }
}

// Every match is chosen in the original text, so no replacement is ever searched.
pub fn Rewriter.rewrite(self, text: Str) -> Rewritten {
  claim result.bytes == splice.edited(text, @edits_for(text, @choose(text)))
  claim result.counts.size == @replacements.size
  claim every pair, count in result.counts {
    count == @choose(text).count(next => next.pair == pair)
  }

  chosen = @choose(text)
  bytes = splice.apply(text, @edits_for(text, chosen))
  Rewritten { bytes, counts: count_by_pair(chosen, @replacements.size) }
}

fn Rewriter.choose(self, text: Str) -> List<Match> {
  // Everything that was found is settled, against every protected phrase that was found.
  claim result == overlaps.settle(@index.find_all(text).matches, @index.find_all(text).protected)

  found = @index.find_all(text)
  overlaps.settle(found.matches, found.protected)
}

fn Rewriter.edits_for(self, text: Str, chosen: [Match]) -> List<Edit> {
  claim result.size == chosen.size
  claim every i, next in chosen { result[i].span == next.span }

  chosen.map(next => Edit { span: next.span, replacement: @replacement_for(text, next) })
}

fn Rewriter.replacement_for(self, text: Str, chosen: Match) -> Str {
  replacement = @replacements[chosen.pair]
  style = casing.style_of(text[chosen.span.start..chosen.span.end], replacement.old_term)
  replacement.styled[Int(style)]
}

fn count_by_pair(chosen: [Match], pair_count: Size) -> List<Int> {
  claim result.size == pair_count
  claim every pair, count in result { count == chosen.count(next => next.pair == pair) }

  var counts = List.filled(pair_count, 0)
  for next in chosen { counts[next.pair] += 1 }

  counts
}
