// Applies a whole glossary to one text.
import ./casing { Style }
import ./glossary { Glossary }
import ./overlaps { Match }
import ./search { Index }

// A pair's old term, and its new term in each of `Style.all`.
type Replacement { old_term: Text, styled: List<Text> }

pub type Rewriter { index: Index, replacements: List<Replacement> }

// `counts` has the number of replacements for each pair, in the glossary's order.
pub data Rewritten { bytes: List<u8>, counts: List<Int> }

pub fn Rewriter.new(glossary: Glossary) -> Rewriter {
  replacements = glossary.pairs.map(pair => Replacement {
    old_term: pair.old_term,
    styled: Style.all.map(style => casing.apply(style, pair.new_term)),
  })

  Rewriter { index: Index(glossary), replacements }
}

// Every match is chosen in the original text, so no replacement is ever searched.
pub fn Rewriter.rewrite(self, text: Str) -> Rewritten {
  found = @index.find_all(text)
  chosen = overlaps.settle(found.matches, found.protected)
  Rewritten { bytes: @splice(text, chosen), counts: count_by_pair(chosen, @replacements.size) }
}

fn Rewriter.replacement_for(self, text: Str, chosen: Match) -> Str {
  replacement = @replacements[chosen.pair]
  style = casing.style_of(text[chosen.span.start..chosen.span.end], replacement.old_term)
  replacement.styled[Int(style)]
}

fn Rewriter.splice(self, text: Str, chosen: [Match]) -> List<u8> {
  var bytes = List<u8>(), copied: Size = 0
  bytes.reserve(text.size + text.size / 8)
  for next in chosen {
    bytes.extend(text.bytes[copied..next.span.start])
    bytes.extend(@replacement_for(text, next))
    copied = next.span.end
  }

  bytes.extend(text.bytes[copied..])
  bytes
}

fn count_by_pair(chosen: [Match], pair_count: Size) -> List<Int> {
  var counts = List.filled(pair_count, 0)
  for next in chosen { counts[next.pair] += 1 }
  counts
}
