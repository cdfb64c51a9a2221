// Builds the new text from the original and the replacements that were chosen.
import ./glossary { Glossary }
import ./overlaps { Match, Span }
import ./rules { between }

pub data Edit { span: Span, replacement: Text }

spec fn end_of(edits: [Edit]) -> Int {
  if edits.last() is some(last) { last.span.end } else { 0 }
}

// Each replacement, after the original bytes that lead up to it.
spec fn through_last(text: [u8], edits: [Edit]) -> [u8] {
  last = edits.last() else return []
  earlier = edits[..edits.size - 1]
  through_last(text, earlier)
    + between(text, end_of(earlier), last.span.start)
    + last.replacement.bytes
}

pub spec fn edited(text: [u8], edits: [Edit]) -> [u8] {
  through_last(text, edits) + between(text, end_of(edits), text.size)
}

// The edits have to be in order, and apart.
pub fn apply(text: [u8], edits: [Edit]) -> List<u8> {
  claim result == edited(text, edits)

  var bytes = List<u8>(), copied: Size = 0
  bytes.reserve(text.size + text.size / 8)
  for at, next in edits {
    invariant copied == end_of(edits[..at])

    // What's been written is the answer, up to the end of the last edit that's done.
    invariant bytes == through_last(text, edits[..at])

    bytes.extend(text[copied..next.span.start])
    bytes.extend(next.replacement)
    copied = next.span.end
  }

  bytes.extend(text[copied..])
  bytes
}

pub proof fn follows_rules(terms: Glossary, text: [u8], chosen: [Match], edits: [Edit]) {
  require edits.size == chosen.size
  require every i, next in chosen {
    edits[i].span == next.span
      and edits[i].replacement.bytes == rules.replacement(terms, text, next)
  }

  claim through_last(text, edits) == rules.through_last(terms, text, chosen)
  claim edited(text, edits) == rules.replaced(terms, text, chosen)

  if chosen.size > 0 {
    follows_rules(terms, text, chosen[..chosen.size - 1], edits[..edits.size - 1])
  }
}
