// The reference's way to build the new text from the original and the replacements that were
// chosen. The command doesn't run this.
import ../glossary { Glossary }
import ../overlaps { Match, Span }
import ../rules { between }

pub data Edit { span: Span, replacement: List<u8> }

spec fn end_of(edits: [Edit]) -> Int {
  if edits.last() is some(last) { last.span.end } else { 0 }
}

// Each replacement, after the original bytes that lead up to it.
spec fn through_last(text: [u8], edits: [Edit]) -> [u8] {
  last = edits.last() else return []
  earlier = edits[..edits.size - 1]
  through_last(text, earlier) + between(text, end_of(earlier), last.span.start) + last.replacement
}

pub spec fn edited(text: [u8], edits: [Edit]) -> [u8] {
  through_last(text, edits) + between(text, end_of(edits), text.size)
}

// The edits have to be in order, and apart.
pub fn apply(text: [u8], edits: [Edit]) -> List<u8> {
  claim result == edited(text, edits)

  var bytes = List<u8>(), copied: Size = 0
  bytes.reserve(text.size + text.size / 8)
  for at, next in edits {
    invariant copied == end_of(edits[..at])

    // What's been written is the answer, up to the end of the last edit that's done.
    invariant bytes == through_last(text, edits[..at])

    bytes.extend(text[copied..next.span.start])
    bytes.extend(next.replacement)
    copied = next.span.end
  }

  bytes.extend(text[copied..])
  bytes
}

// The edit makes the match's replacement, and puts right any article since `from`.
pub spec fn is_edit_for(terms: Glossary, text: [u8], from: Int, found: Match, made: Edit) -> Bool {
  made.span.end == found.span.end
    and between(text, from, made.span.start) + made.replacement
      == rules.lead_up(terms, text, :nothing, from, found) + rules.replacement(terms, text, found)
}

pub proof fn follows_rules(terms: Glossary, text: [u8], chosen: [Match], edits: [Edit]) {
  require edits.size == chosen.size
  require every i, next in chosen {
    is_edit_for(terms, text, rules.end_of(chosen[..i]), next, edits[i])
  }

  claim through_last(text, edits) == rules.through_last(terms, text, :nothing, chosen)
  claim edited(text, edits) == rules.replaced(terms, text, :nothing, chosen)

  if chosen.size > 0 {
    follows_rules(terms, text, chosen[..chosen.size - 1], edits[..edits.size - 1])
  }
}
