// Builds the new text from the original and the replacements that were chosen.
import ./overlaps { Span }

pub data Edit { span: Span, replacement: Str }

spec fn end_of(edits: [Edit]) -> Int {
  if edits.last() is some(last) { last.span.end } else { 0 }
}

spec fn between(text: [u8], start: Int, end: Int) -> [u8] {
  if 0 <= start <= end <= text.size { text[start..end] } else { [] }
}

// Each replacement, after the original bytes that lead up to it.
spec fn through_last(text: [u8], edits: [Edit]) -> [u8] {
  last = edits.last() else return []
  earlier = edits[..edits.size - 1]
  through_last(text, earlier)
    + between(text, end_of(earlier), last.span.start)
    + last.replacement.bytes
}

pub spec fn edited(text: [u8], edits: [Edit]) -> [u8] {
  through_last(text, edits) + between(text, end_of(edits), text.size)
}

// The edits have to be in order, and apart.
pub fn apply(text: [u8], edits: [Edit]) -> List<u8> {
  claim result == edited(text, edits)

  var bytes = List<u8>(), copied: Size = 0
  bytes.reserve(text.size + text.size / 8)
  for at, next in edits {
    invariant copied == end_of(edits[..at])

    // What's been written is the answer, up to the end of the last edit that's done.
    invariant bytes == through_last(text, edits[..at])

    bytes.extend(text[copied..next.span.start])
    bytes.extend(next.replacement)
    copied = next.span.end
  }

  bytes.extend(text[copied..])
  bytes
}
