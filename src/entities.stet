// Markdown's entities, such as `&copy;` and `&#169;`.
import ./overlaps { Span }

const name_bytes = ascii_set_where(c => c is 'a'..='z' | 'A'..='Z' | '0'..='9' | '#')
const min_name_size = 2
const max_name_size = 31

// The span has `&`, then 2 to 31 ASCII letters, digits or `#`, and then `;`.
pub spec fn is_entity(text: [u8], span: Span) -> Bool {
  (first, last) = (span.start + 1, span.end - 1)
  text.get(span.start) == '&'
    and text.get(last) == ';'
    and 2 <= last - first <= 31
    and every at in first..last {
      text.get(at) is some('a'..='z' | 'A'..='Z' | '0'..='9' | '#')
    }
}

pub spec fn is_inside_one(text: [u8], at: Int) -> Bool {
  opaque

  any span: Span { is_entity(text, span) and span.start < at < span.end }
}

// Returns true if `at` is between two bytes of an entity.
pub inline fn splits_one(text: [u8], at: Size) -> Bool {
  claim result == is_inside_one(text, at)

  // The byte on one side of a term's edge nearly always settles it.
  0 < at < text.size
    and (text[at - 1] == '&' or name_bytes.has(text[at - 1]))
    and (text[at] == ';' or name_bytes.has(text[at]))
    and entity_around(text, at) is not none
}

fn entity_around(text: [u8], at: Size) -> Span? {
  require at < text.size
  claim if result is some(span) { is_entity(text, span) and span.start < at < span.end }
  claim if is_inside_one(text, at) { result is not none }

  var first = at
  while first > max(at - max_name_size, 0) and name_bytes.has(text[first - 1]) { first -= 1 }
  last = text.first_items(first + max_name_size).skip(at, name_bytes)
  if text.get(first - 1) != '&' or text.get(last) != ';' or last - first < min_name_size {
    return none
  }

  Span { start: first - 1, end: last + 1 }
}

// A part of a text has the whole's entities, if it's cut at white space.
pub proof fn same_in_part(text: [u8], from: Int, to: Int, at: Int) {
  require 0 <= from <= at <= to <= text.size <= 1 << 56
  require from == 0 or text.get(from) is none | some(' ' | '\n' | '\r')
  require to == 0 or text.get(to) is none | some(' ' | '\n' | '\r')

  spec part = text[from..to]
  claim is_inside_one(part, at - from) == is_inside_one(text, at)

  prove every span: Span {
    if is_entity(part, span) and span.start < at - from < span.end { is_inside_one(text, at) }
  } by {
    prove is_entity(text, Span { start: from + span.start, end: from + span.end })
  }

  prove every span: Span {
    if is_entity(text, span) and span.start < at < span.end { is_inside_one(part, at - from) }
  } by {
    prove is_entity(part, Span { start: span.start - from, end: span.end - from })
  }
}
