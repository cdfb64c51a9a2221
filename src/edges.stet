// Where a word, a term, a protected phrase and emphasis may begin and end.
//
// A name that ends in `_spec` defines, for claims, what the function after it has to work out. It
// never runs, and takes any bytes, but the function's `text` has to be UTF-8.
import ./chars { char_at, char_before, char_in, is_char_at, size_at, step_back, step_back_spec }
import ./letters { is_invisible, is_word_char, traits_of }

// No word goes on across this position, and no accent follows it.
pub spec fn is_word_edge_spec(text: [u8], at: Int) -> Bool {
  opaque

  is_word_edge_across_spec(text, at, at)
}

// Returns true unless `at`, which is between two characters, splits a word or takes a character
// away from its accent.
pub fn is_word_edge(text: [u8], at: Size) -> Bool {
  require at <= text.size
  claim result == is_word_edge_spec(text, at)

  is_word_edge_across(text, at, at)
}

// There would be an edge here, if the bytes from `start` up to `end` weren't there.
pub spec fn is_word_edge_across_spec(text: [u8], start: Int, end: Int) -> Bool {
  (before, after) = (char_in(text, step_back_spec(text, start)), char_in(text, end))
  start == 0
    or end == text.size
    or (is_char_at(text, end)
      and not (traits_of(after).is_mark or (is_word_char(before) and is_word_char(after))))
}

inline fn is_word_edge_across(text: [u8], start: Size, end: Size) -> Bool {
  require start <= end <= text.size
  claim result == is_word_edge_across_spec(text, start, end)

  if start == 0 or end == text.size { return true }
  after = traits_of(char_at(text, end).0)
  not (after.is_mark or (after.is_in_word and is_word_char(char_before(text, start))))
}

// A link is the apostrophe between n and t, or a dot between two digits.
pub spec fn is_link(text: [u8], start: Int, end: Int) -> Bool {
  if not (0 < start < end < text.size) { return false }
  (before, link, after) = (text[start - 1], text[start..end], text[end])
  if link == "." { return before.is_digit() and after.is_digit() }
  (link == "'" or link == "’") and before is 'n' | 'N' and after is 't' | 'T'
}

// A word's edge that's on neither side of a link, which has one byte or three.
pub spec fn is_term_edge_spec(text: [u8], at: Int) -> Bool {
  opaque

  claim if result { is_word_edge_spec(text, at) }

  is_word_edge_spec(text, at)
    and not (is_link(text, at, at + 1) or is_link(text, at, at + 3))
    and not (is_link(text, at - 1, at) or is_link(text, at - 3, at))
}

// Returns true if a term may start or end at `at`. It may not split a contraction or a number
// either.
pub fn is_term_edge(text: [u8], at: Size) -> Bool {
  require at <= text.size
  claim result == is_term_edge_spec(text, at)

  is_word_edge(text, at) and not is_beside_link(text[..at], text[at..])
}

inline fn is_beside_link(before: [u8], after: [u8]) -> Bool {
  match (before, after) {
    ([.., '0'..='9'], ['.', '0'..='9', ..]) | ([.., '0'..='9', '.'], ['0'..='9', ..]) => true
    ([.., 'n' | 'N'], ['\'', 't' | 'T', ..]) | ([.., 'n' | 'N', '\''], ['t' | 'T', ..]) => true

    // These three bytes are the curly apostrophe.
    ([.., 'n' | 'N'], [0xe2, 0x80, 0x99, 't' | 'T', ..]) => true
    ([.., 'n' | 'N', 0xe2, 0x80, 0x99], ['t' | 'T', ..]) => true
    else => false
  }
}

// Like `is_term_edge` at both ends of a part of the text, which has more on each side.
pub inline fn are_term_edges(text: [u8], start: Size, end: Size) -> Bool {
  require 0 < start < end < text.size
  claim result == (is_term_edge_spec(text, start) and is_term_edge_spec(text, end))

  around_start = text.load_le16(start - 1)
  around_end = text.load_le16(end - 1)
  if ((around_start | around_end) & 0x8080) != 0
      or (ties_of(around_start) | ties_of(around_end)) != 0 {
    return is_term_edge(text, start) and is_term_edge(text, end)
  }

  proof ascii_edge(text, start)
  true
}

// Two ASCII bytes can only be in one word, contraction or number if they have a bit in common, from
// these tables for the first and the second. So a dot that ends a sentence takes no branch.
const word_bytes = "abcdefghijklmnopqrstuvwxyzABCDEFGHIJKLMNOPQRSTUVWXYZ0123456789_"
const first_ties = list_ties([word_bytes, "0123456789", ".", "nN", "'"])
const second_ties = list_ties([word_bytes, ".", "0123456789", "'", "tT"])

// Each set of bytes gets one bit.
fn list_ties(sets: [Text]) -> [u8; 256] {
  var ties = [u8(0); 256]
  for bit, set in sets {
    for byte in set.bytes { ties[byte] |= u8(1) << bit }
  }

  ties
}

inline fn ties_of(bytes: u16) -> u8 { first_ties[bytes & 0xff] & second_ties[bytes >> 8] }

proof fn ascii_edge(text: [u8], at: Int) {
  require 0 < at < text.size, text[at - 1] < 128, text[at] < 128
  claim if (first_ties[text[at - 1]] & second_ties[text[at]]) == 0 { is_term_edge_spec(text, at) }
}

pub spec fn has_invisible_spec(text: [u8], at: Int) -> Bool {
  is_char_at(text, at) and is_invisible(char_in(text, at))
}

pub inline fn has_invisible(text: [u8], at: Size) -> Bool {
  claim result == has_invisible_spec(text, at)

  at < text.size and is_invisible(char_at(text, at).0)
}

pub spec fn invisibles_start(text: [u8], at: Int) -> Int {
  claim min(at, 0) <= result <= at and (result == at or is_char_at(text, result))
  decreases at

  start = step_back_spec(text, at)
  if has_invisible_spec(text, start) { invisibles_start(text, start) } else { at }
}

pub spec fn invisibles_end(text: [u8], at: Int) -> Int {
  claim at <= result <= max(at, text.size)
  decreases text.size - at

  if has_invisible_spec(text, at) { invisibles_end(text, at + size_at(text, at)) } else { at }
}

// A protected phrase may begin at any word's edge or just after an underscore, and end at any
// word's edge or just before an underscore. Invisible characters there don't stand in its way.
pub spec fn is_phrase_start_spec(text: [u8], at: Int) -> Bool {
  opaque

  claim if result {
    is_word_edge_spec(text, at)
      or text.get(at - 1) == '_'
      or has_invisible_spec(text, step_back_spec(text, at))
  }

  start = invisibles_start(text, at)
  is_word_edge_spec(text, at)
    or is_word_edge_across_spec(text, start, at)
    or text.get(start - 1) == '_'
}

pub fn is_phrase_start(text: [u8], at: Size) -> Bool {
  require at <= text.size
  claim result == is_phrase_start_spec(text, at)

  if is_word_edge(text, at) { return true }
  var start = at
  while start > 0 and is_invisible(char_before(text, start)) {
    invariant invisibles_start(text, start) == invisibles_start(text, at)

    start = step_back(text, start)
  }

  is_word_edge_across(text, start, at) or text[start - 1] == '_'
}

pub spec fn is_phrase_end_spec(text: [u8], at: Int) -> Bool {
  opaque

  claim if result {
    is_word_edge_spec(text, at) or text.get(at) == '_' or has_invisible_spec(text, at)
  }

  end = invisibles_end(text, at)
  is_word_edge_spec(text, at) or is_word_edge_across_spec(text, at, end) or text.get(end) == '_'
}

pub fn is_phrase_end(text: [u8], at: Size) -> Bool {
  require at <= text.size
  claim result == is_phrase_end_spec(text, at)

  if is_word_edge(text, at) { return true }
  var end = at
  while has_invisible(text, end) {
    invariant invisibles_end(text, end) == invisibles_end(text, at)

    end += char_at(text, end).1
  }

  is_word_edge_across(text, at, end) or text[end] == '_'
}

pub spec fn underscores_start(text: [u8], at: Int) -> Int {
  claim result <= at and (result == at or result >= 0) and text.get(result - 1) != '_'
  claim every i in result..at { text.get(i) == '_' }
  decreases at

  if text.get(at - 1) == '_' { underscores_start(text, at - 1) } else { at }
}

pub spec fn underscores_end(text: [u8], at: Int) -> Int {
  claim at <= result <= max(at, text.size) and text.get(result) != '_'
  claim every i in at..result { text.get(i) == '_' }
  decreases text.size - at

  if text.get(at) == '_' { underscores_end(text, at + 1) } else { at }
}

// A run of underscores ends here, and has no word character before it.
pub spec fn is_after_emphasis_spec(text: [u8], at: Int) -> Bool {
  opaque

  claim if result { text.get(at - 1) == '_' }

  start = underscores_start(text, at)
  start < at
    and text.get(at) != '_'
    and (start == 0 or not is_word_char(char_in(text, step_back_spec(text, start))))
}

pub fn is_after_emphasis(text: [u8], at: Size) -> Bool {
  require at <= text.size
  claim result == is_after_emphasis_spec(text, at)

  if text.get(at) == '_' { return false }
  start = (text[..at].find_last_where(byte => byte != '_') else -1) + 1
  start < at and (start == 0 or not is_word_char(char_before(text, start)))
}

// A run of underscores begins here, and has no word character after it.
pub spec fn is_before_emphasis_spec(text: [u8], at: Int) -> Bool {
  opaque

  claim if result { text.get(at) == '_' }

  end = underscores_end(text, at)
  at < end
    and text.get(at - 1) != '_'
    and (end == text.size or not is_word_char(char_in(text, end)))
}

pub fn is_before_emphasis(text: [u8], at: Size) -> Bool {
  require at <= text.size
  claim result == is_before_emphasis_spec(text, at)

  if text.get(at - 1) == '_' { return false }
  end = text.skip(at, "_")
  at < end and (end == text.size or not is_word_char(char_at(text, end).0))
}
