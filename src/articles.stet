// Finds the "a" or "an" that's just before a term, and respells it.
import ./chars { char_in, step_back_spec }
import ./glossary { Article }
import ./markdown { has_any_at }
import ./overlaps { Span }

const space_or_tab = ascii_set(" \t")
const marks = ascii_set("*_[")

// These say what the functions below have to work out, for claims.
//
// The article that has only a gap between it and `at`.
pub spec fn before(text: [u8], at: Size) -> Span? {
  opaque

  claim if result is some(span) { span.end < at and is_article(text, span.start, span.end) }

  spaces_end = run_start(text, at, "*_[")
  end = run_start(text, break_start(text, run_start(text, spaces_end, " \t")), " \t")
  start = if has_any_at(text, end - 1, "nN") { end - 2 } else { end - 1 }
  if end < spaces_end and is_article(text, start, end) { Span { start, end } } else { none }
}

pub spec fn is_article(text: [u8], start: Int, end: Int) -> Bool {
  has_any_at(text, start, "aA")
    and (end == start + 1 or (end == start + 2 and has_any_at(text, start + 1, "nN")))
    and (start == 0 or may_lead(char_in(text, step_back_spec(text, start))))
}

spec fn may_lead(c: Char) -> Bool {
  c.is_space() or c is '\u{feff}' | '(' | '[' | '"' | '“' | '*' | '>'
}

// Where the run of these bytes starts that ends at `at`.
spec fn run_start(text: [u8], at: Int, bytes: [u8]) -> Int {
  claim min(at, 0) <= result <= at and not has_any_at(text, result - 1, bytes)
  claim every i in result..at { has_any_at(text, i, bytes) }
  decreases at

  if has_any_at(text, at - 1, bytes) { run_start(text, at - 1, bytes) } else { at }
}

// Where the LF or CRLF starts that ends at `at`, if there is one.
spec fn break_start(text: [u8], at: Int) -> Int {
  if text.get(at - 1) != '\n' { return at }
  if text.get(at - 2) == '\r' { at - 2 } else { at - 1 }
}

// The first letter stays, and an n is added or dropped. `is_upper` says that all capitals were
// carried over to the term.
pub spec fn respelled(found: [u8], wanted: Article, is_upper: Bool) -> [u8] {
  first = found.first() else return []
  if wanted is :a { return [first] }
  [first, found.get(1) else if first == 'A' and is_upper { 'N' } else { 'n' }]
}

// Returns the article before `at`, unless it starts before `from`. A gap isn't followed further
// back than that, so a text that's all marks is still read just once. The text has to be UTF-8.
pub fn find(text: [u8], from: Size, at: Size) -> Span? {
  require from <= at <= text.size
  claim result == if before(text, at) is some(span) and span.start >= from { span } else { none }

  spaces_end = skip_back(text, from, at, marks)
  spec whole_end = run_start(text, at, "*_[")
  prove spaces_end == max(from, whole_end)
  var end = skip_back(text, from, spaces_end, space_or_tab)
  spec line_start = run_start(text, whole_end, " \t")
  prove end == max(from, line_start)
  if end > from and text[end - 1] == '\n' {
    end -= if text[from..end].ends_with("\r\n") { 2 } else { 1 }
    end = skip_back(text, from, end, space_or_tab)
  }

  prove end == max(from, run_start(text, break_start(text, line_start), " \t"))
  start = match text[from..end] {
    [.., 'a' | 'A'] => end - 1
    [.., 'a' | 'A', 'n' | 'N'] => end - 2
    else => return none
  }

  is_word = end < spaces_end and (start == 0 or is_lead(chars.char_before(text, start)))
  if is_word { Span { start, end } } else { none }
}

inline fn skip_back(text: [u8], from: Size, at: Size, bytes: AsciiSet) -> Size {
  require from <= at <= text.size
  claim from <= result <= at and (result == from or not bytes.has(text[result - 1]))
  claim every i in result..at { bytes.has(text[i]) }

  var start = at
  while start > from and bytes.has(text[start - 1]) { start -= 1 }
  start
}

fn is_lead(c: Char) -> Bool {
  c is '(' | '[' | '"' | '“' | '*' | '>' | '\u{feff}' or c.is_space()
}

pub fn respell(found: [u8], wanted: Article, is_upper: Bool) -> [u8] {
  require found is ['a' | 'A'] | ['a' | 'A', 'n' | 'N']
  claim result == respelled(found, wanted, is_upper)

  match (wanted, found) {
    (:a, _) => found[..1]
    (:an, ['a']) => "an"
    (:an, ['A']) => if is_upper { "AN" } else { "An" }
    else => found
  }
}

// A part of a text has the whole's articles, if it begins with white space after a word that's
// none.
pub proof fn same_in_part(text: [u8], from: Int, to: Int, at: Size) {
  require 0 <= from <= from + at <= to <= text.size <= 1 << 56
  require not is_continuation_byte(text, from), not is_continuation_byte(text, to)
  require from == 0
    or (at > 0 and has_any_at(text, from, " \r\n") and not has_any_at(text, from - 1, " \t\r\n"))
  require not is_article(text, from - 1, from), not is_article(text, from - 2, from)

  spec part = text[from..to]
  claim if before(part, at) is some(inner) {
    before(text, from + at) is some(outer)
      and outer.start == from + inner.start
      and outer.end == from + inner.end
  } else {
    before(text, from + at) is none
  }

  spaces_end = run_start(part, at, "*_[")
  prove from + spaces_end == run_start(text, from + at, "*_[")
  line_start = run_start(part, spaces_end, " \t")
  prove from + line_start == run_start(text, from + spaces_end, " \t")
  line_end = break_start(part, line_start)
  prove from + line_end == break_start(text, from + line_start)
  end = run_start(part, line_end, " \t")
  prove from + end == run_start(text, from + line_end, " \t")
  start = if has_any_at(part, end - 1, "nN") { end - 2 } else { end - 1 }
  if start > 0 {
    chars.same_step_back(text, from, to, from + start)
    chars.char_in_part(text, from, to, step_back_spec(part, start))
  }
}
