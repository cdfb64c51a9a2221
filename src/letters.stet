// What counts as the same letter, and where words begin and end.
import unicode

const non_ascii_cases = list_non_ascii_cases()

// Returns one character for all the cases of a letter. The Kelvin sign and the long s, which
// Unicode folds to k and s, stay as they are. So ASCII only ever matches ASCII, and the search can
// compare it as bytes.
pub inline fn fold(c: Char) -> Char {
  if Int(c) < 128 { return c.lower_ascii() }
  folded = unicode.fold_char(c)
  if Int(folded) < 128 { c } else { folded }
}

pub fn fold_text(text: Str) -> Text {
  var folded = ""
  for c in text.chars { folded.push_char(fold(c)) }
  folded
}

// Returns every character that folds to `folded`.
pub fn cases_of(folded: Char) -> List<Char> {
  if folded is 'a'..='z' { return [folded, unicode.upper_char(folded)] }
  if non_ascii_cases.get(folded) is some(cases) { cases } else { [folded] }
}

fn list_non_ascii_cases() -> Map<Char, List<Char>> {
  var cases = Map<Char, List<Char>>()
  for code in unicode.case_pairs() {
    c = Char.of(u32(code)) else panic("a case pair holds characters")
    if code >= 128 { cases.get_or_insert(fold(c), []).push_unique(c) }
  }

  cases
}

// Returns true for an accent or another mark, which belongs to the character before it.
fn is_mark(c: Char) -> Bool {
  unicode.category(c) is :nonspacing_mark | :spacing_mark | :enclosing_mark
}

// These scripts put no spaces between words, so a word may begin at any of their characters.
fn is_unspaced(c: Char) -> Bool {
  c == 'ー' or unicode.script(c) is :han | :hiragana | :katakana | :thai | :lao | :khmer | :myanmar
}

// This has no branches, so that it can run in vector lanes.
pub inline fn is_ascii_word_byte(byte: u8) -> Bool {
  (((byte | 0x20) -% 'a') < 26) | ((byte -% '0') < 10) | (byte == '_')
}

pub inline fn is_word_char(c: Char) -> Bool {
  if Int(c) < 128 { is_ascii_word_byte(u8(Int(c))) } else { is_non_ascii_word_char(c) }
}

fn is_non_ascii_word_char(c: Char) -> Bool {
  match c {
    '\u{ad}' | '\u{200c}' | '\u{200d}' => true  // A soft hyphen or a joiner sits inside a word.
    '\u{fe0e}' | '\u{fe0f}' => false            // These marks are the end of an emoji.
    else => (unicode.is_letter(c) or unicode.is_digit(c) or is_mark(c)) and not is_unspaced(c)
  }
}

pub fn is_continuation_byte(byte: u8) -> Bool { (byte & 0xc0) == 0x80 }

// Returns the character that starts at byte `at`, and its size in bytes.
pub inline fn char_at(text: Str, at: Size) -> (Char, Size) {
  require at < text.size

  if text[at] < 128 { return (Char(text[at]), 1) }
  text.bytes.decode_char(at) else panic("a position is inside a character")
}

fn char_before(text: Str, at: Size) -> Char {
  require 0 < at <= text.size

  var start = at - 1
  while is_continuation_byte(text[start]) { start -= 1 }
  char_at(text, start).0
}

// Returns true if a match may start or end at `at`, which is between two characters. It may not
// split a word, or take a character away from its accent.
pub fn is_word_edge(text: Str, at: Size) -> Bool {
  require at <= text.size

  if at == 0 or at == text.size { return true }
  (after, _) = char_at(text, at)
  if Int(after) >= 128 and is_mark(after) { return false }
  not (is_word_char(after) and is_word_char(char_before(text, at)))
}
