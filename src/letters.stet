// What counts as the same letter, and where words begin and end.
import unicode

const non_ascii_cases = list_non_ascii_cases()

// A mark, such as an accent, belongs to the character before it.
data Traits { folded: Char, is_in_word: Bool, is_mark: Bool }

// Unicode's tables are slow for a search's inner loop, so the characters of one or two bytes, which
// include Latin, Greek and Cyrillic, have their own.
const short_char_count = 0x800

const short_char_traits = List.filled_by(
  short_char_count,
  code => look_up_traits(Char.of(u32(code)) else panic("a small number is a character")),
)

// The characters of three bytes, which include Japanese, are too many for that, so they have a byte
// of flags each. The few that fold to another character are still looked up.
const flagged_char_count = 0x10000
const in_word_flag: u8 = 1
const mark_flag: u8 = 2
const folds_flag: u8 = 4
const char_flags = List.filled_by(flagged_char_count, code => look_up_flags(code))

inline fn traits_of(c: Char) -> Traits {
  if Int(c) < short_char_count { return short_char_traits[Int(c)] }
  if Int(c) >= flagged_char_count { return look_up_traits(c) }
  flags = char_flags[Int(c)]
  if (flags & folds_flag) != 0 { return look_up_traits(c) }
  Traits { folded: c, is_in_word: (flags & in_word_flag) != 0, is_mark: (flags & mark_flag) != 0 }
}

fn look_up_flags(code: Int) -> u8 {
  c = Char.of(u32(code)) else return 0  // A surrogate isn't a character.
  traits = look_up_traits(c)
  u8(Int(traits.is_in_word)) * in_word_flag
    + u8(Int(traits.is_mark)) * mark_flag
    + u8(Int(traits.folded != c)) * folds_flag
}

fn look_up_traits(c: Char) -> Traits {
  is_mark = unicode.category(c) is :nonspacing_mark | :spacing_mark | :enclosing_mark
  is_in_word = match c {
    '_' => true
    '\u{ad}' | '\u{200c}' | '\u{200d}' => true  // A soft hyphen or a joiner sits inside a word.
    '\u{fe0e}' | '\u{fe0f}' => false            // These marks are the end of an emoji.
    else => (unicode.is_letter(c) or unicode.is_digit(c) or is_mark) and not is_unspaced(c)
  }

  folded = unicode.fold_char(c)
  folds_into_ascii = Int(c) >= 128 and Int(folded) < 128
  Traits { folded: if folds_into_ascii { c } else { folded }, is_in_word, is_mark }
}

// Returns one character for all the cases of a letter. The Kelvin sign and the long s, which
// Unicode folds to k and s, stay as they are. So ASCII only ever matches ASCII, and the search can
// compare it as bytes.
pub inline fn fold(c: Char) -> Char { traits_of(c).folded }

pub fn fold_text(text: Str) -> Text {
  var folded = ""
  for c in text.chars { folded.push_char(fold(c)) }
  folded
}

// Returns every character that folds to `folded`.
pub fn cases_of(folded: Char) -> List<Char> {
  if folded is 'a'..='z' { return [folded, unicode.upper_char(folded)] }
  if non_ascii_cases.get(folded) is some(cases) { cases } else { [folded] }
}

fn list_non_ascii_cases() -> Map<Char, List<Char>> {
  var cases = Map<Char, List<Char>>()
  for code in unicode.case_pairs() {
    c = Char.of(u32(code)) else panic("a case pair holds characters")
    if code >= 128 { cases.get_or_insert(fold(c), []).push_unique(c) }
  }

  cases
}

// These scripts put no spaces between words, so a word may begin at any of their characters.
fn is_unspaced(c: Char) -> Bool {
  c == 'ー' or unicode.script(c) is :han | :hiragana | :katakana | :thai | :lao | :khmer | :myanmar
}

// This has no branches, so that it can run in vector lanes.
pub inline fn is_ascii_word_byte(byte: u8) -> Bool {
  (((byte | 0x20) -% 'a') < 26) | ((byte -% '0') < 10) | (byte == '_')
}

pub inline fn is_word_char(c: Char) -> Bool { traits_of(c).is_in_word }

pub inline fn is_continuation_byte(byte: u8) -> Bool { (byte & 0xc0) == 0x80 }

// From here on, `text` has to be UTF-8.
//
// Returns the character that starts at byte `at`, and its size in bytes.
pub inline fn char_at(text: [u8], at: Size) -> (Char, Size) {
  require at < text.size

  if text[at] < 128 { return (Char(text[at]), 1) }
  text.decode_char(at) else panic("a position is inside a character")
}

inline fn char_before(text: [u8], at: Size) -> Char {
  require 0 < at <= text.size

  var start = at - 1
  while is_continuation_byte(text[start]) { start -= 1 }
  char_at(text, start).0
}

// Returns true if a match may start or end at `at`, which is between two characters. It may not
// split a word, or take a character away from its accent.
pub fn is_word_edge(text: [u8], at: Size) -> Bool {
  require at <= text.size

  if at == 0 or at == text.size { return true }
  after = traits_of(char_at(text, at).0)
  not (after.is_mark or (after.is_in_word and is_word_char(char_before(text, at))))
}

// Like `is_word_edge` at both ends of a part of the text, which has more on each side.
pub inline fn are_word_edges(text: [u8], start: Size, end: Size) -> Bool {
  require 0 < start < end < text.size

  around_start = text.load_le16(start - 1)
  around_end = text.load_le16(end - 1)
  if ((around_start | around_end) & 0x8080) != 0 {
    return is_word_edge(text, start) and is_word_edge(text, end)
  }

  (is_ascii_join(around_start) | is_ascii_join(around_end)) == 0
}

const ascii_word_bits = list_ascii_word_bits()

fn list_ascii_word_bits() -> [u8; 256] {
  var bits = [u8(0); 256]
  for byte in 0..256 { bits[byte] = u8(Int(is_ascii_word_byte(u8(byte)))) }
  bits
}

// Returns 1 if both of these bytes are in a word.
inline fn is_ascii_join(bytes: u16) -> u8 {
  ascii_word_bits[bytes & 0xff] & ascii_word_bits[bytes >> 8]
}
