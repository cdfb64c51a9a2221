// What counts as the same letter, and which characters are part of a word, from Unicode's tables.
part proofs/letters

import unicode
import ./chars { bytes_of, char_at, char_in, is_char_at, size_at }

const case_table = list_cases()

// No character from here on has a case.
const cased_char_count = 0x20000

// A mark, such as an accent, belongs to the character before it.
pub data Traits { folded: Char, is_in_word: Bool, is_mark: Bool }

// Unicode's tables are slow for a search's inner loop, so the characters of one or two bytes, which
// include Latin, Greek and Cyrillic, have their own.
const short_char_count = 0x800

const short_char_traits = List.filled_by(
  short_char_count,
  code => look_up_traits(Char.of(u32(code)) else panic("a small number is a character")),
)

// The characters of three bytes, which include Japanese, are too many for that, so they have a byte
// of flags each. The few that fold to another character are still looked up.
const flagged_char_count = 0x10000
const in_word_flag: u8 = 1
const mark_flag: u8 = 2
const folds_flag: u8 = 4
const char_flags = List.filled_by(flagged_char_count, code => look_up_flags(code))

pub inline fn traits_of(c: Char) -> Traits {
  claim never panics
  claim terminates

  if Int(c) < short_char_count { return short_char_traits[Int(c)] }
  if Int(c) >= flagged_char_count { return look_up_traits(c) }
  flags = char_flags[Int(c)]
  if (flags & folds_flag) != 0 { return look_up_traits(c) }
  Traits { folded: c, is_in_word: (flags & in_word_flag) != 0, is_mark: (flags & mark_flag) != 0 }
}

fn look_up_flags(code: Int) -> u8 {
  c = Char.of(u32(code)) else return 0  // A surrogate isn't a character.
  traits = look_up_traits(c)
  u8(Int(traits.is_in_word)) * in_word_flag
    + u8(Int(traits.is_mark)) * mark_flag
    + u8(Int(traits.folded != c)) * folds_flag
}

fn look_up_traits(c: Char) -> Traits {
  is_mark = unicode.category(c) is :nonspacing_mark | :spacing_mark | :enclosing_mark
    or c is '\u{ff9e}' | '\u{ff9f}'  // Unicode lists the half-width voicing marks as letters.
  is_in_word = match c {
    '_' => true
    '\u{ad}' | '\u{200c}' | '\u{200d}' => true  // A soft hyphen or a joiner sits inside a word.

    // A keycap and the variation selectors are the end of an emoji, a symbol or a kanji.
    '\u{20e3}' | '\u{fe00}'..='\u{fe0f}' | '\u{e0100}'..='\u{e01ef}' => false
    else => (unicode.is_letter(c) or unicode.is_digit(c) or is_mark) and not is_unspaced(c)
  }

  Traits { folded: look_up_fold(c), is_in_word, is_mark }
}

fn look_up_fold(c: Char) -> Char {
  folded = unicode.fold_char(c)
  if Int(c) >= 128 and Int(folded) < 128 { c } else { folded }
}

// Returns one character for all the cases of a letter. The Kelvin sign and the long s, which
// Unicode folds to k and s, stay as they are. So ASCII only ever matches ASCII, and the search can
// compare it as bytes.
pub inline fn fold(c: Char) -> Char {
  if Int(c) < flagged_char_count { return traits_of(c).folded }
  if Int(c) < cased_char_count { look_up_fold(c) } else { c }
}

pub fn is_line_break(c: Char) -> Bool { c is '\n' | '\r' }

pub fn is_apostrophe(c: Char) -> Bool { c is '\'' | '’' }

// A writer can't see these: a soft hyphen, a zero-width space, a joiner or a variation selector.
pub fn is_invisible(c: Char) -> Bool {
  c is '\u{ad}' | '\u{200b}'..='\u{200d}' | '\u{fe00}'..='\u{fe0f}' | '\u{e0100}'..='\u{e01ef}'
}

pub fn is_space_or_invisible(c: Char) -> Bool { c.is_space() or is_invisible(c) }

// Returns one character for both apostrophes.
pub fn straighten(c: Char) -> Char {
  if is_apostrophe(c) { '\'' } else { c }
}

// The text from `at` on, with each character folded.
pub spec fn folded_from(text: [u8], at: Int) -> [u8] {
  decreases text.size - at

  if not is_char_at(text, at) { return [] }
  bytes_of(fold(char_in(text, at))) + folded_from(text, at + size_at(text, at))
}

pub fn fold_text(text: Str) -> Text {
  claim result.bytes == folded_from(text, 0)

  var folded = "", at: Size = 0
  while at < text.size {
    invariant folded.bytes + folded_from(text, at) == folded_from(text, 0)

    (c, size) = char_at(text, at)
    folded.push_char(fold(c))
    at += size
  }

  folded
}

// Returns every character that folds to `folded`, starting with itself.
pub fn cases_of(folded: Char) -> List<Char> {
  claim result.first() == folded
  claim every c: Char {
    if fold(c) == folded { result.has(c) }
  }

  var all: List<Char> = [folded]
  if case_table.others.get(folded) is some(others) { all.extend(others) }
  all
}

// For each character, the others that fold to it.
type Cases { others: Map<Char, List<Char>> }
  claim every c: Char { is_listed(@others, c) }

spec fn is_listed(others: Map<Char, List<Char>>, c: Char) -> Bool {
  fold(c) == c or (is_plain_case(c) and others.get(fold(c)) is some(list) and list.has(c))
}

fn is_plain_case(c: Char) -> Bool {
  fold(fold(c)) == fold(c) and not is_space_or_invisible(c) and not is_space_or_invisible(fold(c))
}

// The build runs this on every character, so the proofs needn't follow Unicode's tables.
fn list_cases() -> Cases {
  var others = Map<Char, List<Char>>()
  for code in 0..cased_char_count {
    invariant every c: Char {
      if Int(c) < code { is_listed(others, c) }
    }

    c = Char.of(u32(code)) else continue
    if fold(c) == c { continue }
    if not is_plain_case(c) {
      panic("a case folds just once, and isn't white space or invisible")
    }

    others.get_or_insert(fold(c), []).push(c)
  }

  Cases { others }
}

// These scripts put no spaces between words, so a word may begin at any of their characters.
fn is_unspaced(c: Char) -> Bool {
  match c {
    // Han and the kana share these, so Unicode gives them to no script.
    'ー' | 'ｰ' | '〆' | '〼' | '〱'..='〵' => true
    '\u{302a}'..='\u{302d}' | '\u{3099}' | '\u{309a}' | '\u{ff9e}' | '\u{ff9f}' => true
    else => unicode.script(c) is :han | :hiragana | :katakana | :thai | :lao | :khmer | :myanmar
  }
}

// This has no branches, so that it can run in vector lanes.
pub inline fn is_ascii_alphanumeric(byte: u8) -> Bool {
  (((byte | 0x20) -% 'a') < 26) | ((byte -% '0') < 10)
}

pub inline fn is_word_char(c: Char) -> Bool { traits_of(c).is_in_word }
