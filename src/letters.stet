// What counts as the same letter, and where words begin and end.
part proofs/letters

import unicode
import ./chars {
  bytes_of, char_at, char_before, char_in, is_char_at, size_at, start_before, step_back,
}

const case_table = list_cases()

// No character from here on has a case.
const cased_char_count = 0x20000

// A mark, such as an accent, belongs to the character before it.
data Traits { folded: Char, is_in_word: Bool, is_mark: Bool }

// Unicode's tables are slow for a search's inner loop, so the characters of one or two bytes, which
// include Latin, Greek and Cyrillic, have their own.
const short_char_count = 0x800

const short_char_traits = List.filled_by(
  short_char_count,
  code => look_up_traits(Char.of(u32(code)) else panic("a small number is a character")),
)

// The characters of three bytes, which include Japanese, are too many for that, so they have a byte
// of flags each. The few that fold to another character are still looked up.
const flagged_char_count = 0x10000
const in_word_flag: u8 = 1
const mark_flag: u8 = 2
const folds_flag: u8 = 4
const char_flags = List.filled_by(flagged_char_count, code => look_up_flags(code))

inline fn traits_of(c: Char) -> Traits {
  claim never panics
  claim terminates

  if Int(c) < short_char_count { return short_char_traits[Int(c)] }
  if Int(c) >= flagged_char_count { return look_up_traits(c) }
  flags = char_flags[Int(c)]
  if (flags & folds_flag) != 0 { return look_up_traits(c) }
  Traits { folded: c, is_in_word: (flags & in_word_flag) != 0, is_mark: (flags & mark_flag) != 0 }
}

fn look_up_flags(code: Int) -> u8 {
  c = Char.of(u32(code)) else return 0  // A surrogate isn't a character.
  traits = look_up_traits(c)
  u8(Int(traits.is_in_word)) * in_word_flag
    + u8(Int(traits.is_mark)) * mark_flag
    + u8(Int(traits.folded != c)) * folds_flag
}

fn look_up_traits(c: Char) -> Traits {
  is_mark = unicode.category(c) is :nonspacing_mark | :spacing_mark | :enclosing_mark
    or c is '\u{ff9e}' | '\u{ff9f}'  // Unicode lists the half-width voicing marks as letters.
  is_in_word = match c {
    '_' => true
    '\u{ad}' | '\u{200c}' | '\u{200d}' => true  // A soft hyphen or a joiner sits inside a word.

    // A keycap and the variation selectors are the end of an emoji, a symbol or a kanji.
    '\u{20e3}' | '\u{fe00}'..='\u{fe0f}' | '\u{e0100}'..='\u{e01ef}' => false
    else => (unicode.is_letter(c) or unicode.is_digit(c) or is_mark) and not is_unspaced(c)
  }

  Traits { folded: look_up_fold(c), is_in_word, is_mark }
}

fn look_up_fold(c: Char) -> Char {
  folded = unicode.fold_char(c)
  if Int(c) >= 128 and Int(folded) < 128 { c } else { folded }
}

// Returns one character for all the cases of a letter. The Kelvin sign and the long s, which
// Unicode folds to k and s, stay as they are. So ASCII only ever matches ASCII, and the search can
// compare it as bytes.
pub inline fn fold(c: Char) -> Char {
  if Int(c) < flagged_char_count { return traits_of(c).folded }
  if Int(c) < cased_char_count { look_up_fold(c) } else { c }
}

pub fn is_line_break(c: Char) -> Bool { c is '\n' | '\r' }

pub fn is_apostrophe(c: Char) -> Bool { c is '\'' | '’' }

// A writer can't see these: a soft hyphen, a zero-width space, a joiner or a variation selector.
pub fn is_invisible(c: Char) -> Bool {
  c is '\u{ad}' | '\u{200b}'..='\u{200d}' | '\u{fe00}'..='\u{fe0f}' | '\u{e0100}'..='\u{e01ef}'
}

pub fn is_blank(c: Char) -> Bool { c.is_space() or is_invisible(c) }

// Returns one character for both apostrophes.
pub fn straighten(c: Char) -> Char {
  if is_apostrophe(c) { '\'' } else { c }
}

pub fn fold_text(text: Str) -> Text {
  claim result.bytes == folded_from(text, 0)

  var folded = "", at: Size = 0
  while at < text.size {
    invariant folded.bytes + folded_from(text, at) == folded_from(text, 0)

    (c, size) = char_at(text, at)
    folded.push_char(fold(c))
    at += size
  }

  folded
}

// Returns every character that folds to `folded`, starting with itself.
pub fn cases_of(folded: Char) -> List<Char> {
  claim result.first() == folded
  claim every c: Char {
    if fold(c) == folded { result.has(c) }
  }

  var all: List<Char> = [folded]
  if case_table.others.get(folded) is some(others) { all.extend(others) }
  all
}

// For each character, the others that fold to it.
type Cases { others: Map<Char, List<Char>> }
  claim every c: Char { is_listed(@others, c) }

spec fn is_listed(others: Map<Char, List<Char>>, c: Char) -> Bool {
  fold(c) == c or (is_plain_case(c) and others.get(fold(c)) is some(list) and list.has(c))
}

fn is_plain_case(c: Char) -> Bool {
  fold(fold(c)) == fold(c) and not is_blank(c) and not is_blank(fold(c))
}

// The build runs this on every character, so the proofs needn't follow Unicode's tables.
fn list_cases() -> Cases {
  var others = Map<Char, List<Char>>()
  for code in 0..cased_char_count {
    invariant every c: Char {
      if Int(c) < code { is_listed(others, c) }
    }

    c = Char.of(u32(code)) else continue
    if fold(c) == c { continue }
    if not is_plain_case(c) { panic("a case folds just once, and isn't blank") }
    others.get_or_insert(fold(c), []).push(c)
  }

  Cases { others }
}

// These scripts put no spaces between words, so a word may begin at any of their characters.
fn is_unspaced(c: Char) -> Bool {
  match c {
    // Han and the kana share these, so Unicode gives them to no script.
    'ー' | 'ｰ' | '〆' | '〼' | '〱'..='〵' => true
    '\u{302a}'..='\u{302d}' | '\u{3099}' | '\u{309a}' | '\u{ff9e}' | '\u{ff9f}' => true
    else => unicode.script(c) is :han | :hiragana | :katakana | :thai | :lao | :khmer | :myanmar
  }
}

// This has no branches, so that it can run in vector lanes.
pub inline fn is_ascii_alphanumeric(byte: u8) -> Bool {
  (((byte | 0x20) -% 'a') < 26) | ((byte -% '0') < 10)
}

pub inline fn is_word_char(c: Char) -> Bool { traits_of(c).is_in_word }

// The text from `at` on, with each character folded.
pub spec fn folded_from(text: [u8], at: Int) -> [u8] {
  decreases text.size - at

  if not is_char_at(text, at) { return [] }
  bytes_of(fold(char_in(text, at))) + folded_from(text, at + size_at(text, at))
}

pub spec fn is_invisible_at(text: [u8], at: Int) -> Bool {
  is_char_at(text, at) and is_invisible(char_in(text, at))
}

pub spec fn invisibles_start(text: [u8], at: Int) -> Int {
  claim min(at, 0) <= result <= at and (result == at or is_char_at(text, result))
  decreases at

  start = start_before(text, at)
  if is_invisible_at(text, start) { invisibles_start(text, start) } else { at }
}

pub spec fn invisibles_end(text: [u8], at: Int) -> Int {
  claim at <= result <= max(at, text.size)
  decreases text.size - at

  if is_invisible_at(text, at) { invisibles_end(text, at + size_at(text, at)) } else { at }
}

// No word goes on across this position, and no accent follows it.
pub spec fn is_edge(text: [u8], at: Int) -> Bool {
  opaque

  is_edge_across(text, at, at)
}

// There would be an edge here, if the bytes from `start` up to `end` weren't there.
pub spec fn is_edge_across(text: [u8], start: Int, end: Int) -> Bool {
  (before, after) = (char_in(text, start_before(text, start)), char_in(text, end))
  start == 0
    or end == text.size
    or (is_char_at(text, end)
      and not (traits_of(after).is_mark or (is_word_char(before) and is_word_char(after))))
}

// A protected phrase may begin at any word's edge or just after an underscore, and end at any
// word's edge or just before an underscore. Invisible characters there don't stand in its way.
pub spec fn may_start_phrase(text: [u8], at: Int) -> Bool {
  opaque

  claim if result {
    is_edge(text, at) or text.get(at - 1) == '_' or is_invisible_at(text, start_before(text, at))
  }

  start = invisibles_start(text, at)
  is_edge(text, at) or is_edge_across(text, start, at) or text.get(start - 1) == '_'
}

pub spec fn may_end_phrase(text: [u8], at: Int) -> Bool {
  opaque

  claim if result {
    is_edge(text, at) or text.get(at) == '_' or is_invisible_at(text, at)
  }

  end = invisibles_end(text, at)
  is_edge(text, at) or is_edge_across(text, at, end) or text.get(end) == '_'
}

// A link is the apostrophe between n and t, or a dot between two digits.
pub spec fn is_link(text: [u8], start: Int, end: Int) -> Bool {
  if not (0 < start < end < text.size) { return false }
  (before, link, after) = (text[start - 1], text[start..end], text[end])
  if link == "." { return before.is_digit() and after.is_digit() }
  (link == "'" or link == "’") and before is 'n' | 'N' and after is 't' | 'T'
}

// A word's edge that's on neither side of a link, which has one byte or three.
pub spec fn is_edge_for_term(text: [u8], at: Int) -> Bool {
  opaque

  claim if result { is_edge(text, at) }

  is_edge(text, at)
    and not (is_link(text, at, at + 1) or is_link(text, at, at + 3))
    and not (is_link(text, at - 1, at) or is_link(text, at - 3, at))
}

// A run of underscores ends here, and has no word character before it.
pub spec fn follows_emphasis(text: [u8], at: Int) -> Bool {
  opaque

  claim if result { text.get(at - 1) == '_' }

  start = underscores_start(text, at)
  start < at
    and text.get(at) != '_'
    and (start == 0 or not is_word_char(char_in(text, start_before(text, start))))
}

// A run of underscores begins here, and has no word character after it.
pub spec fn precedes_emphasis(text: [u8], at: Int) -> Bool {
  opaque

  claim if result { text.get(at) == '_' }

  end = underscores_end(text, at)
  at < end
    and text.get(at - 1) != '_'
    and (end == text.size or not is_word_char(char_in(text, end)))
}

pub spec fn underscores_start(text: [u8], at: Int) -> Int {
  claim result <= at and (result == at or result >= 0) and text.get(result - 1) != '_'
  claim every i in result..at { text.get(i) == '_' }
  decreases at

  if text.get(at - 1) == '_' { underscores_start(text, at - 1) } else { at }
}

pub spec fn underscores_end(text: [u8], at: Int) -> Int {
  claim at <= result <= max(at, text.size) and text.get(result) != '_'
  claim every i in at..result { text.get(i) == '_' }
  decreases text.size - at

  if text.get(at) == '_' { underscores_end(text, at + 1) } else { at }
}

// Returns true unless `at`, which is between two characters, splits a word or takes a character
// away from its accent.
pub fn is_word_edge(text: [u8], at: Size) -> Bool {
  require at <= text.size
  claim result == is_edge(text, at)

  is_word_edge_across(text, at, at)
}

inline fn is_word_edge_across(text: [u8], start: Size, end: Size) -> Bool {
  require start <= end <= text.size
  claim result == is_edge_across(text, start, end)

  if start == 0 or end == text.size { return true }
  after = traits_of(char_at(text, end).0)
  not (after.is_mark or (after.is_in_word and is_word_char(char_before(text, start))))
}

pub fn is_phrase_start(text: [u8], at: Size) -> Bool {
  require at <= text.size
  claim result == may_start_phrase(text, at)

  if is_word_edge(text, at) { return true }
  var start = at
  while start > 0 and is_invisible(char_before(text, start)) {
    invariant invisibles_start(text, start) == invisibles_start(text, at)

    start = step_back(text, start)
  }

  is_word_edge_across(text, start, at) or text[start - 1] == '_'
}

pub fn is_phrase_end(text: [u8], at: Size) -> Bool {
  require at <= text.size
  claim result == may_end_phrase(text, at)

  if is_word_edge(text, at) { return true }
  var end = at
  while has_invisible(text, end) {
    invariant invisibles_end(text, end) == invisibles_end(text, at)

    end += char_at(text, end).1
  }

  is_word_edge_across(text, at, end) or text[end] == '_'
}

pub inline fn has_invisible(text: [u8], at: Size) -> Bool {
  claim result == is_invisible_at(text, at)

  at < text.size and is_invisible(char_at(text, at).0)
}

// Returns true if a term may start or end at `at`. It may not split a contraction or a number
// either.
pub fn is_term_edge(text: [u8], at: Size) -> Bool {
  require at <= text.size
  claim result == is_edge_for_term(text, at)

  is_word_edge(text, at) and not is_beside_link(text[..at], text[at..])
}

inline fn is_beside_link(before: [u8], after: [u8]) -> Bool {
  match (before, after) {
    ([.., '0'..='9'], ['.', '0'..='9', ..]) | ([.., '0'..='9', '.'], ['0'..='9', ..]) => true
    ([.., 'n' | 'N'], ['\'', 't' | 'T', ..]) | ([.., 'n' | 'N', '\''], ['t' | 'T', ..]) => true

    // These three bytes are the curly apostrophe.
    ([.., 'n' | 'N'], [0xe2, 0x80, 0x99, 't' | 'T', ..]) => true
    ([.., 'n' | 'N', 0xe2, 0x80, 0x99], ['t' | 'T', ..]) => true
    else => false
  }
}

pub fn is_after_emphasis(text: [u8], at: Size) -> Bool {
  require at <= text.size
  claim result == follows_emphasis(text, at)

  if text.get(at) == '_' { return false }
  start = (text[..at].find_last_where(byte => byte != '_') else -1) + 1
  start < at and (start == 0 or not is_word_char(char_before(text, start)))
}

pub fn is_before_emphasis(text: [u8], at: Size) -> Bool {
  require at <= text.size
  claim result == precedes_emphasis(text, at)

  if text.get(at - 1) == '_' { return false }
  end = text.skip(at, "_")
  at < end and (end == text.size or not is_word_char(char_at(text, end).0))
}

// Like `is_term_edge` at both ends of a part of the text, which has more on each side.
pub inline fn are_term_edges(text: [u8], start: Size, end: Size) -> Bool {
  require 0 < start < end < text.size
  claim result == (is_edge_for_term(text, start) and is_edge_for_term(text, end))

  around_start = text.load_le16(start - 1)
  around_end = text.load_le16(end - 1)
  if ((around_start | around_end) & 0x8080) != 0
      or (ties_of(around_start) | ties_of(around_end)) != 0 {
    return is_term_edge(text, start) and is_term_edge(text, end)
  }

  proof ascii_edge(text, start)
  true
}

// Two ASCII bytes can only be in one word, contraction or number if they have a bit in common, from
// these tables for the first and the second. So a dot that ends a sentence takes no branch.
const word_bytes = "abcdefghijklmnopqrstuvwxyzABCDEFGHIJKLMNOPQRSTUVWXYZ0123456789_"
const first_ties = list_ties([word_bytes, "0123456789", ".", "nN", "'"])
const second_ties = list_ties([word_bytes, ".", "0123456789", "'", "tT"])

// Each set of bytes gets one bit.
fn list_ties(sets: [Text]) -> [u8; 256] {
  var ties = [u8(0); 256]
  for bit, set in sets {
    for byte in set.bytes { ties[byte] |= u8(1) << bit }
  }

  ties
}

inline fn ties_of(bytes: u16) -> u8 { first_ties[bytes & 0xff] & second_ties[bytes >> 8] }
