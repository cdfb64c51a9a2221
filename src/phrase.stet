// An old term or a protected phrase, and whether it stands at one position of a text.
import masks
import unicode
import cpu/simd512
import ./letters

pub type Role = term(pair: Size) | protected

const window_size = 64
type Window = [u8; window_size]

// `small` is the start of `folded`, and `capital` is the same with most of its letters in capitals.
pub type Phrase {
  pub readonly folded: Text,
  pub readonly role: Role,
  small: Window,
  capital: Window,
}

fn Phrase.new(text: Str, role: Role) -> Phrase {
  folded = letters.fold_text(text)
  var capitals = ""
  for c in folded.chars { capitals.push_char(short_capital(c) else c) }
  Phrase { small: window_of(folded), capital: window_of(capitals), folded, role }
}

// Returns a folded letter's capital, if both have one byte or both have two.
fn short_capital(c: Char) -> Char? {
  capital = unicode.upper_char(c)
  is_alike = letters.fold(capital) == c and capital.utf8_size() == c.utf8_size()
  if is_alike and c.utf8_size() <= 2 { capital } else { none }
}

fn window_of(bytes: [u8]) -> Window {
  var window = [u8(0); window_size]
  for i, byte in bytes.first_items(window_size) { window[i] = byte }
  window
}

pub fn Phrase.of_term(term: Str, pair: Size) -> Phrase { Phrase(term, :term(pair)) }

pub fn Phrase.of_protected(text: Str) -> Phrase {
  Phrase(unicode.words(text).join(" "), :protected)
}

// A space in a protected phrase stands for any white space, so wrapping a line can't expose it.
pub fn Phrase.is_gap(self, c: Char) -> Bool { c == ' ' and @role is :protected }

// Returns where the phrase ends, if it starts at `start` and has a word's edge at both ends.
pub fn Phrase.end_from(self, text: [u8], start: Size) -> Size? {
  require start < text.size

  @end_after(text, start, 0)
}

// Like `end_from`, but one vector passes over the start that's spelled in a usual way.
pub fn Phrase.quick_end_from(self, text: [u8], start: Size) -> Size? {
  require start < text.size

  if start + window_size > text.size { return @end_from(text, start) }
  var done: Size = min(@count_usual_bytes(text[start..]), @folded.size)

  // A character may be only half compared, and a gap may go on in the text.
  while 0 < done < @folded.size
      and (letters.is_continuation_byte(@folded[done]) or @folded[done - 1] == ' ') {
    done -= 1
  }

  @end_after(text, start, done)
}

// A character's bytes all have to be from the same one of the two spellings.
simd fn Phrase.count_usual_bytes(self, text: [u8]) -> Size {
  require text.size >= window_size

  simd512.enable()
  small = masks.bitmask_x64(k => text[k] == @small[k])
  capital = masks.bitmask_x64(k => text[k] == @capital[k])
  inner = masks.bitmask_x64(k => letters.is_continuation_byte(text[k]))
  unmixed = (small & (small <<% 1)) | (capital & (capital <<% 1))
  masks.first_set_bit(~(small | capital) | (inner & ~unmixed))
}

// The phrase's first `matched` bytes are known to match as many in the text.
fn Phrase.end_after(self, text: [u8], start: Size, matched: Size) -> Size? {
  var at = start + matched, done = matched
  while done < @folded.size {
    if at == text.size { return none }

    // ASCII only matches ASCII, so it's compared as bytes.
    if ' ' < text[at] < 128 {
      if text[at].lower_ascii() != @folded[done] { return none }
      (at, done) = (at + 1, done + 1)
      continue
    }

    (wanted, wanted_size) = letters.char_at(@folded, done)
    (c, size) = letters.char_at(text, at)
    if letters.fold(c) != wanted and not (@is_gap(wanted) and c.is_space()) { return none }
    (at, done) = (at + size, done + wanted_size)
    if @is_gap(wanted) { at = skip_spaces(text, at) }
  }

  if letters.is_word_edge(text, at) and letters.is_word_edge(text, start) { at } else { none }
}

fn skip_spaces(text: [u8], from: Size) -> Size {
  var at = from
  while at < text.size {
    (c, size) = letters.char_at(text, at)
    if not c.is_space() { break }
    at += size
  }

  at
}
