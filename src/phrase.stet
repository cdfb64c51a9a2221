// An old term or a protected phrase, and whether it stands at one position of a text.
import unicode
import ./letters

pub type Role = term(pair: Size) | protected
pub type Phrase { pub readonly folded: Text, pub readonly role: Role }

pub fn Phrase.of_term(term: Str, pair: Size) -> Phrase {
  Phrase { folded: letters.fold_text(term), role: :term(pair) }
}

pub fn Phrase.of_protected(text: Str) -> Phrase {
  Phrase { folded: letters.fold_text(unicode.words(text).join(" ")), role: :protected }
}

// A space in a protected phrase stands for any white space, so wrapping a line can't expose it.
pub fn Phrase.is_gap(self, c: Char) -> Bool { c == ' ' and @role is :protected }

// Returns where the phrase ends, if it starts at `start` and has a word's edge at both ends.
pub fn Phrase.end_from(self, text: [u8], start: Size) -> Size? {
  require start < text.size

  // Bytes that are the same need no folding. A gap at their end may go on in the text.
  var done: Size = @folded.bytes.common_prefix(text[start..]).size
  while 0 < done < @folded.size
      and (letters.is_continuation_byte(@folded[done]) or @folded[done - 1] == ' ') {
    done -= 1
  }

  var at = start + done
  while done < @folded.size {
    if at == text.size { return none }

    // ASCII only matches ASCII, so it's compared as bytes.
    if ' ' < text[at] < 128 {
      if text[at].lower_ascii() != @folded[done] { return none }
      (at, done) = (at + 1, done + 1)
      continue
    }

    (wanted, wanted_size) = letters.char_at(@folded, done)
    (c, size) = letters.char_at(text, at)
    if letters.fold(c) != wanted and not (@is_gap(wanted) and c.is_space()) { return none }
    (at, done) = (at + size, done + wanted_size)
    if @is_gap(wanted) { at = skip_spaces(text, at) }
  }

  if letters.is_word_edge(text, at) and letters.is_word_edge(text, start) { at } else { none }
}

fn skip_spaces(text: [u8], from: Size) -> Size {
  var at = from
  while at < text.size {
    (c, size) = letters.char_at(text, at)
    if not c.is_space() { break }
    at += size
  }

  at
}
