// An old term or a protected phrase, and whether it stands at one position of a text.
part readings, proofs/phrase

import masks
import unicode
import cpu/simd512
import ./chars { bytes_of, char_in, is_char_at, size_at }
import ./edges
import ./entities
import ./glossary { Glossary }
import ./letters
import ./rules { Gap, Pattern }

pub type Role = term(pair: Size) | protected

const window_size = 64
type Window = [u8; window_size]

// `small` is the start of `folded`, and `capital` is the same with most of its letters in capitals.
pub type Phrase {
  pub readonly folded: Text,
  pub readonly role: Role,
  is_markdown: Bool,
  small: Window,
  capital: Window,
}
  claim @folded.size > 0 and is_window_of(@small, @folded)
  claim every at in 0..@folded.size {
    if is_char_at(@folded, at) {
      is_usual_at(@folded, @role, at) and has_capital_at(@capital, @folded, at)
    }
  }

pub spec fn Phrase.pattern(self) -> Pattern {
  claim result.begins_with_char()

  Pattern { folded: @folded.bytes, is_protected: @role is :protected, is_markdown: @is_markdown }
}

fn Phrase.new(text: Str, role: Role, is_markdown: Bool) -> Phrase {
  require text.size > 0
  claim result.folded.bytes == letters.folded_from(text, 0) and result.role == role
  claim result.is_markdown == is_markdown

  folded = letters.fold_text(text)
  var capitals = "", at: Size = 0
  while at < folded.size {
    invariant capitals.size == at
    invariant every i in 0..at {
      if is_char_at(folded, i) {
        is_usual_at(folded, role, i)
          and i + size_at(folded, i) <= at
          and has_capital_at(capitals, folded, i)
      }
    }

    (c, size) = chars.char_at(folded, at)
    if c == ' '
        and role is :protected
        and (at == 0 or letters.is_space_or_invisible(chars.char_at(folded, at + 1).0)) {
      panic("a gap is between two words")
    }

    proof letters.folded_stays(text, 0, at)
    capitals.push_char(usual_capital(c))

    at += size
  }

  capital = window_of(capitals)

  Phrase { small: window_of(folded), capital, folded, role, is_markdown }
}

// Returns a folded letter's capital, if both have one byte or both have two, and else the letter.
fn usual_capital(c: Char) -> Char {
  claim never panics
  claim terminates
  claim bytes_of(result).size == bytes_of(c).size
  claim result == c or (letters.fold(result) == c and bytes_of(c).size <= 2)

  capital = unicode.upper_char(c)
  is_alike = letters.fold(capital) == c and capital.utf8_size() == c.utf8_size()
  if is_alike and c.utf8_size() <= 2 { capital } else { c }
}

fn window_of(bytes: [u8]) -> Window {
  claim is_window_of(result, bytes)

  var window = [u8(0); window_size]
  for i, byte in bytes.first_items(window_size) { window[i] = byte }
  window
}

pub fn Phrase.of_term(term: Str, pair: Size, is_markdown: Bool = false) -> Phrase {
  Phrase(term, :term(pair), is_markdown)
}

// Returns none if the text has no words.
pub fn Phrase.of_protected(text: Str) -> Phrase? {
  Phrase(try glossary.single_spaced(text), :protected, false)
}

pub spec fn Phrase.is_from(self, terms: Glossary) -> Bool {
  match @role {
    :term(number) => terms.pairs.get(number) is some(pair)
      and rules.term_pattern(pair, terms.is_markdown) == @pattern()
    :protected => any text in terms.protected { rules.protected_pattern(text) == @pattern() }
  }
}

// These are all of the glossary's phrases, and no others.
pub spec fn are_phrases_of(terms: Glossary, phrases: [Phrase]) -> Bool {
  (every phrase in phrases { phrase.is_from(terms) })
    and (every pair in 0..terms.pairs.size {
      any phrase in phrases { phrase.role is :term(number) and number == pair }
    })
    and every text in terms.protected {
      if rules.protected_pattern(text) is some(pattern) {
        any phrase in phrases { phrase.pattern() == pattern }
      }
    }
}

// The terms come first, so a term's number is its pair's.
pub fn list_all(terms: Glossary) -> List<Phrase> {
  claim are_phrases_of(terms, result)
  claim every number, phrase in result {
    if phrase.role is :term(pair) { pair == number }
  }

  var phrases = List<Phrase>()
  for number, pair in terms.pairs {
    invariant phrases.size == number
    invariant every i, phrase in phrases { phrase.role == :term(i) and phrase.is_from(terms) }

    phrases.push(Phrase.of_term(pair.old_term, number, terms.is_markdown))
  }

  for at, text in terms.protected {
    invariant every i in 0..at {
      if rules.protected_pattern(terms.protected[i]) is some(pattern) {
        any phrase in phrases { phrase.pattern() == pattern }
      }
    }

    phrases.push(Phrase.of_protected(text) else continue)
  }

  phrases
}

// A space in a protected phrase stands for any white space, so wrapping a line can't expose it.
pub fn Phrase.is_gap(self, c: Char) -> Bool { c == ' ' and @role is :protected }

fn Phrase.accepts(self, wanted: Char, found: Char) -> Bool {
  claim result == @pattern().accepts(wanted, found)

  letters.fold(found) == wanted or (@is_either_apostrophe(wanted) and letters.is_apostrophe(found))
}

fn Phrase.is_either_apostrophe(self, c: Char) -> Bool {
  @role is :protected and letters.is_apostrophe(c)
}

// Returns every character that matches one of the phrase's, starting with itself.
pub fn Phrase.forms_of(self, wanted: Char) -> List<Char> {
  claim every form: Char {
    if @pattern().accepts(wanted, form) { result.has(form) }
  }

  var forms = letters.cases_of(wanted)
  if @is_either_apostrophe(wanted) {
    forms.push(if wanted == '’' { '\'' } else { '’' })
  }

  forms
}

fn Phrase.may_start(self, text: [u8], at: Size) -> Bool {
  claim result == @pattern().may_start(text, at)

  if @role is :term(_) {
    if @is_markdown and entities.splits_one(text, at) { return false }
    return edges.is_term_edge(text, at) or (@is_markdown and edges.is_after_emphasis(text, at))
  }

  edges.is_phrase_start(text, at)
}

fn Phrase.may_end(self, text: [u8], at: Size) -> Bool {
  claim result == @pattern().may_end(text, at)

  if @role is :term(_) {
    if @is_markdown and entities.splits_one(text, at) { return false }
    return edges.is_term_edge(text, at) or (@is_markdown and edges.is_before_emphasis(text, at))
  }

  edges.is_phrase_end(text, at)
}

// Returns where the phrase ends, if it stands at `start`.
pub fn Phrase.end_from(self, text: [u8], start: Size) -> Size? {
  require start < text.size
  claim result == @pattern().end_from(text, start)

  @end_after(text, start, 0)
}

// Like `end_from`, but one vector passes over the start that's spelled in a usual way.
pub fn Phrase.quick_end_from(self, text: [u8], start: Size) -> Size? {
  require start < text.size
  claim result == @pattern().end_from(text, start)

  if start + window_size > text.size { return @end_from(text, start) }
  usual = @count_usual_bytes(text[start..])
  var done: Size = min(usual, @folded.size)

  // A character may be only half compared, and a gap may go on in the text.
  while 0 < done < @folded.size
      and (chars.is_continuation_byte(@folded[done]) or @folded[done - 1] == ' ') {
    done -= 1
  }

  proof usual_start_matches(self, text, start, 0, done)
  @end_after(text, start, done)
}

// A character's bytes all have to be from the same one of the two spellings.
simd fn Phrase.count_usual_bytes(self, text: [u8]) -> Size {
  require text.size >= window_size
  claim result <= window_size and every k in 0..result { is_usual_byte(self, text, 0, k) }

  simd512.enable()
  small = masks.bitmask_x64(k => text[k] == @small[k])
  capital = masks.bitmask_x64(k => text[k] == @capital[k])
  inner = masks.bitmask_x64(k => chars.is_continuation_byte(text[k]))
  unmixed = (small & (small <<% 1)) | (capital & (capital <<% 1))
  unusual = ~(small | capital) | (inner & ~unmixed)

  masks.first_set_bit(unusual)
}

// The phrase's first `matched` bytes are known to match as many in the text.
fn Phrase.end_after(self, text: [u8], start: Size, matched: Size) -> Size? {
  proved require @pattern().rest_end(matched, text, start + matched)
    == @pattern().rest_end(0, text, start)
  claim result == @pattern().end_from(text, start)

  var at = start + matched, done = matched
  while done < @folded.size {
    invariant @pattern().rest_end(done, text, at) == @pattern().rest_end(0, text, start)

    if at == text.size { return none }

    // But for white space and the apostrophe, ASCII only matches ASCII, so it's compared as bytes.
    if ' ' < text[at] < 128 and text[at] != '\'' {
      proof letters.ascii_folds(char_in(text, at))
      if text[at].lower_ascii() != @folded[done] { return none }
      (at, done) = (at + 1, done + 1)
      continue
    }

    (wanted, wanted_size) = chars.char_at(@folded, done)
    (c, size) = chars.char_at(text, at)
    if @is_gap(wanted) {
      if not letters.is_space_or_invisible(c) { return none }
      end = chars.skip_spaces(text, at)
      if text.get(end) == '>' or edges.has_invisible(text, end) {
        return if @may_start(text, start) { @furthest_end(done, text, at) } else { none }
      }

      proof rules.gap_takes_spaces(@pattern(), done, text, at, :empty)
      at = end
    } else {
      if not @accepts(wanted, c) { return none }
      at += size
    }

    done += wanted_size
  }

  if @may_end(text, at) and @may_start(text, start) { at } else { none }
}
