// Carries capitalization over from the text that was found to its replacement.
import unicode
import ./glossary { Term }

pub type Style = as_written | lower | sentence | title | upper

// Returns how `found` differs from the old term that it matched, as the glossary spells that.
pub fn style_of(found: Str, old_term: Str) -> Style {
  claim never panics
  claim terminates

  if found == old_term { return :as_written }
  capitals = count_chars(found, is_capital)
  if capitals == 0 { return :lower }
  if capitals > 1 and count_chars(found, unicode.is_lower) == 0 { return :upper }
  if is_title(found) and later_capitals(found) > later_capitals(old_term) { return :title }
  if has_capital_after_letter(found.cut(' ').0) { return :as_written }
  if is_capitalized(found) and not is_capitalized(old_term) { :sentence } else { :as_written }
}

pub fn apply(style: Style, term: Str) -> Text {
  var words: List<Text> = term.split(' ').map(word => copy word)
  for index, edit word in words {
    match style {
      :as_written => {}
      :lower => if not has_own_capitals(word) { word = unicode.lower(word) }
      :sentence => if index == 0 { word = capitalize(word) }
      :title => word = capitalize(word)
      :upper => word = unicode.upper(word)
    }
  }

  words.join(" ")
}

// This is how claims name `apply`'s answer, which a proof can't take for granted, as it may not fit
// in memory.
pub fn styled_term(style: Style, term: Term) -> Term? { Term.of(apply(style, term)) }

fn count_chars(text: Str, is_counted: fn(Char) -> Bool) -> Int {
  var count = 0
  for c in text.chars { count += Int(is_counted(c)) }
  count
}

fn is_capital(c: Char) -> Bool {
  unicode.is_upper(c) or unicode.category(c) is :titlecase_letter
}

// Returns the first letter or digit, and its offset.
fn initial(text: Str) -> (Size, Char)? {
  for (at, c) in unicode.char_indices(text) {
    if unicode.is_letter(c) or unicode.is_digit(c) { return (at, c) }
  }

  none
}

fn is_capitalized(text: Str) -> Bool { initial(text) is some((_, c)) and is_capital(c) }

// Returns true for a name such as WiFi or API, whose first capital doesn't show a sentence's start.
fn has_capital_after_letter(word: Str) -> Bool {
  var is_after_letter = false
  for c in word.chars {
    if is_after_letter and is_capital(c) { return true }
    is_after_letter = unicode.is_letter(c)
  }

  false
}

// Returns true if no word begins with a small letter.
fn is_title(text: Str) -> Bool {
  not text.split(' ').any(word => initial(word) is some((_, c)) and unicode.is_lower(c))
}

// Counts the capitalized words after the first word.
fn later_capitals(text: Str) -> Int {
  rest = text.cut(' ').1 else return 0
  rest.split(' ').list().count(is_capitalized)
}

// Returns true for a name such as iPhone, GitHub or API, whose capitals are part of its spelling.
fn has_own_capitals(word: Str) -> Bool { count_chars(word, is_capital) > Int(is_capitalized(word)) }

fn capitalize(word: Str) -> Text {
  if has_own_capitals(word) { return word }
  (at, c) = initial(word) else return word
  "{word[..at]}{unicode.title_char(c)}{word[at + c.utf8_size()..]}"
}
