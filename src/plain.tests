// A plain search that tries every term at every position, as a model of the rewriter. It's written
// from the rules in README.md and NOTES.md, and calls neither the program's code nor Unicode's
// tables. So it knows only ASCII and the characters that are listed here.
import ./glossary { Pair }
import ./plain_markup

pub data PlainResult { text: Text, counts: List<Int> }

// Each of these is a small letter, its capital, and any other small form.
const letters: List<Text> = ["éÉ", "яЯ", "ßẞ", "σΣς", "𐐨𐐀"]

// These match only themselves. The second capital is the Kelvin sign.
const lone_capitals = "İ\u{212a}"
const lone_small_letters = "ıſ"

const accents = "\u{301}"
const joiners = "\u{ad}\u{200c}\u{200d}"

// These belong to the character before them, but aren't part of a word: an emoji's last character,
// a Thai vowel sign, and a kana's voicing mark.
const other_marks = "\u{fe0f}\u{e31}\u{3099}"

const invisibles = "\u{ad}\u{200b}\u{200c}\u{200d}\u{fe0f}"

fn is_in(chars: Str, c: Char) -> Bool { chars.char_list().has(c) }

fn forms_of(c: Char) -> List<Char> {
  if c is 'a'..='z' | 'A'..='Z' { return [Char(u8(Int(c) | 0x20)), Char(u8(Int(c) & 0x5f))] }

  if letters.first_where(forms => is_in(forms, c)) is some(forms) { forms.char_list() } else { [c] }
}

fn small_of(c: Char) -> Char { forms_of(c)[0] }
pub fn capital_of(c: Char) -> Char { forms_of(c).get(1) else c }
fn is_capital(c: Char) -> Bool { forms_of(c).get(1) == c or is_in(lone_capitals, c) }

fn is_small(c: Char) -> Bool {
  (forms_of(c).size > 1 and not is_capital(c)) or is_in(lone_small_letters, c)
}

fn is_in_word(c: Char) -> Bool {
  c is '_' | '0'..='9' or is_small(c) or is_capital(c) or is_in(accents, c) or is_in(joiners, c)
}

// Returns whether a match may start or end before each character, and at the end.
fn edges_of(text: [Char]) -> List<Bool> {
  List.filled_by(text.size + 1, at => {
    if at == 0 or at == text.size { return true }
    if is_in(accents, text[at]) or is_in(other_marks, text[at]) { return false }
    not (is_in_word(text[at - 1]) and is_in_word(text[at]))
  })
}

// Returns whether a term may start or end at each of those places. The text is in small letters.
fn term_edges_of(text: [Char], is_edge: [Bool]) -> List<Bool> {
  var is_term_edge = copy is_edge
  for at in 1..text.size - 1 {
    if (text[at - 1], text[at], text[at + 1]) is ('n', '\'' | '’', 't')
        | ('0'..='9', '.', '0'..='9') {
      is_term_edge[at..at + 2].fill(false)
    }
  }

  is_term_edge
}

// Returns those edges, less any that are inside an entity.
fn outside_entities(text: [Char], is_edge: [Bool]) -> List<Bool> {
  var is_outside = copy is_edge
  for start, first in text {
    if first != '&' { continue }
    name = text[start + 1..start + 1 + (text[start + 1..].find(';') else 0)]
    if 2 <= name.size <= 31 and name.all(c => c is 'a'..='z' | '0'..='9' | '#') {
      is_outside[start + 1..start + name.size + 2].fill(false)
    }
  }

  is_outside
}

// Returns whether a term may start at each place, and whether it may end there, in Markdown.
fn with_emphasis(text: [Char], is_term_edge: [Bool]) -> (List<Bool>, List<Bool>) {
  var may_start = copy is_term_edge, may_end = copy is_term_edge, start = 0
  for run in text.chunks_by(c => c == '_') {
    end = start + run.size
    if run[0] == '_' {
      if start == 0 or not is_in_word(text[start - 1]) { may_start[end] = true }
      if end == text.size or not is_in_word(text[end]) { may_end[start] = true }
    }

    start = end
  }

  (may_start, may_end)
}

pub fn folded_chars(text: Str) -> List<Char> { text.char_list().map(small_of) }

// Returns true if this can stand between two words of a protected phrase.
fn is_gap(chars: [Char]) -> Bool {
  first_break = chars.find_where(c => c is '\n' | '\r') else chars.size
  chars.any(c => c.is_space()) and every at, c in chars {
    c.is_space() or is_in(invisibles, c) or (c == '>' and at > first_break)
  }
}

// Returns each place where the words can end, if they stand at `start` with gaps between them.
fn ends_of_words(text: [Char], start: Int, words: [List<Char>]) -> List<Int> {
  end = start + words[0].size
  if end > text.size or text[start..end] != words[0] { return [] }
  if words.size == 1 { return [end] }
  var ends = List<Int>(), next = end + 1
  while next < text.size and is_gap(text[end..next] + [' ']) {
    if is_gap(text[end..next]) { ends.append(ends_of_words(text, next, words[1..])) }
    next += 1
  }

  ends
}

fn loose_chars(text: Str) -> List<Char> { folded_chars(text.replace("’", "'")) }

fn is_visible(c: Char) -> Bool { not is_in(invisibles, c) }

// Returns the phrase's words, trimmed of invisible characters, except perhaps at the line's ends.
fn phrase_words(phrase: Str, keeps_ends: Bool) -> List<List<Char>> {
  line = loose_chars(phrase)
  parts = line.split_where(c => c.is_space())
  var words = List<List<Char>>()
  for number, part in parts {
    first = part.find_where(is_visible) else continue
    last = part.find_last_where(is_visible) else continue
    start = if keeps_ends and number == 0 { 0 } else { first }
    end = if keeps_ends and number == parts.size - 1 { part.size } else { last + 1 }
    words.push(copy part[start..end])
  }

  words
}

fn protected_chars(original: Str, is_edge: [Bool], phrases: [Text]) -> List<Bool> {
  text = loose_chars(original)
  may_start = List.filled_by(text.size, at => {
    before = text[..at].find_last_where(is_visible) else return true
    is_edge[at] or text[before] == '_' or edges_of([text[before], text[at]])[1]
  })

  may_end = List.filled_by(text.size + 1, at => {
    after = text[at..].first_where(is_visible) else return true
    is_edge[at] or after == '_' or edges_of([text[at - 1], after])[1]
  })

  var is_protected = List.filled(text.size, false)
  for words in phrases.flat_map(phrase => [
    phrase_words(phrase, false),
    phrase_words(phrase, true),
  ]) {
    for start in 0..text.size {
      if words.is_empty() or not may_start[start] { continue }
      for end in ends_of_words(text, start, words) {
        if may_end[end] { is_protected[start..end].fill(true) }
      }
    }
  }

  is_protected
}

fn is_letter(c: Char) -> Bool { c is '語' | 'カ' | 'ก' or is_small(c) or is_capital(c) }

// A word's initial is its first letter or digit.
fn find_initial(word: [Char]) -> Int? { word.find_where(c => c is '0'..='9' or is_letter(c)) }

fn has_initial(word: [Char], is_wanted: fn(Char) -> Bool) -> Bool {
  find_initial(word) is some(at) and is_wanted(word[at])
}

fn words_of(text: [Char]) -> List<[Char]> { text.split_where(c => c == ' ') }

fn count_later_capitals(text: [Char]) -> Int {
  words_of(text)[1..].count(word => has_initial(word, is_capital))
}

fn is_in_capitals(found: [Char], old_term: [Char]) -> Bool {
  found != old_term and found.count(is_capital) >= 2 and not found.any(is_small)
}

// Returns the new term in the case of the text that was found.
fn in_case_of(found: [Char], old_term: [Char], new_term: Str) -> Text {
  if found == old_term { return new_term }
  is_all_small = not found.any(is_capital)
  is_all_capitals = is_in_capitals(found, old_term)
  gains_first = has_initial(found, is_capital) and not has_initial(old_term, is_capital)
  gains_all = count_later_capitals(found) > count_later_capitals(old_term)
    and words_of(found).all(word => not has_initial(word, is_small))
  first_word = words_of(found)[0]
  is_name = any at in 1..first_word.size {
    is_letter(first_word[at - 1]) and is_capital(first_word[at])
  }

  if is_name and not (is_all_capitals or gains_all) { return new_term }

  var out = ""
  new_chars = new_term.char_list()
  for number, word in words_of(new_chars) {
    if number > 0 { out.add(" ") }
    initial = find_initial(word)
    has_own_capitals = any at, c in word { is_capital(c) and at != initial }
    for at, c in word {
      if is_all_capitals {
        out.add(if c == 'ß' { "SS" } else { "{capital_of(c)}" })
      } else if has_own_capitals or at != initial {
        out.push_char(c)
      } else if is_all_small {
        out.push_char(small_of(c))
      } else {
        out.push_char(if gains_all or (gains_first and number == 0) { capital_of(c) } else { c })
      }
    }
  }

  out
}

// Returns true if this can stand between an article and its term.
fn is_article_gap(gap: Str) -> Bool {
  spaces = gap.bytes[..gap.bytes.find_where(byte => "*_[".has(byte)) else gap.size]
  breaks = spaces.replace("\r\n", "\n").filter(byte => byte is not ' ' | '\t')
  not spaces.is_empty()
    and breaks is [] | ['\n']
    and gap.bytes[spaces.size..].all(byte => "*_[".has(byte))
}

fn text_of(chars: [Char]) -> Text { chars.map(c => "{c}").join("") }

// Returns the text from `from` up to a term, with the wanted article if it ends in one and a gap.
fn with_article(
  text: [Char],
  is_kept: [Bool],
  from: Int,
  to: Int,
  wanted: Str,
  is_all_capitals: Bool,
) -> Text {
  for start in from..to {
    if start > 0 and not (text[start - 1].is_space() or is_in("\u{feff}([\"“*>", text[start - 1])) {
      continue
    }

    for end in start + 1..min(start + 3, to) {
      found = text_of(text[start..end])
      if found.lower_ascii() is not "a" | "an" or is_kept[start..end].has(true) { continue }
      gap = text_of(text[end..to])
      if not is_article_gap(gap) { continue }
      added = if found == "A" and is_all_capitals { "N" } else { "n" }
      return text_of(text[from..start]) + (found + added)[..wanted.size] + gap
    }
  }

  text_of(text[from..to])
}

pub fn plain_rewrite(
  original: Str,
  pairs: [Pair],
  phrases: [Text],
  is_markdown: Bool = false,
) -> PlainResult {
  chars = original.char_list()
  text = folded_chars(original)
  terms = pairs.map(pair => folded_chars(pair.old_term))
  is_edge = edges_of(chars)
  is_protected = protected_chars(original, is_edge, phrases)
  is_markup = if is_markdown {
    plain_markup.markup_chars(chars)
  } else {
    List.filled(chars.size, false)
  }

  is_term_edge = term_edges_of(text, is_edge)
  (may_start, may_end) = if is_markdown {
    with_emphasis(text, outside_entities(text, is_term_edge))
  } else {
    (is_term_edge, is_term_edge)
  }

  is_kept = List.filled_by(chars.size, i => is_protected[i] or is_markup[i])
  var out = "", counts = List.filled(pairs.size, 0), at = 0, copied = 0
  while at < text.size {
    var best: Int? = none, longest = 0
    for number, term in terms {
      end = at + term.size
      if term.size > longest
          and end <= text.size
          and text[at..end] == term
          and may_start[at]
          and may_end[end]
          and not is_kept[at..end].has(true) {
        (best, longest) = (number, term.size)
      }
    }

    if best is some(number) {
      Pair { old_term, new_term, article } = pairs[number]
      found = chars[at..at + longest]
      if article is some(wanted) {
        is_all_capitals = is_in_capitals(found, old_term.char_list())
        out.add(with_article(chars, is_kept, copied, at, wanted.name, is_all_capitals))
      } else {
        out.add(text_of(chars[copied..at]))
      }

      out.add(in_case_of(found, old_term.char_list(), new_term))
      counts[number] += 1
      at += longest
      copied = at
    } else {
      at += 1
    }
  }

  PlainResult { text: out + text_of(chars[copied..]), counts }
}
