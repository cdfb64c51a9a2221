// A plain search that tries every term at every position, as a model of the rewriter. It calls none
// of the program's code. It knows only the characters that the tests generate, and doesn't carry
// case over, so the tests give it new terms that have no case.
import unicode

pub data PlainResult { text: Text, counts: List<Int> }

fn is_in_word(c: Char) -> Bool {
  c == '_' or c.is_digit() or (unicode.is_letter(c) and c != '語')
}

fn is_edge(text: [Char], at: Int) -> Bool {
  at == 0 or at == text.size or not (is_in_word(text[at - 1]) and is_in_word(text[at]))
}

fn folded_chars(text: Str) -> List<Char> { unicode.fold_simple(text).char_list() }

fn has_term_at(text: [Char], at: Int, term: [Char]) -> Bool {
  end = at + term.size
  end <= text.size and text[at..end] == term and is_edge(text, at) and is_edge(text, end)
}

// Returns where the words end, if they stand at `start` with white space between them.
fn end_of_words(text: [Char], start: Int, words: [List<Char>]) -> Int? {
  var at = start
  for index, word in words {
    gap_start = at
    while index > 0 and at < text.size and text[at].is_space() { at += 1 }
    if index > 0 and at == gap_start { return none }
    if at + word.size > text.size or text[at..at + word.size] != word { return none }
    at += word.size
  }

  if is_edge(text, start) and is_edge(text, at) { at } else { none }
}

fn protected_chars(text: [Char], phrases: [Text]) -> List<Bool> {
  var is_protected = List.filled(text.size, false)
  for phrase in phrases {
    words = unicode.words(phrase).map(folded_chars)
    for start in 0..text.size {
      if end_of_words(text, start, words) is some(end) { is_protected[start..end].fill(true) }
    }
  }

  is_protected
}

pub fn plain_rewrite(original: Str, pairs: [(Text, Text)], phrases: [Text]) -> PlainResult {
  chars = original.char_list()
  text = folded_chars(original)
  terms = pairs.map(pair => folded_chars(pair.0))
  is_protected = protected_chars(text, phrases)
  var out = "", counts = List.filled(pairs.size, 0), at = 0
  while at < text.size {
    var best: Int? = none, longest = 0
    for number, term in terms {
      if term.size > longest
          and has_term_at(text, at, term)
          and not is_protected[at..at + term.size].has(true) {
        (best, longest) = (number, term.size)
      }
    }

    if best is some(number) {
      out.add(pairs[number].1)
      counts[number] += 1
      at += longest
    } else {
      out.push_char(chars[at])
      at += 1
    }
  }

  PlainResult { text: out, counts }
}
