// Finds every place where an old term or a protected phrase stands in a text.
import unicode
import ./glossary { Glossary }
import ./overlaps { Match, Span }
import ./phrase { Phrase }

pub type Index { phrases: List<Phrase> }

// Both lists are in the order that `overlaps.settle` needs, and their spans may overlap.
pub data Found { matches: List<Match> = [], protected: List<Span> = [] }

pub fn Index.new(glossary: Glossary) -> Index {
  var phrases = glossary.protected.map(text => Phrase.of_protected(text))
  for number, pair in glossary.pairs { phrases.push(Phrase.of_term(pair.old_term, number)) }

  // Of two terms that match at one position, the shorter is a prefix of the longer.
  phrases.sort_by(phrase => -phrase.folded.size)
  Index { phrases }
}

pub fn Index.find_all(self, text: Str) -> Found {
  var found = Found {}
  for (start, _) in unicode.char_indices(text) {
    for phrase in @phrases { found.add_if_matches(phrase, text, start) }
  }

  found
}

fn Found.add_if_matches(edit self, phrase: Phrase, text: Str, start: Size) {
  end = phrase.end_from(text, start) else return
  span = Span { start, end }
  match phrase.role {
    :term(pair) => @matches.push(Match { span, pair })
    :protected => @protected.push(span)
  }
}
