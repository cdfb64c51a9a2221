// Finds every place where an old term or a protected phrase stands in a text.
import ./glossary { Glossary }
import ./overlaps { Match, Span }
import ./phrase { Phrase }
import ./prefilter { Chunk, Prefilter }

type Entry { phrase: Phrase, group_bit: u32 }

pub type Index { prefilter: Prefilter, entries: List<Entry> }

// Both lists are in the order that `overlaps.settle` needs, and their spans may overlap.
pub data Found { matches: List<Match> = [], protected: List<Span> = [] }

pub fn Index.new(glossary: Glossary) -> Index {
  var phrases = glossary.protected.map(text => Phrase.of_protected(text))
  for number, pair in glossary.pairs { phrases.push(Phrase.of_term(pair.old_term, number)) }

  // Of two terms that match at one position, the shorter is a prefix of the longer.
  phrases.sort_by(phrase => -phrase.folded.size)

  groups = groups_by_prefix(phrases)
  var filter = Prefilter(), entries = List<Entry>()
  for phrase in take phrases {
    group = groups.get(prefix_of(phrase)) else panic("every prefix has a group")
    filter.add(phrase, group)
    entries.push(Entry { phrase, group_bit: u32(1) << group })
  }

  Index { prefilter: filter, entries }
}

fn prefix_of(phrase: Phrase) -> [u8] { phrase.folded.bytes.first_items(prefilter.prefix_size) }

// A group lets through every mix of its phrases' bytes, so it's best if they're alike. This splits
// the prefixes evenly, in sorted order.
fn groups_by_prefix(phrases: [Phrase]) -> Map<List<u8>, prefilter.Group> {
  var prefixes: List<List<u8>> = phrases.map(phrase => copy prefix_of(phrase))
  prefixes.sort()
  prefixes.dedup()

  var groups = Map<List<u8>, prefilter.Group>()
  for rank, prefix in prefixes {
    groups[prefix] = rank * prefilter.group_count / prefixes.size
  }

  groups
}

pub fn Index.find_all(self, text: Str) -> Found {
  var found = Found {}, chunk = Chunk()
  for start in 0..text.size by prefilter.chunk_size {
    @prefilter.scan(text, start, edit chunk)
    for offset in chunk.candidates() {
      groups = chunk.groups_at(offset)
      for entry in @entries {
        if (groups & entry.group_bit) != 0 {
          found.add_if_matches(entry.phrase, text, start + offset)
        }
      }
    }
  }

  found
}

fn Found.add_if_matches(edit self, phrase: Phrase, text: Str, start: Size) {
  end = phrase.end_from(text, start) else return
  span = Span { start, end }
  match phrase.role {
    :term(pair) => @matches.push(Match { span, pair })
    :protected => @protected.push(span)
  }
}
