// Finds every place where an old term or a protected phrase stands in a text.
//
// Each stage costs more than the last, and sees far fewer positions:
// 1. The prefilter's vector lookups say which groups of phrases may start at each position.
// 2. The position is kept if one of those groups has a phrase with its first word.
// 3. Those phrases' first 16 bytes are compared with the text, eight at a time.
// 4. `Phrase.end_from` decides. It's the only stage that can accept a match.
import ./first_word
import ./glossary { Glossary }
import ./letters
import ./overlaps { Match, Span }
import ./phrase { Phrase }
import ./prefilter { Chunk, Offset, Prefilter, chunk_size, lookahead }

// Most slots are left empty, so that few other words land in a phrase's slot.
const slots_per_phrase = 16

// A phrase's first bytes, and a mask of the bits that a text has to share with them.
type Opening { bytes: [u64; 2], mask: [u64; 2] }

type Entry { opening: Opening, group_bit: u32, phrase: Phrase }

// A hash table of the phrases, by their first words.
pub type Index {
  prefilter: Prefilter,
  slot_shift: SlotShift,
  slot_groups: List<u32>,   // the groups of each slot's entries
  slot_starts: List<Size>,  // where each slot's entries start, and where the last one's end
  entries: List<Entry>,     // by slot, and then longest first
}

type SlotShift = Int where 1 <= it < 64

// Both lists are in the order that `overlaps.settle` needs, and their spans may overlap.
pub data Found { matches: List<Match> = [], protected: List<Span> = [] }

pub fn Index.new(glossary: Glossary) -> Index {
  var phrases = glossary.protected.map(text => Phrase.of_protected(text))
  for number, pair in glossary.pairs { phrases.push(Phrase.of_term(pair.old_term, number)) }

  slot_bits = ((phrases.size + 1) * slots_per_phrase).bit_width()
  var index = Index {
    prefilter: Prefilter(),
    slot_shift: 64 - slot_bits,
    slot_groups: List.filled(1 << slot_bits, u32(0)),
    slot_starts: List.filled((1 << slot_bits) + 1, Size(0)),
    entries: [],
  }

  // Of two terms that match at one position, the shorter is a prefix of the longer.
  phrases.sort_by(phrase => (index.slot_of(phrase), -phrase.folded.size))
  groups = groups_by_prefix(phrases)
  for phrase in take phrases {
    group = groups.get(prefix_of(phrase)) else panic("every prefix has a group")
    group_bit = u32(1) << group
    slot = index.slot_of(phrase)
    index.prefilter.add(phrase, group)
    index.slot_groups[slot] |= group_bit
    index.slot_starts[slot + 1] += 1
    index.entries.push(Entry { opening: Opening(phrase), group_bit, phrase })
  }

  for slot in 1..index.slot_starts.size { index.slot_starts[slot] += index.slot_starts[slot - 1] }
  index
}

fn prefix_of(phrase: Phrase) -> [u8] { phrase.folded.bytes.first_items(prefilter.prefix_size) }

// A group lets through every mix of its phrases' bytes, so it's best if they're alike. This splits
// the prefixes evenly, in sorted order.
fn groups_by_prefix(phrases: [Phrase]) -> Map<List<u8>, prefilter.Group> {
  var prefixes: List<List<u8>> = phrases.map(phrase => copy prefix_of(phrase))
  prefixes.sort()
  prefixes.dedup()

  var groups = Map<List<u8>, prefilter.Group>()
  for rank, prefix in prefixes {
    groups[prefix] = rank * prefilter.group_count / prefixes.size
  }

  groups
}

// It stops at a gap or a character outside ASCII, after which a match's bytes needn't line up.
fn Opening.new(phrase: Phrase) -> Opening {
  var bytes = [u8(0); lookahead], mask = [u8(0); lookahead]
  for i, byte in phrase.folded.bytes.first_items(lookahead) {
    if byte >= 128 or phrase.is_gap(Char(byte)) { break }
    bytes[i] = byte
    mask[i] = if byte.is_letter() { ~u8(0x20) } else { 0xff }
  }

  Opening {
    bytes: [bytes.load_le64(0), bytes.load_le64(8)],
    mask: [mask.load_le64(0), mask.load_le64(8)],
  }
}

inline fn Opening.fits(self, first: u64, second: u64) -> Bool {
  (((first ^ @bytes[0]) & @mask[0]) | ((second ^ @bytes[1]) & @mask[1])) == 0
}

inline fn Index.slot_at(self, text: Str, start: Size, first_bytes: u64) -> Int {
  Int(first_word.hash(text, start, first_bytes) >> @slot_shift)
}

fn Index.slot_of(self, phrase: Phrase) -> Int {
  @slot_at(phrase.folded, 0, concat([phrase.folded, [0; 8]]).load_le64(0))
}

pub fn Index.find_all(self, text: Str) -> Found {
  var found = Found {}, chunk = Chunk(), kept = [u16(0); chunk_size]
  for start in 0..text.size by chunk_size {
    @prefilter.scan(text, start, edit chunk)
    kept_count = @keep_known_words(text, start, chunk, edit kept)
    for offset in kept[..kept_count] { @try_phrases(text, start, chunk, offset, edit found) }
  }

  found
}

// Copies the candidates that pass stage 2 to `kept`, and returns how many there are. It writes each
// one and then decides whether to count it, since a branch would often be mispredicted.
fn Index.keep_known_words(self, text: Str, start: Size, chunk: Chunk, edit kept: [u16]) -> Size {
  var count: Size = 0
  for offset in chunk.candidates() {
    first_bytes = chunk.bytes_at(offset, 0)

    // The prefilter only knows the edges of ASCII words, and other words are slow to hash.
    if u8.wrap(first_bytes) >= 128 and not letters.is_word_edge(text, start + offset) { continue }
    slot = @slot_at(text, start + offset, first_bytes)
    kept[count] = offset
    count += Int((@slot_groups[slot] & chunk.groups_at(offset)) != 0)
  }

  count
}

inline fn Index.try_phrases(
  self,
  text: Str,
  start: Size,
  chunk: Chunk,
  offset: Offset,
  edit found: Found,
) {
  first = chunk.bytes_at(offset, 0)
  second = chunk.bytes_at(offset, 1)
  groups = chunk.groups_at(offset)
  slot = @slot_at(text, start + offset, first)
  for entry in @entries[@slot_starts[slot]..@slot_starts[slot + 1]] {
    if ((groups & entry.group_bit) != 0) & entry.opening.fits(first, second) {
      found.add_if_matches(entry.phrase, text, start + offset)
    }
  }
}

fn Found.add_if_matches(edit self, phrase: Phrase, text: Str, start: Size) {
  end = phrase.end_from(text, start) else return
  span = Span { start, end }
  match phrase.role {
    :term(pair) => @matches.push(Match { span, pair })
    :protected => @protected.push(span)
  }
}
