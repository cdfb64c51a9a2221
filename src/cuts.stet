// Where a text can be cut, so that its pieces can be rewritten separately with the same result.
//
// A cut is at the start of the white space between two words. No phrase can reach across it, unless
// the phrase has white space between those same two characters. Only the bytes near a position
// decide, so two cores that read different parts of a file agree on it.
import unicode
import ./glossary { Glossary }
import ./letters

const max_char_size = 4
const max_gap = 8
const gap_bytes = ascii_set(" \n\r")

// How many bytes decide, before a position and from it on.
pub const reach_back = max_char_size
pub const reach = max_gap + max_char_size

// The characters on the two sides of each gap in a phrase, folded.
pub type Cuts { joins: Set<(Char, Char)> }

pub fn Cuts.new(glossary: Glossary) -> Cuts {
  var cuts = Cuts { joins: Set() }
  for pair in glossary.pairs { cuts.add_joins(pair.old_term) }
  for phrase in glossary.protected { cuts.add_joins(phrase) }
  cuts
}

fn Cuts.add_joins(edit self, phrase: Str) {
  var last: Char? = none
  for word in unicode.words(phrase) {
    chars = letters.fold_text(word).char_list()
    if last is some(before) { @joins.add((before, chars[0])) }
    last = chars.last()
  }
}

// Returns the first cut that's at or after `from`, and before `to`. There's none in the last
// `reach` bytes. They needn't be UTF-8, and a cut never changes whether they are.
pub fn Cuts.find(self, bytes: [u8], from: Size, to: Size) -> Size? {
  end = min(to, bytes.size - reach)
  var at = max(from, 1)
  while at < end {
    at += try bytes[at..end].find_in(gap_bytes)
    if @is_cut(bytes, at) { return at }
    at = bytes[..end].skip(at, gap_bytes)
  }

  none
}

fn Cuts.is_cut(self, bytes: [u8], at: Size) -> Bool {
  var start = at - 1, end = at
  while start > max(at - reach_back, 0) and letters.is_continuation_byte(bytes[start]) {
    start -= 1
  }

  while end < at + max_gap and gap_bytes.has(bytes[end]) { end += 1 }
  (before, _) = bytes.decode_char(start) else return false
  (after, _) = bytes.decode_char(end) else return false
  not (before.is_space()
    or after.is_space()
    or @joins.has((letters.fold(before), letters.fold(after))))
}
