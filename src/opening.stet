// The ways in which a phrase's sketch can begin.
part proofs/opening

import ./chars
import ./phrase { Phrase }
import ./rules { Pattern }
import ./sketch { Sketch, key_size, token_start }

const tail_size = 8
pub const size = key_size + tail_size

// What a text's sketch has to have after the key, in the bits of `mask`. The sketch's spare bits
// hold some of the key's hash, to tell apart the groups that share a slot.
pub data Opening { key: u64, tail: u64, mask: u64, phrase: Size }

// What's looked up for a position, from the first `size` bytes of the sketch there.
pub spec data Probe { key: u64, tail: u64 }

pub spec fn probe_of(marks: [u8]) -> Probe {
  opaque

  if marks.size != size { return Probe { key: 0, tail: 0 } }
  key = sketch.key_of(marks.load_le64(0))
  tail = marks.load_le64(sketch.key_size_of(marks.load_le64(0)))
  Probe { key, tail: tail | (sketch.hash(key) & sketch.spare_bits) }
}

pub spec fn first_marks(text: [u8]) -> [u8] {
  opaque

  claim result.size == size and every i, mark in result { mark == sketch.mark_at(text, i) }

  range_list(0, size).map(i => sketch.mark_at(text, i))
}

pub spec fn Opening.fits(self, probe: Probe) -> Bool {
  probe.key == @key and (probe.tail & @mask) == @tail
}

// Wherever the pattern stands, the text fits one of the openings.
pub spec fn cover(openings: [Opening], pattern: Pattern) -> Bool {
  opaque

  every text: List<u8> {
    every start in 0..text.size {
      if is_utf8(text) and pattern.end_from(text, start) is not none {
        any opening in openings { opening.fits(probe_of(first_marks(text[start..]))) }
      }
    }
  }
}

pub fn list_for(phrase: Phrase, number: Size) -> List<Opening> {
  claim cover(result, phrase.pattern()) and every opening in result { opening.phrase == number }

  sketches = sketches_from(phrase, 0, Sketch {})
  var openings = List<Opening>()
  for start in sketches { openings.push_unique(Opening(start, number)) }

  proof sketches_cover(openings, sketches, phrase.pattern())
  openings
}

// Returns the ways in which the sketch can go on, from the phrase's byte `done`. Most phrases have
// just one, but a gap, a letter or an apostrophe can have several. Each of those in the key is
// followed further. After the key only the usual one is, and the others stop there.
fn sketches_from(phrase: Phrase, done: Size, so_far: Sketch) -> List<Sketch> {
  proved require so_far.is_key_known() and (done == 0 or so_far.bytes.size > 0)
  claim every start in result { start.is_key_known() and start.is_key_whole() }
  claim go_on_from(result, so_far, phrase.pattern(), done)

  if so_far.bytes.size >= size { return [so_far] }

  // A token starts right after a phrase.
  if done == phrase.folded.size {
    whole = marked(so_far, token_start)
    proof token_follows(whole, so_far, phrase.pattern())
    return [whole]
  }

  // A gap is usually one byte. Any other's second byte is a `>`, or part of white space or of an
  // invisible character.
  (c, char_size) = chars.char_at(phrase.folded, done)
  if phrase.is_gap(c) {
    one_byte = marked(so_far, token_start)
    wide = marked(one_byte, sketch.gap_like)
    var all = sketches_from(phrase, done + 1, one_byte)
    proof gap_goes_on(all, wide, one_byte, so_far, phrase.pattern(), done)
    all.push(wide)
    return all
  }

  var all = List<Sketch>()
  forms = with_each(so_far, phrase.forms_of(c))
  for number, longer in forms {
    var more: List<Sketch> = [longer]
    if number == 0 or not so_far.has_whole_key() {
      more = sketches_from(phrase, done + char_size, longer)
    }

    proof joined_go_on(all, more, longer, phrase.pattern(), done + char_size)

    all.append(more)
  }

  proof char_goes_on(all, forms, so_far, phrase.pattern(), done)
  all
}

fn marked(take so_far: Sketch, bits: u8) -> Sketch {
  claim is_marked(result, so_far, bits)

  var longer = so_far
  longer.add_marks(bits)
  longer
}

// The first form's comes first.
fn with_each(so_far: Sketch, forms: [Char]) -> List<Sketch> {
  proved require so_far.is_key_known()
  claim every form in forms {
    any longer in result { longer.adds(so_far, form) }
  }

  claim every longer in result { keeps_key(longer, so_far) }

  var all = List<Sketch>()
  for form in forms {
    var longer = so_far
    longer.add(form)
    all.push_unique(longer)
  }

  all
}

fn Opening.new(start: Sketch, phrase: Size) -> Opening {
  proved require start.is_key_known() and start.is_key_whole()
  claim result.stands_for(start) and result.phrase == phrase

  var bytes = [u8(0); size], mask = [u8(0); size]
  for i in 0..min(start.bytes.size, size) { (bytes[i], mask[i]) = (start.bytes[i], start.mask[i]) }

  key = sketch.key_of(bytes.load_le64(0))
  tail_start = sketch.key_size_of(bytes.load_le64(0))
  opening = Opening {
    key,
    tail: bytes.load_le64(tail_start) | (sketch.hash(key) & sketch.spare_bits),
    mask: mask.load_le64(tail_start) | sketch.spare_bits,
    phrase,
  }

  prove every text: List<u8> {
    if start.fits(text) { opening.fits(probe_of(first_marks(text))) }
  } by {
    sketch_gives_probe(opening, start, bytes, mask, text)
  }

  opening
}
