part of opening

spec fn Opening.stands_for(self, start: Sketch) -> Bool {
  opaque

  every text: List<u8> {
    if start.fits(text) { @fits(probe_of(first_marks(text))) }
  }
}

spec fn is_padded(window: [u8; size], bytes: [u8]) -> Bool {
  every i in 0..size { window[i] == sketch.byte_at(bytes, i) }
}

spec fn is_marked(longer: Sketch, before: Sketch, bits: u8) -> Bool {
  longer.bytes == before.bytes + [bits]
    and longer.mask == before.mask + [bits]
    and not longer.ends_in_letter
}

spec fn keeps_key(longer: Sketch, before: Sketch) -> Bool {
  longer.is_key_known()
    and longer.bytes.size > 0
    and (longer.is_key_whole() or not before.is_key_whole())
}

proof fn sketch_gives_probe(
  opening: Opening,
  start: Sketch,
  bytes: [u8; size],
  mask: [u8; size],
  text: [u8],
) {
  require start.is_key_known(), start.is_key_whole(), start.fits(text)
  require is_padded(bytes, start.bytes), is_padded(mask, start.mask)

  spec tail_start = sketch.key_size_of(bytes.load_le64(0))

  require opening.key == sketch.key_of(bytes.load_le64(0))
  require opening.tail
    == bytes.load_le64(tail_start) | (sketch.hash(opening.key) & sketch.spare_bits)
  require opening.mask == mask.load_le64(tail_start) | sketch.spare_bits

  claim opening.fits(probe_of(first_marks(text)))

  marks = first_marks(text)
  prove every i in 0..size { (marks[i] & mask[i]) == bytes[i] and (marks[i] & 0x40) == 0 } by {
    sketch.mark_has_bits(text, i)
  }

  end = 1 + (bytes[1..key_size].find_where(byte => byte >= token_start) else key_size - 1)
  prove every j in 1..end { bytes[j] < token_start }
  prove end <= start.bytes.size
  prove every i in 0..end { mask[i] == 0xff }
  sketch.same_key(marks, bytes, end)
  same_tail(marks, mask, bytes, tail_start, sketch.hash(opening.key))
}

proof fn same_tail(marks: [u8], mask: [u8], bytes: [u8], at: Int, hash: u64) {
  require 0 <= at <= min(marks.size, min(mask.size, bytes.size)) - 8
  require every i in at..at + 8 { (marks[i] & mask[i]) == bytes[i] and (marks[i] & 0x40) == 0 }

  spec spare = hash & sketch.spare_bits
  claim ((marks.load_le64(at) | spare) & (mask.load_le64(at) | sketch.spare_bits))
    == (bytes.load_le64(at) | spare)
}

// The text at `start` begins with this sketch, and then has the pattern's bytes from `done` on.
spec fn has_rest(so_far: Sketch, pattern: Pattern, done: Int, text: [u8], start: Int) -> Bool {
  is_utf8(text)
    and 0 <= start <= text.size - so_far.bytes.size
    and so_far.is_start_of(text[start..])
    and pattern.rest_end(done, text, start + so_far.bytes.size) is not none
}

spec fn fit_any(sketches: [Sketch], text: [u8]) -> Bool {
  any start in sketches { start.fits(text) }
}

// Every such text fits one of these sketches.
spec fn go_on_from(sketches: [Sketch], so_far: Sketch, pattern: Pattern, done: Int) -> Bool {
  opaque

  every text: List<u8> {
    every start in 0..text.size {
      if has_rest(so_far, pattern, done, text, start) { fit_any(sketches, text[start..]) }
    }
  }
}

proof fn joined_go_on(
  first: [Sketch],
  second: [Sketch],
  so_far: Sketch,
  pattern: Pattern,
  done: Int,
) {
  require go_on_from(first, so_far, pattern, done) or go_on_from(second, so_far, pattern, done)
  claim go_on_from(first + second, so_far, pattern, done)
}

proof fn token_follows(whole: Sketch, so_far: Sketch, pattern: Pattern) {
  require is_marked(whole, so_far, token_start)
  claim go_on_from([whole], so_far, pattern, pattern.folded.size)

  prove every text: List<u8> {
    every start in 0..text.size {
      if has_rest(so_far, pattern, pattern.folded.size, text, start) {
        fit_any([whole], text[start..])
      }
    }
  } by {
    sketch.edge_is_token(text, start, start + so_far.bytes.size)
    sketch.mark_has_bits(text[start..], so_far.bytes.size)
  }
}

proof fn gap_goes_on(
  rest: [Sketch],
  wide: Sketch,
  one_byte: Sketch,
  so_far: Sketch,
  pattern: Pattern,
  done: Int,
) {
  require is_marked(one_byte, so_far, token_start), is_marked(wide, one_byte, sketch.gap_like)
  require chars.is_char_at(pattern.folded, done), pattern.is_gap_at(done)
  require go_on_from(rest, one_byte, pattern, done + 1)
  claim go_on_from(rest + [wide], so_far, pattern, done)

  prove every text: List<u8> {
    every start in 0..text.size {
      if has_rest(so_far, pattern, done, text, start) { fit_any(rest + [wide], text[start..]) }
    }
  } by {
    gap_fits(wide, one_byte, so_far, pattern, done, text, start)
  }
}

proof fn gap_fits(
  wide: Sketch,
  one_byte: Sketch,
  so_far: Sketch,
  pattern: Pattern,
  done: Int,
  text: [u8],
  start: Int,
) {
  require is_marked(one_byte, so_far, token_start), is_marked(wide, one_byte, sketch.gap_like)
  require chars.is_char_at(pattern.folded, done),
    pattern.is_gap_at(done),
    has_rest(so_far, pattern, done, text, start)
  claim wide.fits(text[start..]) or has_rest(one_byte, pattern, done + 1, text, start)

  (view, offset, at) = (text[start..], so_far.bytes.size, start + so_far.bytes.size)
  if sketch.starts_letter(text, at) { sketch.common_char_is_in_word(chars.char_in(text, at)) }
  sketch.mark_has_bits(view, offset)
  sketch.mark_has_bits(view, offset + 1)
  if '>' < sketch.byte_at(text, at + 1) < 0x80 {
    prove pattern.rest_end(done, text, at) == pattern.rest_end(done + 1, text, at + 1)
  }
}

proof fn char_goes_on(all: [Sketch], forms: [Sketch], so_far: Sketch, pattern: Pattern, done: Int) {
  require chars.is_char_at(pattern.folded, done), not pattern.is_gap_at(done)
  require every form: Char {
    if pattern.accepts(chars.char_in(pattern.folded, done), form) {
      any longer in forms { longer.adds(so_far, form) }
    }
  }

  spec later = done + chars.size_at(pattern.folded, done)

  require every longer in forms { go_on_from(all, longer, pattern, later) }

  claim go_on_from(all, so_far, pattern, done)

  prove every text: List<u8> {
    every start in 0..text.size {
      if has_rest(so_far, pattern, done, text, start) { fit_any(all, text[start..]) }
    }
  } by {
    at = start + so_far.bytes.size
    form = chars.char_in(text, at)
    prove chars.is_char_at(text, at) and pattern.accepts(chars.char_in(pattern.folded, done), form)
    prove every longer in forms {
      if longer.adds(so_far, form) { fit_any(all, text[start..]) }
    } by {
      sketch.char_fits(longer, so_far, form, text[start..])
    }
  }
}

proof fn sketches_cover(openings: [Opening], sketches: [Sketch], pattern: Pattern) {
  require go_on_from(sketches, Sketch {}, pattern, 0)
  require every start in sketches {
    any opening in openings { opening.stands_for(start) }
  }

  claim cover(openings, pattern)
}
