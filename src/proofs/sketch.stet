part of sketch

spec fn marks_of(c: Char, is_after_letter: Bool) -> [u8] {
  claim result.size == bytes_of(c).size

  is_letter = is_common_char(c)
  range_list(0, bytes_of(c).size).map(i => {
    byte = bytes_of(c).get(i) else 0
    of_byte(
      byte,
      i == 0 and not (is_letter and is_after_letter),
      is_letter and byte >= 0xc0,
      is_letter and i == 1,
    )
  })
}

// A sketch that's made a character at a time is the text's.
pub proof fn char_fits(longer: Sketch, before: Sketch, c: Char, text: [u8]) {
  require longer.adds(before, c),
    before.is_start_of(text),
    appears_at(text, bytes_of(c), before.bytes.size)
  claim longer.is_start_of(text)

  (at, size) = (before.bytes.size, bytes_of(c).size)

  prove every i in 0..size {
    mark_at(text, at + i) == marks_of(c, before.ends_in_letter)[i]
  }

  prove every i in at..at + size {
    mark_at(text, i) == longer.bytes[i] and longer.mask[i] == 0xff
  }

  prove longer.fits(text)
}

pub proof fn mark_has_bits(text: [u8], at: Int) {
  claim (mark_at(text, at) & 0x40) == 0
  claim if is_token(text, at) { (mark_at(text, at) & token_start) == token_start }
  claim if byte_at(text, at) <= '>' or byte_at(text, at) >= 0x80 {
    (mark_at(text, at) & gap_like) == gap_like
  }
}

pub proof fn common_char_is_in_word(c: Char) {
  require is_common_char(c)
  claim letters.is_word_char(c) and not letters.is_space_or_invisible(c)

  prove every code in 0..0x800 { is_usual_char(Char.of(u32(code)) else ' ') }
}

spec fn is_usual_char(c: Char) -> Bool {
  not is_common_char(c) or (letters.is_word_char(c) and not letters.is_space_or_invisible(c))
}

// Every word's edge is between two tokens, wherever the sketch begins, and so is each side of an
// underscore or an invisible character.
pub proof fn edge_is_token(text: [u8], base: Int, at: Int) {
  require is_utf8(text), 0 <= base <= at <= text.size
  require edges.is_word_edge_spec(text, at)
    or text.get(at - 1) == '_'
    or text.get(at) == '_'
    or (is_char_at(text, at) and edges.has_invisible_spec(text, chars.step_back_spec(text, at)))
    or edges.has_invisible_spec(text, at)

  spec view = text[base..]
  claim is_token(view, at - base) and not is_first_of_two(view, at - base - 1)

  prove every i in base..text.size + 2 { byte_at(view, i - base) == byte_at(text, i) }
  if starts_letter(view, at - base) and ends_letter(view, at - base - 1) {
    start = if is_first_of_two(view, at - base - 2) { at - 2 } else { at - 1 }
    prove base <= start
      and at < text.size
      and starts_letter(text, start)
      and starts_letter(text, at)
    chars.next_char(text, start)
    common_char_is_in_word(char_in(text, start))
    common_char_is_in_word(char_in(text, at))
  }
}

// From a token on, a sketch doesn't depend on where it began.
pub proof fn sketch_restarts(text: [u8], start: Int, at: Int) {
  require 0 <= start <= text.size,
    at >= 0,
    is_token(text, start),
    not is_first_of_two(text, start - 1)
  claim mark_at(text, start + at) == mark_at(text[start..], at)

  view = text[start..]
  prove every i in 0..at + 2 { byte_at(view, i) == byte_at(text, start + i) }
}

// A key depends only on the bytes up to the second token.
pub proof fn same_key(one: [u8], other: [u8], end: Int) {
  require one.size >= 8, other.size >= 8, 1 <= end <= 8, every i in 0..end { one[i] == other[i] }
  require end == 8 or (one[end] >= token_start and other[end] >= token_start)
  claim key_of(one.load_le64(0)) == key_of(other.load_le64(0))
  claim key_size_of(one.load_le64(0)) == key_size_of(other.load_le64(0))

  (a, b) = (one.load_le64(0), other.load_le64(0))

  same_key_in_words(a, b, end)
}

proof fn same_key_in_words(a: u64, b: u64, end: Int) {
  require 1 <= end <= 8,
    every i in 0..8 { i >= end or u8.wrap(a >> (8 * i)) == u8.wrap(b >> (8 * i)) }
  require every i in 0..8 {
    i != end or (u8.wrap(a >> (8 * i)) >= token_start and u8.wrap(b >> (8 * i)) >= token_start)
  }

  claim key_of(a) == key_of(b) and key_size_of(a) == key_size_of(b) by bits
}
