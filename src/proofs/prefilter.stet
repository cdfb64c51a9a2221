part of prefilter

// The groups that are left at a position, after this many of the probes.
spec fn groups_after(filter: Prefilter, text: [u8], at: Int, count: Int) -> u8 {
  if count <= 0 or count > probes.size {
    return if sketch.starts_letter(text, at) { letter_groups } else { ~letter_groups }
  }

  probe = probes[count - 1]
  groups_after(filter, text, at, count - 1)
    & filter.tables[probe][sketch.byte_at(text, at + probe) & 31]
}

spec fn is_start(filter: Prefilter, text: [u8], at: Int) -> Bool {
  sketch.is_token(text, at) and filter.has_start(text, at)
}

spec fn has_key_bit(words: [u32], bit: Int) -> Bool {
  bit >= 0 and words.get(bit / 32) is some(word) and has_bit(word, bit % 32)
}

spec fn key_in(marks: [u8], at: Int) -> u64 {
  if 0 <= at <= marks.size - 8 { sketch.key_of(marks.load_le64(at)) } else { 0 }
}

spec fn are_masks_at(
  text: [u8],
  at: Int,
  tokens: u64,
  firsts: u64,
  seconds: u64,
  common: u64,
) -> Bool {
  every k in 0..64 {
    has_bit(tokens, k) == sketch.is_token(text, at + k)
      and has_bit(firsts, k) == sketch.is_first_of_two(text, at + k)
      and has_bit(seconds, k) == sketch.is_first_of_two(text, at + k - 1)
      and has_bit(common, k) == sketch.starts_letter(text, at + k)
  }
}

proof fn masks_mark(
  text: [u8],
  at: Int,
  ascii: u64,
  inner: u64,
  firsts: u64,
  last_starts: u64,
  last_ends: u64,
) {
  require every k in 0..64 {
    has_bit(ascii, k) == letters.is_ascii_word_byte(sketch.byte_at(text, at + k))
      and has_bit(inner, k) == letters.is_continuation_byte(sketch.byte_at(text, at + k))
      and has_bit(firsts, k) == sketch.is_first_of_two(text, at + k)
  }

  require last_starts == u64(Int(sketch.is_first_of_two(text, at - 1)))
  require last_ends == u64(Int(sketch.ends_letter(text, at - 1)))

  spec seconds = (firsts <<% 1) | last_starts
  spec after_letters = ((ascii | seconds) <<% 1) | last_ends
  spec tokens = ~(inner | ((ascii | firsts) & after_letters))
  claim are_masks_at(text, at, tokens, firsts, seconds, ascii | firsts)
  claim firsts >> 63 == u64(Int(sketch.is_first_of_two(text, at + 63)))
  claim (ascii | seconds) >> 63 == u64(Int(sketch.ends_letter(text, at + 63)))

  prove every k in 0..64 {
    has_bit(seconds, k) == sketch.is_first_of_two(text, at + k - 1)
  }

  prove every k in 0..64 {
    has_bit(ascii | seconds, k) == sketch.ends_letter(text, at + k)
  }

  prove every k in 0..64 {
    has_bit(after_letters, k) == sketch.ends_letter(text, at + k - 1)
  }
}
