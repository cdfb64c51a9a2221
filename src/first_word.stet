// Hashes the start of the word at a position, ignoring case.
//
// A phrase ends at a word's edge, so wherever it matches, the text's first word is the same as its
// own. That lets the search pass over a group that has no phrase with that word.
import ./letters

const ones: u64 = 0x0101_0101_0101_0101
const high_bits: u64 = 0x80 * ones
const multiplier: u64 = 0x9e37_79b9_7f4a_7c15
const max_chars = 8

// `first_bytes` has the eight bytes from `start`, with zeros past the end of the text. The hash's
// high bits are the best mixed.
pub inline fn hash(text: Str, start: Size, first_bytes: u64) -> u64 {
  run = ascii_run(first_bytes)
  if run != 0 { run *% multiplier } else { hash_chars(text, start) }
}

// Keeps the bytes up to the first that isn't an ASCII letter or digit, in lower case.
inline fn ascii_run(bytes: u64) -> u64 {
  ascii = bytes & ~high_bits
  lower = ascii | (0x20 * ones)
  is_kept = (in_range(lower, 'a', 'z') | in_range(ascii, '0', '9')) & ~bytes
  stops = ~is_kept & high_bits
  first_stop = stops & (0 -% stops)
  lower & ((first_stop >> 7) -% 1)
}

// Sets the high bit of each byte that's from `low` to `high`. No byte may be over 127.
inline fn in_range(bytes: u64, low: u8, high: u8) -> u64 {
  (bytes +% (u64(128 - low) *% ones)) & ~(bytes +% (u64(127 - high) *% ones))
}

// Hashes the first character, and if that's part of a word, the next few of that word.
fn hash_chars(text: Str, start: Size) -> u64 {
  var mixed: u64 = 0, at = start
  for index in 0..max_chars {
    (c, size) = letters.char_at(text, at)
    is_in_word = letters.is_word_char(c)
    if is_in_word or index == 0 { mixed = (mixed +% u64(Int(letters.fold(c)))) *% multiplier }
    at += size
    if not is_in_word or at == text.size { break }
  }

  mixed
}
