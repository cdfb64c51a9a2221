// A sketch of a text has a byte for each of its bytes. It keeps a few bits that seldom depend on
// case, and marks where each token starts. A token is a run of common letters and digits, or else
// one character. Every word's edge is between two tokens, and an underscore is a token of its own,
// so a match is always whole tokens.
//
// Different texts can have one sketch, so a sketch can only rule a match out.
part proofs/sketch

import ./chars { bytes_of, char_in, is_char_at, size_at }
import ./edges
import ./letters

pub const token_start: u8 = 0x80

// This marks each byte that may be part of a gap. For one comparison to do, that's all up to `>`,
// and all that aren't ASCII.
pub const gap_like: u8 = 0x20

// A position's key is the sketch of its first token, up to this many bytes.
pub const key_size = 8

// No sketch has these bits set, in any of eight bytes.
pub const spare_bits: u64 = 0x4040_4040_4040_4040

const later_starts: u64 = 0x8080_8080_8080_8000

// The characters of two bytes come in runs of eight. For each first byte, this has a bit for each
// run that's all word characters. Those cover most of Latin, Greek, Cyrillic, Hebrew and Arabic.
const letter_runs = list_letter_runs()
const run_bits: [u8; 8] = [1, 2, 4, 8, 16, 32, 64, 128]

fn list_letter_runs() -> [u8; 32] {
  var runs = [u8(0); 32]
  runs[2..].fill(0xff)
  for code in 0x80..0x800 {
    c = Char.of(u32(code)) else panic("a small number is a character")
    if not letters.is_word_char(c) { runs[code / 64] &= ~run_bits[code / 8 % 8] }
  }

  runs
}

// Returns true if these two bytes are one of the common letters. It has no branches, so that it can
// run in vector lanes.
pub inline fn is_two_byte_letter(first: u8, second: u8) -> Bool {
  runs = letter_runs[Int(first & 31)]
  ((first & 0xe0) == 0xc0) & ((runs & run_bits[Int((second >> 3) & 7)]) != 0)
}

// Returns the sketch of a byte that may be in a letter of two bytes. The cases of ASCII letters
// differ in none of the bits that it keeps, and nor do most in Latin-1, Greek and Cyrillic.
pub inline fn of_byte(byte: u8, starts_token: Bool, is_first: Bool, is_second: Bool) -> u8 {
  kept = byte & if is_first { 0x1e } else if is_second { 0x0f } else { 0x1f }
  marked = if i8.wrap(byte) <= 0x3e { kept | gap_like } else { kept }
  if starts_token { marked | token_start } else { marked }
}

pub fn is_common_char(c: Char) -> Bool {
  claim never panics
  claim terminates

  code = Int(c)
  if code < 0x80 { return letters.is_ascii_alphanumeric(u8(code)) }
  code < 0x800 and is_two_byte_letter(u8(0xc0 + code / 64), u8(0x80 + code % 64))
}

// These define a text's sketch, for claims. Outside the text, it's that of zeros.
pub spec fn byte_at(text: [u8], at: Int) -> u8 {
  if 0 <= at < text.size { text[at] } else { 0 }
}

pub spec fn is_first_of_two(text: [u8], at: Int) -> Bool {
  is_two_byte_letter(byte_at(text, at), byte_at(text, at + 1))
}

pub spec fn starts_letter(text: [u8], at: Int) -> Bool {
  letters.is_ascii_alphanumeric(byte_at(text, at)) or is_first_of_two(text, at)
}

pub spec fn ends_letter(text: [u8], at: Int) -> Bool {
  letters.is_ascii_alphanumeric(byte_at(text, at)) or is_first_of_two(text, at - 1)
}

pub spec fn is_token(text: [u8], at: Int) -> Bool {
  not (chars.is_continuation_byte(byte_at(text, at))
    or (starts_letter(text, at) and ends_letter(text, at - 1)))
}

pub spec fn mark_at(text: [u8], at: Int) -> u8 {
  opaque

  of_byte(
    byte_at(text, at),
    is_token(text, at),
    is_first_of_two(text, at),
    is_first_of_two(text, at - 1),
  )
}

// A sketch that's made a character at a time. The prefilter makes the same bytes with vectors.
// `mask` has the bits that are known.
pub data Sketch { bytes: List<u8> = [], mask: List<u8> = [], ends_in_letter: Bool = false }

// The text's sketch begins with this one, as far as this one's known.
pub spec fn Sketch.fits(self, text: [u8]) -> Bool {
  @mask.size == @bytes.size and every i, byte in @bytes { (mark_at(text, i) & @mask[i]) == byte }
}

// It also ends between two of the text's characters, and knows if the first is a common letter.
pub spec fn Sketch.is_start_of(self, text: [u8]) -> Bool {
  @fits(text)
    and @ends_in_letter == ends_letter(text, @bytes.size - 1)
    and not is_first_of_two(text, @bytes.size - 1)
}

// Every bit is known, up to the second token.
pub spec fn Sketch.is_key_known(self) -> Bool {
  @mask.size == @bytes.size and every i, bits in @mask {
    bits == 0xff or any j in 1..i + 1 { @bytes[j] >= token_start }
  }
}

pub spec fn Sketch.is_key_whole(self) -> Bool {
  @bytes.size >= key_size or any j in 1..@bytes.size { @bytes[j] >= token_start }
}

// This is `before` with one more character.
pub spec fn Sketch.adds(self, before: Sketch, c: Char) -> Bool {
  @bytes == before.bytes + marks_of(c, before.ends_in_letter)
    and @mask == before.mask + repeated_byte(0xff, bytes_of(c).size)
    and @ends_in_letter == is_common_char(c)
}

pub fn Sketch.add(edit self, c: Char) {
  claim @adds(old self, c)

  spelling = chars.spell(c)
  is_letter = is_common_char(c)
  for i, byte in spelling.bytes {
    // The character's first `i` marks have been added.
    invariant @bytes == old @bytes + marks_of(c, @ends_in_letter)[..i]

    is_start = i == 0 and not (is_letter and @ends_in_letter)
    @bytes.push(of_byte(byte, is_start, is_letter and byte >= 0xc0, is_letter and i == 1))
    @mask.push(0xff)
  }

  @ends_in_letter = is_letter
}

// Adds a byte of which nothing is known but these bits, and that's not part of a letter.
pub fn Sketch.add_marks(edit self, bits: u8) {
  @bytes.push(bits)
  @mask.push(bits)
  @ends_in_letter = false
}

// Returns true if adding more characters can't change the key.
pub fn Sketch.has_whole_key(self) -> Bool {
  claim result == @is_key_whole()

  @bytes.size >= key_size or (@bytes.size > 0 and @bytes[1..].any(byte => byte >= token_start))
}

// Each of these takes the eight bytes of a sketch from the start of a token.
pub inline fn key_of(first_bytes: u64) -> u64 {
  stops = first_bytes & later_starts
  first_bytes & (((stops & (0 -% stops)) >> 7) -% 1)
}

pub inline fn key_size_of(first_bytes: u64) -> Int {
  claim 0 <= result <= key_size

  (first_bytes & later_starts).trailing_zeros() / 8
}

// The high bits are the best mixed.
pub inline fn hash(key: u64) -> u64 { key *% 0x9e37_79b9_7f4a_7c15 }
