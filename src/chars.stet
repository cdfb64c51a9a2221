// Steps through a text's characters.
//
// Each function comes just after the `spec fn`s that define its answer, for claims. Those never
// run, and take any bytes, but a function's `text` has to be UTF-8.
part proofs/chars

pub inline fn is_continuation_byte(byte: u8) -> Bool { (byte & 0xc0) == 0x80 }

pub spec fn is_char_at(text: [u8], at: Int) -> Bool { 0 <= at < text.size and utf8_whole(text, at) }

pub spec fn char_in(text: [u8], at: Int) -> Char {
  opaque

  claim if is_char_at(text, at) { Int(result) == utf8_point(text, at) }

  if is_char_at(text, at) { Char.of(u32(utf8_point(text, at))) else '?' } else { '?' }
}

pub spec fn size_at(text: [u8], at: Int) -> Int {
  if is_char_at(text, at) { utf8_width(text[at]) } else { 1 }
}

// Returns the character that starts at byte `at`, and its size in bytes.
pub inline fn char_at(text: [u8], at: Size) -> (Char, Size) {
  require at < text.size
  claim is_char_at(text, at) and result == (char_in(text, at), size_at(text, at))

  if text[at] < 128 { return (Char(text[at]), 1) }
  text.decode_char(at) else panic("a position is inside a character")
}

pub spec fn step_back_spec(text: [u8], at: Int) -> Int {
  claim result < at

  if 0 < at <= text.size and is_continuation_byte(text[at - 1]) {
    step_back_spec(text, at - 1)
  } else {
    at - 1
  }
}

pub inline fn step_back(text: [u8], at: Size) -> Size {
  require 0 < at <= text.size
  claim result == step_back_spec(text, at)

  var start = at - 1
  while is_continuation_byte(text[start]) { start -= 1 }
  start
}

pub inline fn char_before(text: [u8], at: Size) -> Char {
  require 0 < at <= text.size
  claim result == char_in(text, step_back_spec(text, at))

  char_at(text, step_back(text, at)).0
}

pub spec fn skip_spaces_spec(text: [u8], at: Int) -> Int {
  claim at <= result <= max(at, text.size)
  decreases text.size - at

  if not (is_char_at(text, at) and char_in(text, at).is_space()) { return at }
  skip_spaces_spec(text, at + size_at(text, at))
}

pub fn skip_spaces(text: [u8], from: Size) -> Size {
  claim result == skip_spaces_spec(text, from)

  var at = from
  while at < text.size {
    (c, size) = char_at(text, at)
    if not c.is_space() { break }
    at += size
  }

  at
}

pub spec fn bytes_of(c: Char) -> [u8] { utf8_of(Int(c)) }

pub fn spell(c: Char) -> Text {
  claim result.bytes == bytes_of(c)

  "{c}"
}
