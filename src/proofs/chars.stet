part of chars

// A character is spelled in just one way.
pub proof fn char_has_bytes(text: [u8], at: Int) {
  require is_char_at(text, at)
  claim bytes_of(char_in(text, at)).size == size_at(text, at)
  claim appears_at(text, bytes_of(char_in(text, at)), at)
}

pub proof fn bytes_are_char(text: [u8], at: Int, c: Char) {
  require appears_at(text, bytes_of(c), at)
  claim is_char_at(text, at) and char_in(text, at) == c and size_at(text, at) == bytes_of(c).size
}

pub proof fn next_char(text: [u8], at: Int) {
  require is_utf8(text), 0 <= at < text.size, not is_continuation_byte(text[at])
  claim is_char_at(text, at)
  claim at + size_at(text, at) == text.size or is_char_at(text, at + size_at(text, at))
}

pub proof fn same_step_back(text: [u8], from: Int, to: Int, at: Int) {
  require 0 <= from < at <= to <= text.size, not is_continuation_byte(text[from])
  claim from + step_back_spec(text[from..to], at - from) == step_back_spec(text, at)
  claim from <= step_back_spec(text, at) < at
  decreases at

  if at - 1 > from { same_step_back(text, from, to, at - 1) }
}

// A part of a text has the text's characters, unless it ends inside one.
pub proof fn char_in_part(text: [u8], from: Int, to: Int, at: Int) {
  require 0 <= from <= to <= text.size, 0 <= at < to - from
  require from + at + 4 <= to or to == text.size or not is_continuation_byte(text[to])

  spec part = text[from..to]
  claim is_char_at(part, at) == is_char_at(text, from + at)
  claim char_in(part, at) == char_in(text, from + at)
    and size_at(part, at) == size_at(text, from + at)
}
