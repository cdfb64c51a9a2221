part of sketch

pub proof fn common_char_starts_letter(text: [u8], at: Int) {
  require is_char_at(text, at)
  claim starts_letter(text, at) == is_common_char(char_in(text, at))

  letters.char_has_bytes(text, at)
  prove text[at] == bytes_of(char_in(text, at))[0]
  prove size_at(text, at) == 1 or text[at + 1] == bytes_of(char_in(text, at))[1]
}
