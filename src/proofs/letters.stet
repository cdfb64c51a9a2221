part of letters

pub proof fn folds_well(c: Char) {
  claim fold(fold(c)) == fold(c)
  claim fold(c) == c or not (is_space_or_invisible(c) or is_space_or_invisible(fold(c)))
  claim is_listed(case_table.others, c)

  prove is_listed(case_table.others, c)
}

pub proof fn ascii_folds(c: Char) {
  require Int(c) < 128
  claim Int(fold(c)) == u8(Int(c)).lower_ascii()
  claim is_word_char(c) == (is_ascii_alphanumeric(u8(Int(c))) or c == '_')
}

pub proof fn folded_stays(text: [u8], from: Int, at: Int) {
  require is_char_at(folded_from(text, from), at)
  claim fold(char_in(folded_from(text, from), at)) == char_in(folded_from(text, from), at)
  decreases at

  (first, rest) = (fold(char_in(text, from)), folded_from(text, from + size_at(text, from)))
  if at == 0 {
    folds_well(char_in(text, from))
  } else {
    size = bytes_of(first).size
    folded_stays(text, from + size_at(text, from), at - size)
  }
}
