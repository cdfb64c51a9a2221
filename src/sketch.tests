fn key_of_text(text: Str) -> u64 {
  var made = Sketch {}
  for c in "{text}        ".chars { made.add(c) }
  key_of(made.bytes.load_le64(0))
}

test "a key ignores case, and what follows the first word" {
  word = each(("sign", "SIGN"), ("v2", "V2"), ("café", "CAFÉ"), ("мир", "МИР"), ("語", "語"))
  expect key_of_text(word.0) == key_of_text("{word.1}{each("", " in", "’s", "-", "語", "×")}")
}

test "different words get different keys" {
  words: List<Text> = ["sign", "signs", "v1", "v2", "мир", "мира", "語", "-", "@"]
  expect Set.of(words.map(word => key_of_text(word))).size == words.size
}

test "a key ends at the second token, or after eight bytes" {
  for size in 1..=key_size {
    var bytes = [u8(7); 9], expected = [u8(0); 8]
    bytes[0] |= token_start
    bytes[size] |= token_start
    expected[..size].copy_from(bytes[..size])
    expect key_of(bytes.load_le64(0)) == expected.load_le64(0)
    expect key_size_of(bytes.load_le64(0)) == size
  }
}

// So a word's edge is never inside a token.
test "every common letter is a word character" {
  for code in 0..0x900 {
    c = Char.of(u32(code)) else panic("a small number is a character")
    expect letters.is_word_char(c) or not is_common_char(c)
  }
}
