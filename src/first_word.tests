fn hash_of(text: Str) -> u64 { hash(text, 0, concat([text, [0; 8]]).load_le64(0)) }

test "the hash ignores case, and what follows the first word" {
  word = each(("sign", "SIGN"), ("v2", "V2"), ("café", "CAFÉ"), ("мир", "МИР"), ("語", "語"))
  expect hash_of(word.0) == hash_of("{word.1}{each("", " in", "’s", "-", "語")}")
}

test "different words get different hashes" {
  words: List<Text> = ["sign", "signs", "v1", "v2", "мир", "мира", "語", "-", "@"]
  expect Set.of(words.map(word => hash_of(word))).size == words.size
}

test "a run ends at the first byte that isn't a letter or a digit" {
  for place in 0..8 {
    for value in 0..256 {
      var bytes = [u8('Q'); 8], expected = [u8('q'); 8]
      byte = u8(value)
      bytes[place] = byte
      expected[place] = byte.lower_ascii()
      if not byte.is_letter() and not byte.is_digit() { expected[place..].fill(0) }
      expect ascii_run(bytes.load_le64(0)) == expected.load_le64(0)
    }
  }
}
