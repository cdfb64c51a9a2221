import unicode

// Puts each term in its own group, and returns each position that gets through, with its groups.
fn passed(terms: [Text], text: Str) -> List<(Int, u32)> {
  var filter = Prefilter(), chunk = Chunk(), all = List<(Int, u32)>()
  for number, term in terms { filter.add(Phrase.of_term(term, number), number) }
  for start in 0..text.size by chunk_size {
    filter.scan(text, start, edit chunk)
    for offset in chunk.candidates() { all.push((start + offset, chunk.groups_at(offset))) }
  }

  all
}

test "a position is narrowed to the groups whose first bytes it has" {
  expect passed(["widget", "wide", "win"], "Widgets, a midwinter WIN, wider")
    == [(0, 0b001), (21, 0b100), (26, 0b010)]
}

test "each bank has its own groups" {
  terms = List.filled_by(group_count, group => "g{Char(u8(97 + group % 16))}{group / 16}x")
  expect passed(terms, terms.join(" ")) == List.filled_by(group_count, i => (5 * i, u32(1) << i))
}

test "every position of a chunk can get through, and none of the padding" {
  size = each(1, 63, 64, 65, chunk_size, chunk_size + 1)
  expect passed(["@"], "@".repeat(size)) == List.filled_by(size, i => (i, u32(1)))
}

test "every case of every letter gets through" {
  set_time_limit(120s)
  var chunk = Chunk()
  for code in unicode.case_pairs() {
    c = Char.of(u32(code)) else panic("a case pair holds characters")
    var filter = Prefilter()
    filter.add(Phrase.of_term("{c}xy", 0), 0)
    filter.scan("{c}XY", 0, edit chunk)
    expect chunk.candidates().first() == 0
  }
}
