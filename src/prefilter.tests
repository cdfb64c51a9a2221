import unicode
import ./sketch { Sketch }

fn Chunk.candidates(self) -> [u16] { @passed[..@count] }

fn sketch_of(text: Str) -> List<u8> {
  var made = Sketch {}
  for c in text.chars { made.add(c) }
  made.bytes
}

// The filter has the keys of the terms just as they're spelled.
fn filter_for(terms: [Text]) -> Prefilter {
  Prefilter(
    terms.map(term => Phrase.of_term(term, 0)),
    terms.map(term => sketch.key_of(sketch_of(term + "\u{0}".repeat(8)).load_le64(0))),
  )
}

fn passed(terms: [Text], text: Str) -> List<Int> {
  filter = filter_for(terms)
  var chunk = Chunk(), all = List<Int>()
  for start in 0..text.size by chunk_size {
    filter.scan(text, start, edit chunk)
    for offset in chunk.candidates() { all.push(start + offset) }
  }

  all
}

test "a position gets through if it has a term's first bytes and first word" {
  expect passed(["widget", "wide", "win"], "Widget, a midwinter WIN, wider, wide") == [0, 20, 32]
  expect passed(["кот", "設定", ".net"], "Кот, скот, 設計の設定 ASP.NET") == [0, 27, 37]
}

test "every group gets through" {
  terms =
    List.filled_by(32, i => "{if i < 16 { "g" } else { "+" }}{Char(u8(97 + i % 16))}{i / 16}x")
  expect passed(terms, terms.join(" ")) == List.filled_by(32, i => 5 * i)
}

test "every position of a chunk can get through, and none of the padding" {
  size = each(1, 63, 64, 65, chunk_size, chunk_size + 1, 2 * chunk_size)
  expect passed(["@"], "@".repeat(size)) == List.filled_by(size, i => i)
}

test "every case of every letter gets through" {
  set_time_limit(120s)
  var chunk = Chunk()
  for code in unicode.case_pairs() {
    c = Char.of(u32(code)) else panic("a case pair holds characters")
    filter_for(["{c}xy"]).scan("{c}XY", 0, edit chunk)
    expect chunk.candidates().first() == 0
  }
}

test "the vectors make the same sketch as a character at a time" (picks: List<u16>) {
  var text = "", chunk = Chunk()
  for pick in picks.first_items(1000) {
    code = [pick % 128, pick % 0x800, 0x400 + pick % 96, pick][pick / 7 % 4]
    text.push_char(Char.of(u32(code)) else '𐐨')
  }

  text = "a{text}".repeat(1 + 200 / (text.size + 1))
  filter_for([]).scan(text, 0, edit chunk)
  expect chunk.sketch[..text.size] == sketch_of(text)
}
