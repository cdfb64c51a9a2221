import unicode

test fold_text {
  "Sign-In 2"  => "sign-in 2"
  "ÉCRAN"      => "écran"
  "ΟΔΟΣ οδος"  => "οδοσ οδοσ"
  "STRAẞE"     => "straße"
  "\u{212a} ſ" => "\u{212a} ſ"
}

// Puts a bar at each edge.
fn with_edges(text: Str) -> Text {
  var marked = ""
  for c in text.chars {
    if is_word_edge(text, marked.size - marked.count("|")) { marked.add("|") }
    marked.push_char(c)
  }

  marked
}

test with_edges {
  "it's a_b2"        => "|it|'|s| |a_b2"
  "C++"              => "|C|+|+"
  "“café”—мир"       => "|“|café|”|—|мир"
  "cafe\u{301}s"     => "|cafe\u{301}s"
  "wid\u{ad}get"     => "|wid\u{ad}get"
  "新しいキーkey"    => "|新|し|い|キ|ー|key"
  "カ\u{3099}ス"     => "|カ\u{3099}|ス"
  "⚠\u{fe0f}warning" => "|⚠\u{fe0f}|warning"
}

fn chars_with(property: Str) -> List<Char> {
  var chars = List<Char>()
  for range in (unicode.property_ranges(property) else panic("it's a property")).chunks(2) {
    for code in range[0]..=range[1] { chars.push(Char.of(u32(code)) else continue) }
  }

  chars
}

// A script's extensions take in the characters that it shares with a few others.
test "no character of an unspaced script joins the word after it, unless Latin has it too" {
  set_time_limit(120s)
  script = each("Han", "Hiragana", "Katakana", "Thai", "Lao", "Khmer", "Myanmar")
  latin = Set.of(chars_with("scx=Latin"))
  expect chars_with("scx={script}").filter(c => is_word_char(c) and not latin.has(c)) == []
}

test "half-width kana have the edges of their usual forms" {
  for code in 0xff61..=0xff9f {
    text = "a{Char.of(u32(code)) else panic("it's a character")}a"
    expect unicode.nfkd(with_edges(text)) == with_edges(unicode.nfkd(text))
  }
}

// Mongolian has selectors of its own, which stand inside its words.
test "choosing a glyph for a kanji or an emoji doesn't join it to the word after it" {
  for c in chars_with("Variation_Selector") {
    if unicode.script(c) is not :mongolian { expect with_edges("葛{c}a") == "|葛{c}|a" }
  }

  expect with_edges("1\u{fe0f}\u{20e3}a") == "|1\u{fe0f}\u{20e3}|a"
}

test "a change of case never moves a word's edge" {
  for code in unicode.case_pairs() {
    c = Char.of(u32(code)) else panic("a case pair holds characters")
    expect is_word_char(c) == is_word_char(fold(c))
    expect (Int(c) < 128) == (Int(fold(c)) < 128)
  }
}

test "the quick tests' word bytes are the ASCII word characters" {
  for byte in 0..256 {
    is_in_word = byte < 128 and is_word_char(Char(u8(byte)))
    expect word_bytes.bytes.has(u8(byte)) == is_in_word
    expect is_ascii_alphanumeric(u8(byte)) == (is_in_word and byte != '_')
  }
}

test "no character past the table of cases has one" {
  expect unicode.case_pairs().all(code => code < cased_char_count)
}

test "the tables agree with Unicode's" {
  set_time_limit(120s)
  for code in 0..=flagged_char_count {
    if Char.of(u32(code)) is some(c) { expect traits_of(c) == look_up_traits(c) }
  }
}
