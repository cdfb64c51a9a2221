import unicode
import ./letters { chars_with, is_ascii_alphanumeric }

// Puts a bar at each edge.
fn with_edges(text: Str) -> Text {
  var marked = ""
  for c in text.chars {
    if is_word_edge(text, marked.size - marked.count("|")) { marked.add("|") }
    marked.push_char(c)
  }

  marked
}

test with_edges {
  "it's a_b2"        => "|it|'|s| |a_b2"
  "C++"              => "|C|+|+"
  "“café”—мир"       => "|“|café|”|—|мир"
  "cafe\u{301}s"     => "|cafe\u{301}s"
  "wid\u{ad}get"     => "|wid\u{ad}get"
  "新しいキーkey"    => "|新|し|い|キ|ー|key"
  "カ\u{3099}ス"     => "|カ\u{3099}|ス"
  "⚠\u{fe0f}warning" => "|⚠\u{fe0f}|warning"
}

test "half-width kana have the edges of their usual forms" {
  for code in 0xff61..=0xff9f {
    text = "a{Char.of(u32(code)) else panic("it's a character")}a"
    expect unicode.nfkd(with_edges(text)) == with_edges(unicode.nfkd(text))
  }
}

// Mongolian has selectors of its own, which stand inside its words.
test "choosing a glyph for a kanji or an emoji doesn't join it to the word after it" {
  for c in chars_with("Variation_Selector") {
    if unicode.script(c) is not :mongolian { expect with_edges("葛{c}a") == "|葛{c}|a" }
  }

  expect with_edges("1\u{fe0f}\u{20e3}a") == "|1\u{fe0f}\u{20e3}|a"
}

test "the quick tests' word bytes are the ASCII word characters" {
  for byte in 0..256 {
    is_in_word = byte < 128 and is_word_char(Char(u8(byte)))
    expect word_bytes.bytes.has(u8(byte)) == is_in_word
    expect is_ascii_alphanumeric(u8(byte)) == (is_in_word and byte != '_')
  }
}
