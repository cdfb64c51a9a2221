import unicode

test fold_text {
  "Sign-In 2"  => "sign-in 2"
  "ÉCRAN"      => "écran"
  "ΟΔΟΣ οδος"  => "οδοσ οδοσ"
  "STRAẞE"     => "straße"
  "\u{212a} ſ" => "\u{212a} ſ"
}

pub fn chars_with(property: Str) -> List<Char> {
  var chars = List<Char>()
  for range in (unicode.property_ranges(property) else panic("it's a property")).chunks(2) {
    for code in range[0]..=range[1] { chars.push(Char.of(u32(code)) else continue) }
  }

  chars
}

// A script's extensions take in the characters that it shares with a few others.
test "no character of an unspaced script joins the word after it, unless Latin has it too" {
  set_time_limit(120s)
  script = each("Han", "Hiragana", "Katakana", "Thai", "Lao", "Khmer", "Myanmar")
  latin = Set.of(chars_with("scx=Latin"))
  expect chars_with("scx={script}").filter(c => is_word_char(c) and not latin.has(c)) == []
}

test "a change of case never moves a word's edge" {
  for code in unicode.case_pairs() {
    c = Char.of(u32(code)) else panic("a case pair holds characters")
    expect is_word_char(c) == is_word_char(fold(c))
    expect (Int(c) < 128) == (Int(fold(c)) < 128)
  }
}

test "no character past the table of cases has one" {
  expect unicode.case_pairs().all(code => code < cased_char_count)
}

test "the tables agree with Unicode's" {
  set_time_limit(120s)
  for code in 0..=flagged_char_count {
    if Char.of(u32(code)) is some(c) { expect traits_of(c) == look_up_traits(c) }
  }
}
