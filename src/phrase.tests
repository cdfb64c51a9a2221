fn term_end(term: Str, text: Str, start: Size) -> Size? {
  Phrase.of_term(term, 0).end_from(text, start)
}

test term_end {
  "sign in", "a Sign IN.", 2 => 9
  "sign in", "sign into", 0  => none
  "sign in", "design in", 2  => none
  "sign in", "sign i", 0     => none
  "sign in", "sign\nin", 0   => none
  "C++", "c++17", 0          => 3
  "straße", "STRAẞE", 0      => 8
  "caf", "café", 0           => none
}

fn protected_end(phrase: Str, text: Str) -> Size? {
  (try Phrase.of_protected(phrase)).end_from(text, 0)
}

test protected_end {
  "Master Card", "master card"             => 11
  "Master Card", "Master \r\n  Card"       => 15
  "Master Card", "Master\u{a0}Card"        => 12
  "Master \t Card", "Master Card"          => 11
  "Master Card", "MasterCard"              => none
  "Master Card", "Master "                 => none
  "Master Card", "Master Cards"            => none
  "Master Card", "Master Card_s"           => 11
  "Master Card", "Master\n> >Card"         => 14
  "Master Card", "Master > Card"           => none
  "Master Card", "Master>\nCard"           => none
  "File > Save", "File\n> Save"            => 11
  "File > Save", "File\n> > Save"          => 13
  "File > Save", "File >\n> Save"          => 13
  "File > Save", "File\n>Save"             => none
  "File >", "File\n> > Save"               => 8
  "Master_", "Master_Card"                 => none
  "Master Card", "Master\u{200b}Card"      => none
  "Master Card", "Master Ca\u{ad}rd"       => none
  "Master Card", "Master\u{2060} Card"     => none
  "Master Card", "Master\u{ad} Card\u{ad}" => 13
}

test "a phrase of many marks doesn't take exponential time" {
  marks = " >".repeat(20)
  text = "a{"\n>".repeat(60)} b"
  expect protected_end("a{marks} b", text) == text.size
  expect protected_end("a{marks} c", text) is none
}

fn expect_same_end(phrase: Phrase, text: Str) {
  padded = text + ".".repeat(window_size)
  expect phrase.quick_end_from(padded, 0) == phrase.end_from(padded, 0)
}

// Mixing the bytes of р and Р gives Ѐ and Ѡ, which are other letters.
const lookalikes: List<Text> = [
  "a",
  "A",
  "р",
  "Р",
  "Ѐ",
  "Ѡ",
  "ß",
  "ẞ",
  "ı",
  "I",
  "ⴀ",
  "Ⴀ",
  "𐐨",
  "𐐀",
  " ",
  "  ",
  "\n",
  "\u{0}",
  "'",
  "’",
  "‘",
  " \u{ad}",
  " \u{ad}\u{ad}",
]

test "the quick comparison agrees with the plain one, even across the end of its window" {
  before = "x".repeat(each(1, window_size - 2, window_size - 1, window_size))
  after = each("", "y")
  (wanted, found) = (each(lookalikes), each(lookalikes))
  text = "{before}{found}{after}"
  expect_same_end(Phrase.of_term("{before}{wanted}{after}", 0), text)
  expect_same_end(Phrase.of_protected("{before}{wanted}{after}") else panic("it has a word"), text)
}
