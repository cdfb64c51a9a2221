fn term_end(term: Str, text: Str, start: Size) -> Size? {
  Phrase.of_term(term, 0).end_from(text, start)
}

test term_end {
  "sign in", "a Sign IN.", 2 => 9
  "sign in", "sign into", 0  => none
  "sign in", "design in", 2  => none
  "sign in", "sign i", 0     => none
  "sign in", "sign\nin", 0   => none
  "C++", "c++17", 0          => 3
  "straße", "STRAẞE", 0      => 8
  "caf", "café", 0           => none
}

fn protected_end(phrase: Str, text: Str) -> Size? { Phrase.of_protected(phrase).end_from(text, 0) }

test protected_end {
  "Master Card", "master card"       => 11
  "Master Card", "Master \r\n  Card" => 15
  "Master Card", "Master\u{a0}Card"  => 12
  "Master \t Card", "Master Card"    => 11
  "Master Card", "MasterCard"        => none
  "Master Card", "Master "           => none
  "Master Card", "Master Cards"      => none
}
