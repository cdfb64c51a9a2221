// Returns the article that's before the text's end, or nothing.
fn last_article(text: Str, from: Size = 0) -> Str {
  span = find(text, from, text.size) else return ""
  text[span.start..span.end]
}

test "an article follows the start, a byte-order mark, white space or an opening mark" {
  article = each("a", "A", "an", "An", "aN", "AN")
  for lead in ["", "\u{feff}", "x\u{feff}", "x ", "\t", "\n", "\r", "\u{a0}", "\u{3000}"] {
    expect last_article("{lead}{article} ") == article
  }

  for lead in "([\"“*>".chars { expect last_article("x{lead}{article} ") == article }
  for lead in "xaя語-&_'”)]`<.1".chars { expect last_article(" {lead}{article} ") == "" }
}

test "a gap is white space with at most one line break, and then any marks" {
  for gap in [" ", "\t", "\n", "\r\n", " \t\r\n\t ", " **", "\n[_*", " __["] {
    expect last_article("a{gap}") == "a"
  }

  for gap in [
    "",
    "*",
    "[",
    "\r",
    "\r \n",
    "\r\r\n",
    "\n\n",
    "\n \r\n",
    " * ",
    "\n> ",
    " (",
    "\u{a0}",
  ] {
    expect last_article("a{gap}") == ""
  }
}

expect last_article(each("", " ", "n ", "ann ", "na ", "at ", "а ")) == ""

test "an article that starts too early isn't found, and nor is the end of a word" {
  expect last_article("(an\r\n*", 1) == "an"
  expect last_article("(an\r\n*", each(2..=6)) == ""
  expect last_article("data ", 3) == ""
}

fn put_right(found: Str, wanted: Article, is_upper: Bool) -> Text {
  respell(found, wanted, is_upper).utf8_lossy()
}

test put_right {
  "a", :an, false  => "an"
  "a", :an, true   => "an"
  "A", :an, false  => "An"
  "A", :an, true   => "AN"
  "AN", :an, false => "AN"
  "An", :an, true  => "An"
  "aN", :an, false => "aN"
  "AN", :a, true   => "A"
  "an", :a, true   => "a"
  "A", :a, false   => "A"
}
