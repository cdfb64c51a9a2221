test "pairs are trimmed, and blank lines are skipped" {
  expect parse_pairs("\u{feff}sign in\tlog on\r\n\n\t\n #tag \t label") == [
    Pair { old_term: "sign in", new_term: "log on" },
    Pair { old_term: "#tag", new_term: "label" },
  ]

  expect parse_pairs("") == []
}

test "a line must have two terms" {
  expect parse_pairs("a b") fails BadLine { line: 1, problem: :not_two_columns }
  expect parse_pairs(each("\na\t", "\n \tb")) fails BadLine { line: 2, problem: :blank_term }
}

test "a third column is an article in any case, or is empty" {
  rows = "1\tx\ta\n2\tx\t A \r\n3\tx\r\tan\n4\tx\t\u{feff}aN\u{a0}\n5\tx\t\n6\tx\t \r\n7\tx"
  expect parse_pairs(rows).map(pair => pair.article) == [:a, :a, :an, :an, none, none, none]
  expect parse_pairs(rows).all(pair => pair.new_term == "x")
}

test "any other third column is refused, and so is a fourth" {
  third = each("c", "the", "ann", "a n", "n", "а")
  expect parse_pairs("\na\tb\t{third}") fails BadLine { line: 2, problem: :not_an_article }
  rest = each("a\tan", "an\t", "\t", "\ta", "a\t\t")
  expect parse_pairs("a\tb\t{rest}") fails BadLine { line: 1, problem: :fourth_column }
}

test "an old term may be listed only once, in any case" {
  expect parse_pairs("écran\ta\nb\ta\nÉcran\tc") fails BadLine {
    line: 3,
    problem: :repeated_term(1),
  }
}

test "each line is a protected phrase" {
  expect parse_phrases("\u{feff}Master Card\r\n\n  git master \n") == ["Master Card", "git master"]
}

test "a line of invisible characters is blank" {
  expect parse_phrases("\u{200b}\n \u{ad} \u{fe00}\n\u{e01ef}\u{feff}\u{200d}") == []
}

// Each pick says whether its row begins a file that has a byte-order mark, and how its line ends.
fn list_of(rows: [Text], picks: [(Bool, u8)], endings: [Text]) -> Text {
  var text = ""
  for i, (has_mark, ending) in picks {
    if has_mark { text.add("\u{feff}") }
    text.add(rows[i] + endings[ending % endings.size])
  }

  text
}

test "every phrase and pair is read, whatever wrote its line" (picks: List<(Bool, u8)>) {
  terms = List.filled_by(picks.size, i => Term("term {i}"))
  phrases = list_of(terms.map(term => "{term}"), picks, ["\n", "\r\n", "\r", "\n\u{feff}"])
  expect parse_phrases(phrases) == terms

  // `paste` leaves a CR before the tab, if its first file has CR LF.
  gap = each("\t", "\r\t")
  rows = list_of(terms.map(term => "{term}{gap}new"), picks, ["\n", "\r\n", "\n\u{feff}"])
  expect parse_pairs(rows) == terms.map(term => Pair { old_term: term, new_term: "new" })
}

expect parse_pairs("a\tb\rc\td\r") fails BadLine { line: 1, problem: :not_two_columns }
expect parse_pairs("a\tb\rone\ta\r") fails BadLine { line: 1, problem: :not_two_columns }
