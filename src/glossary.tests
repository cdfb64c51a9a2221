test "pairs are trimmed, and blank lines are skipped" {
  expect parse_pairs("\u{feff}sign in\tlog on\r\n\n\t\n #tag \t label") == [
    Pair { old_term: "sign in", new_term: "log on" },
    Pair { old_term: "#tag", new_term: "label" },
  ]

  expect parse_pairs("") == []
}

test "a line must have two terms" {
  expect parse_pairs(each("a b", "a\tb\tc")) fails BadLine { line: 1, problem: :not_two_columns }
  expect parse_pairs(each("\na\t", "\n \tb")) fails BadLine { line: 2, problem: :blank_term }
}

test "an old term may be listed only once, in any case" {
  expect parse_pairs("écran\ta\nb\ta\nÉcran\tc") fails BadLine {
    line: 3,
    problem: :repeated_term(1),
  }
}

test "each line is a protected phrase" {
  expect parse_phrases("\u{feff}Master Card\r\n\n  git master \n") == ["Master Card", "git master"]
}
