fn carry(old_term: Str, new_term: Str, found: Str) -> Text {
  apply(style_of(found, old_term), new_term)
}

test carry {
  "sign in", "log on now", "sign in"           => "log on now"
  "sign in", "log on now", "Sign in"           => "Log on now"
  "sign in", "log on now", "Sign In"           => "Log On Now"
  "sign in", "log on now", "SIGN IN"           => "LOG ON NOW"
  "sign in", "log on now", "sign In"           => "log on now"
  "sign in", "log on now", "SIgn in"           => "log on now"
  "wifi", "wireless", "WiFi"                   => "wireless"
  "login", "log on", "Login"                   => "Log on"
  "a", "one", "A"                              => "One"
  "step 2 test", "final check", "Step 2 Test"  => "Final Check"

  // Capitals that the glossary already has aren't carried over.
  "API", "interface", "API"                    => "interface"
  "Acme Cloud", "the platform", "Acme cloud"   => "the platform"
  "the Widget", "the big gadget", "The Widget" => "The big gadget"
  "Master", "Main Branch", "master"            => "main branch"

  // Names keep their own spelling, except in capitals.
  "phone", "iPhone", "Phone"                   => "iPhone"
  "phone", "iPhone", "PHONE"                   => "IPHONE"
  "Repo", "GitHub Project", "repo"             => "GitHub project"

  // A word's initial is its first letter or digit.
  "vendor", "3rd party", "Vendor"              => "3rd party"
  "new", "(beta)", "New"                       => "(Beta)"

  "weg", "straße", "WEG"                       => "STRASSE"
  "экран", "écran", "Экран"                    => "Écran"
  "x", "ǆep", "X"                              => "ǅep"
}

// Each bit of `capitals` is for one character of the old term.
test "a first capital is passed on only if it could just be a sentence's" (capitals: u16) {
  old_term = each("wifi", "api key", "sign-up now", "b2b", "éя ab", "(ab c")
  var found = ""
  for at, c in old_term.char_list() {
    found.push_char(if ((capitals >> at) & 1) == 1 { unicode.upper_char(c) } else { c })
  }

  word = found.cut(' ').0.char_list()
  initial = word.first_where(unicode.is_letter) else panic("each term has a letter")
  could_begin_sentence = unicode.is_upper(initial) and every at in 1..word.size {
    not (unicode.is_letter(word[at - 1]) and unicode.is_upper(word[at]))
  }

  new = carry(old_term, "new term", found)
  if new is not "NEW TERM" | "New Term" {
    expect new == if could_begin_sentence { "New term" } else { "new term" }
  }
}

test "only the case of a new term ever changes" (style: Style, letters: List<u8>) {
  var term = ""
  for letter in letters {
    term.push_char(['a', 'B', 'é', 'Я', ' ', '-', '3'][letter % 7])
  }

  expect unicode.lower(apply(style, term)) == unicode.lower(term)
}
