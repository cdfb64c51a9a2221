fn carry(old_term: Str, new_term: Str, found: Str) -> Text {
  apply(style_of(found, old_term), new_term)
}

test carry {
  "sign in", "log on now", "sign in"           => "log on now"
  "sign in", "log on now", "Sign in"           => "Log on now"
  "sign in", "log on now", "Sign In"           => "Log On Now"
  "sign in", "log on now", "SIGN IN"           => "LOG ON NOW"
  "sign in", "log on now", "sign In"           => "log on now"
  "sign in", "log on now", "SIgn in"           => "log on now"
  "wifi", "wireless", "WiFi"                   => "wireless"
  "login", "log on", "Login"                   => "Log on"
  "a", "one", "A"                              => "One"
  "step 2 test", "final check", "Step 2 Test"  => "Final Check"

  // Capitals that the glossary already has aren't carried over.
  "API", "interface", "API"                    => "interface"
  "Acme Cloud", "the platform", "Acme cloud"   => "the platform"
  "the Widget", "the big gadget", "The Widget" => "The big gadget"
  "Master", "Main Branch", "master"            => "main branch"

  // Names keep their own spelling, except in capitals.
  "phone", "iPhone", "Phone"                   => "iPhone"
  "phone", "iPhone", "PHONE"                   => "IPHONE"
  "Repo", "GitHub Project", "repo"             => "GitHub project"

  // A word's initial is its first letter or digit.
  "vendor", "3rd party", "Vendor"              => "3rd party"
  "new", "(beta)", "New"                       => "(Beta)"

  "weg", "straße", "WEG"                       => "STRASSE"
  "экран", "écran", "Экран"                    => "Écran"
  "x", "ǆep", "X"                              => "ǅep"
}

test "only the case of a new term ever changes" (style: Style, letters: List<u8>) {
  var term = ""
  for letter in letters {
    term.push_char(['a', 'B', 'é', 'Я', ' ', '-', '3'][letter % 7])
  }

  expect unicode.lower(apply(style, term)) == unicode.lower(term)
}
