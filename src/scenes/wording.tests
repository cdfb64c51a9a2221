// Where a term is found, which one wins, and what capitals its replacement gets.
import server/scenarios
import ./helpers { expect_page }

test "a term isn't found inside a contraction" with scenarios {
  expect_page(
    "can\tmay\nwon't\twill not\nyou\twe\nyou can\tone may\nécran\tmoniteur\n",
    "",
    "You can't, CAN’T or won't, but they can. The can's lid, l'écran.\n",
    "We can't, CAN’T or will not, but they may. The may's lid, l'moniteur.\n",
    "2\tcan\tmay\n1\twon't\twill not\n1\tyou\twe\n0\tyou can\tone may\n1\técran\tmoniteur\n",
  )
}

test "a term isn't found inside a number" with scenarios {
  expect_page(
    "version 2\tversion 3\n5\tfive\n",
    "",
    "Take version 2.5, or version 2. Then version 2.x, 5.1, 1.5 and 5.\n",
    "Take version 2.5, or version 3. Then version 3.x, 5.1, 1.5 and five.\n",
    "2\tversion 2\tversion 3\n1\t5\tfive\n",
  )
}

test "of terms that begin alike, the longest that's whole and isn't protected wins" with scenarios {
  page = "https://docs.example.com/guide/page-"
  var pairs = "{page}1\tone\n{page}12\ttwelve\n{page}1/faq\thelp\n{page}2\ttwo\n"
  var table = "2\t{page}1\tone\n1\t{page}12\ttwelve\n1\t{page}1/faq\thelp\n0\t{page}2\ttwo\n"
  for number in 1000..each(1000, 1300) {
    pairs.add("{page}{number}\tother\n")
    table.add("0\t{page}{number}\tother\n")
  }

  expect_page(
    pairs,
    "faq.html\n",
    "{page}1 {page}12 {page}123 {page}1/faq {page}1/faq.html\n",
    "one twelve {page}123 help one/faq.html\n",
    table,
  )
}

test "a name's capital isn't passed on" with scenarios {
  expect_page(
    "wifi\twireless\napi key\taccess token\nsign-up\topt-in\nsign in\tlog on\n",
    "",
    "WiFi, Wifi, API key, API Key, API KEY, Sign-Up, SIgn in\n",
    "wireless, Wireless, access token, Access Token, ACCESS TOKEN, Opt-in, log on\n",
    "2\twifi\twireless\n3\tapi key\taccess token\n1\tsign-up\topt-in\n1\tsign in\tlog on\n",
  )
}
