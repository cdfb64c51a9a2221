import random
import unicode
import ./casing
import ./glossary { Pair }
import ./letters
import ./plain

fn rewritten(pairs: Str, protected: Str, text: Str) -> Text {
  terms = Glossary {
    pairs: glossary.parse_pairs(pairs),
    protected: glossary.parse_phrases(protected),
  }

  // The ends of a text take the slow way, so it's also tried with room around it. An accent at its
  // start would join whatever came before.
  before = if letters.is_word_edge("\n{text}", 1) { "\n" } else { "" }
  after = "\n".repeat(2 * stride)
  bytes = rewrite(terms, text).bytes
  expect rewrite(terms, "{before}{text}{after}").bytes == concat([before, bytes, after])
  bytes.utf8_lossy()
}

test rewritten {
  "cat\tdog\ndog\tcat", "", "Cat bites DOG."        => "Dog bites CAT."
  "a\ta a", "", "a a"                               => "a a a a"
  "cat\tdog", "", "cats concat cat_id cat's"        => "cats concat cat_id dog's"
  "a b\t1\nb c d\t2", "", "a b c d"                 => "1 c d"
  "a\t1\na b\t2", "", "a b, a bc"                   => "2, 1 bc"
  "master\tmain", "master card", "master, Master\nCard" => "main, Master\nCard"
  "a\t1\na b\t2", "b c", "a b c"                    => "1 b c"
  "c\t1", "a b\nb c", "a b c"                       => "a b c"
  "кот\tпёс\n設定\t環境", "", "Кот, который 設定を" => "Пёс, который 環境を"
  "a\tb", "", "\u{feff}a\r\n\u{0}a"                 => "\u{feff}b\r\n\u{0}b"
  "a\tb", "", ""                                    => ""
  "", "", "a"                                       => "a"
}

// There are few pieces, so that terms often overlap and share prefixes. They have characters of
// every size in UTF-8, and ß, whose capital has another size.
const pieces: List<Text> = [
  "a", "b", "ab", "z", "abcdefgh", "1", "9", "_", "é", "я", "ß", "σ", "𐐨", "語", " ", " ", " ", " ",
  " ", "-", "@", "`", "—",
]

fn pick(edit rng: random.Rng, choices: [Text]) -> Text { choices[rng.below(choices.size)] }

fn in_any_case(edit rng: random.Rng, text: Str) -> Text {
  var out = ""
  for c in text.chars {
    capital = if c == 'ß' { 'ẞ' } else { unicode.upper_char(c) }
    out.push_char(if rng.below(3) == 0 { capital } else { c })
  }

  out
}

// Returns at most `count` phrases, which differ by more than their case.
fn any_phrases(edit rng: random.Rng, count: Int) -> List<Text> {
  var phrases = List<Text>()
  for _ in 0..count {
    var phrase = if phrases.size > 0 and rng.below(3) == 0 { pick(edit rng, phrases) } else { "" }
    for _ in 0..=rng.below(4) { phrase.add(pick(edit rng, pieces)) }
    if not phrase.is_blank() { phrases.push_unique(copy phrase.trim()) }
  }

  phrases
}

fn expect_plain_result(seed: u64, term_count: Int, text_size: Int) {
  var rng = random.new(seed)
  terms = any_phrases(edit rng, term_count)
  protected = any_phrases(edit rng, rng.below(4) + term_count / 16)
  phrases = terms + protected + pieces
  var text = ""
  while text.size < text_size {
    next = pick(edit rng, phrases)
    spaced = if rng.below(6) == 0 { next.replace(" ", "\n\u{a0}") } else { next }
    text.add(in_any_case(edit rng, spaced))
    if rng.below(2) == 0 { text.add(" ") }
  }

  // Some new terms are old terms too, such as 1 and 9.
  var pairs = List<(Text, Text)>()
  for number, term in terms { pairs.push((in_any_case(edit rng, term), "{number}")) }
  actual = rewrite(
    Glossary {
      pairs: pairs.map(((old_term, new_term)) => Pair { old_term, new_term }),
      protected: protected.map(phrase => glossary.Term(phrase)),
    },
    text,
  )

  expected = plain.plain_rewrite(text, pairs, protected)
  expect actual.bytes.utf8() == expected.text
  expect actual.counts == expected.counts
}

test "a few terms give the plain search's output" (seed: u64, term_count: u8, text_size: u8) {
  expect_plain_result(seed, 1 + term_count % 12, text_size)
}

test "hundreds of terms give the plain search's output" (seed: u64) {
  set_time_limit(120s)
  expect_plain_result(seed, 300, 400)
}

test "a text of several chunks gives the plain search's output" (seed: u64) {
  set_time_limit(120s)
  expect_plain_result(seed, 5, 8300)
}

test "a match is found wherever a block or a chunk ends" {
  padding = " ".repeat(each(64, 4096) - each(0..=21))
  expect rewritten("a rather long term\tx", "", "{padding}A rather long term") == "{padding}X"
  expect rewritten("éa\tx", "", "{padding}béa éab ÉA") == "{padding}béa éab X"
  expect rewritten("term\tx", "long term", "{padding}a long term") == "{padding}a long term"
}

// Some cases of a letter have other sizes or other sketches than the rest.
test "every case of every letter is found, in a term's key and after it" {
  set_time_limit(120s)
  before = each("", "abcdefg", "a long ")
  for code in unicode.case_pairs().sorted().chunks_by(code => code).map(same => same[0]) {
    c = Char.of(u32(code)) else panic("a case pair holds characters")
    expect rewritten("{before}{letters.fold(c)}x\t1", "", "{before}{c}X") == "1"
  }
}

test "any number of terms can share a first word" {
  numbers = List.filled_by(each(5, 6, 7, 8, 9, 40), number => "{number}")
  pairs = numbers.map(number => "set {number}\t{number}\n").join("") + "set\t-"
  text = numbers.map(number => "set {number},").join("")
  expect rewritten(pairs, "set aside", "{text}set,set aside") == "{numbers.join(",")},-,set aside"
}

test "terms, replacements and gaps of any size come through" {
  size = each(1, max_size - 1, max_size, max_size + 1, stride, stride + 1, 1000)
  (long, gap) = ("x".repeat(size), " ".repeat(size))
  expect rewritten("{long}\ta", "", "{long}{gap}{long}x {long}") == "a{gap}{long}x a"
  expect rewritten("a\t{long}", "", "a{gap}".repeat(20)) == "{long}{gap}".repeat(20)
}

expect rewritten("straße\tweg", "", "STRASSE Straße STRAẞE") == "STRASSE Weg WEG"

fn in_usual_case(edit rng: random.Rng, text: Str) -> Text {
  style = rng.below(casing.Style.all.size + 1)
  if casing.Style.all.get(style) is some(usual) {
    casing.apply(usual, text)
  } else {
    in_any_case(edit rng, text)
  }
}

test "capitals are carried over as the reference does" (seed: u64, term_count: u8) {
  var rng = random.new(seed)
  terms = any_phrases(edit rng, 1 + term_count % 20) + ["end"]
  protected = any_phrases(edit rng, rng.below(3))
  phrases = terms + protected + pieces
  var pairs = List<Pair>(), text = ""
  for term in terms {
    new_term = pick(edit rng, ["log on", "iPhone case", "straße", "Я", "x".repeat(70)])
    pairs.push(Pair { old_term: in_usual_case(edit rng, term), new_term })
  }

  while text.size < 700 {
    next = pick(edit rng, phrases)
    text.add(in_usual_case(edit rng, next))
    text.add(pick(edit rng, [" ", " ", "\n", "", "’", "\u{301}", "×"]))
  }

  all = Glossary { pairs, protected: protected.map(phrase => glossary.Term(phrase)) }
  expect rewrite(all, text) == reference.rewrite(all, text)
}

test "a protected phrase's gap can be any white space, wherever it falls in the sketch" {
  first = "abcdefghijklmnopq"[..each(1..=17)]
  gap = each(" ", "\n", "  ", " \u{a0}", "\u{a0}", "\u{3000}", "\r\n\t")
  last = each("cat", "кот")
  text = "{first}{gap}{last}"
  expect rewritten("cat\tx\nкот\tx", "{first} {last}", "{text}, {last}") == "{text}, x"
}

expect rewrite(Glossary { pairs: [], protected: [" "] }, "").bytes.is_empty()
