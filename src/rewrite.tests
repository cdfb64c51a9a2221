import unicode
import ./edges
import ./glossary { Article, Pair }
import ./letters
import ./plain
import ./reference/reference { Rewritten }
import ./samples { Format, Sample }

// Rewrites one whole text with the command's rewriter. Each call that this file's tests make is
// also compared with the reference.
pub fn rewrite(glossary: Glossary, text: Str) -> Rewritten {
  tested claim same as reference.rewrite

  var space = Workspace(), counts = List.filled(glossary.pairs.size, 0)
  Rewriter(glossary).rewrite_into(text, :nothing, edit space, edit counts)
  Rewritten { bytes: space.output(), counts }
}

fn rewritten(pairs: Str, protected: Str, text: Str, is_markdown: Bool = false) -> Text {
  terms = Glossary {
    pairs: glossary.parse_pairs(pairs),
    protected: glossary.parse_phrases(protected),
    is_markdown,
  }

  // The ends of a text take the slow way, so it's also tried with room around it. An accent at its
  // start would join whatever came before.
  before = if edges.is_word_edge("\n{text}", 1) { "\n" } else { "" }
  after = "\n".repeat(2 * stride)
  bytes = rewrite(terms, text).bytes
  expect rewrite(terms, "{before}{text}{after}").bytes == concat([before, bytes, after])
  bytes.utf8_lossy()
}

test rewritten {
  "cat\tdog\ndog\tcat", "", "Cat bites DOG."        => "Dog bites CAT."
  "a\ta a", "", "a a"                               => "a a a a"
  "cat\tdog", "", "cats concat cat_id cat's"        => "cats concat cat_id dog's"
  "a b\t1\nb c d\t2", "", "a b c d"                 => "1 c d"
  "a\t1\na b\t2", "", "a b, a bc"                   => "2, 1 bc"
  "master\tmain", "master card", "master, Master\nCard" => "main, Master\nCard"
  "a\t1\na b\t2", "b c", "a b c"                    => "1 b c"
  "c\t1", "a b\nb c", "a b c"                       => "a b c"
  "кот\tпёс\n設定\t環境", "", "Кот, который 設定を" => "Пёс, который 環境を"
  "a\tb", "", "\u{feff}a\r\n\u{0}a"                 => "\u{feff}b\r\n\u{0}b"
  "a\tb", "", ""                                    => ""
  "", "", "a"                                       => "a"
}

test "other contractions and numbers are split, and a title with a small word isn't kept" {
  pairs = "he\tthey\n500\t600\nterms of use\tterms of service"
  expect rewritten(pairs, "", "he's 1,500 Terms of Use") == "they's 1,600 Terms of service"
}

fn pair_of(old_term: Str, new_term: Str) -> Pair { Pair { old_term, new_term } }

fn all_texts(parts: [Text], count: Int) -> List<Text> {
  if count == 0 { return [""] }
  all_texts(parts, count - 1).flat_map(start => parts.map(part => start + part))
}

// A phrase's own marks can be taken for a quotation's, so this tries short runs of them in full.
test "marks and white space are told apart as the plain search does" {
  set_time_limit(120s)
  phrase = each("a b", "a > b", "a >b", "a> b", "a > > b", "a >", "a > >", "> b")
  pairs = [pair_of("a", "1"), pair_of("b", "2"), pair_of(">", "3")]
  for rest in all_texts([">", " ", "\n", "\u{301}", "b"], 5) {
    expect rewritten("a\t1\nb\t2\n>\t3", phrase, "a{rest}")
      == plain.plain_rewrite("a{rest}", pairs, [phrase]).text
  }
}

test "invisible characters are told apart as the plain search does" {
  set_time_limit(120s)
  phrase = each("a b", "a", "b", "a\u{fe0f}", "\u{200b}b", "a\u{ad} \u{ad}b")
  pairs = [pair_of("a", "1"), pair_of("b", "2"), pair_of("\u{200b}", "3")]
  for rest in all_texts([" ", "\u{ad}", "\u{200b}", "\u{fe0f}", "_", "b"], 4) {
    expect rewritten("a\t1\nb\t2\n\u{200b}\t3", phrase, "a{rest}")
      == plain.plain_rewrite("a{rest}", pairs, [phrase]).text
  }
}

// Without their invisible characters, none of these phrases would have an edge at both ends.
test "a phrase is protected wherever it stands with the edges that those characters give it" {
  (phrase, text) = each(
    ("Widget Pro", "Widget Pro\u{200b}cess"),
    ("My Widget", "Ar\u{200b}my Widget"),
    ("Widget Pro\u{fe0f}", "Widget Pro\u{fe0f}s"),
    ("Widget Pro\u{ad}\u{200b}", "Widget Pro\u{ad}\u{200b}s"),
  )
  expect rewritten("widget\tgadget", phrase, text) == text
}

test "a term's ends keep out of contractions and numbers, and of nothing else" {
  set_time_limit(120s)
  term = each("n", "t", "'", "’", "n'", "’t", "n't", "0", "9", ".", "0.", ".9", "0.9")
  for text in all_texts(["n", "N", "t", "T", "'", "’", "‘", "0", "9", ".", "é", ":"], 3) {
    expect rewritten("{term}\t#", "", text)
      == plain.plain_rewrite(text, [pair_of(term, "#")], []).text
  }
}

fn emphasized(term: Str, text: Str) -> Text { rewritten("{term}\t#", "", text, is_markdown: true) }

test emphasized {
  "widget", "_widget_ __the widget__ (_widget)" => "_#_ __the #__ (_#)"
  "widget", "widget_id my__widget _widget_s"    => "widget_id my__widget _widget_s"
  "widget", "я_widget widget_я 語_widget_語"    => "я_widget widget_я 語_#_語"
  "_id", "_id __id _id_"                        => "# __id #_"
  "can", "_can't_ _can_"                        => "_can't_ _#_"
}

fn in_markdown(pairs: Str, protected: Str, text: Str) -> Text {
  rewritten(pairs, protected, text, is_markdown: true)
}

test in_markdown {
  "a\t1", "", "a`a`a<a>a[a](a)a"          => "1`a`1<a>1[1](a)1"
  "a\t1\na `b`\t2", "", "a `b`"           => "1 `b`"
  "a\t1\na `b\t2", "", "a `b"             => "2"
  "a\t1", "`b` a\na <b", "`b` a, a <b> a" => "`b` a, a <b> 1"
  "a\t1\na &\t2", "", "a &amp; a &"       => "1 &amp; 2"
  "a\t1", "copy; a", "&copy; a, a"        => "&copy; a, 1"
  "a\t`\nb\t2", "", "a b a"               => "` 2 `"
}

test "entities are told apart as the plain search does" {
  set_time_limit(120s)
  term = each("a", "a1", "&", "#", ";", "&a", "1;", "&a1;", "; &", "a&#")
  for rest in all_texts(["&", "a", "1", "#", ";", "é"], 3) {
    text = "a&{rest}; &"
    expect emphasized(term, text)
      == plain.plain_rewrite(text, [pair_of(term, "#")], [], is_markdown: true).text
  }
}

test "an entity's name has 2 to 31 characters, and only counts in Markdown" {
  size = each(1, 2, 31, 32)
  name = "x".repeat(size)
  (term, replaced) = each((name, "&#;"), ("&", "#{name};"), (";", "&{name}#"))
  expect emphasized(term, "&{name};") == if 2 <= size <= 31 { "&{name};" } else { replaced }
  expect rewritten("{term}\t#", "", "&{name};") == replaced
}

fn with_articles(more_pairs: Str, protected: Str, text: Str) -> Text {
  pairs = "socket\tendpoint\tan\nerror\tfault\ta\n{more_pairs}"
  expect in_markdown(pairs, protected, text) == rewritten(pairs, protected, text)
  rewritten(pairs, protected, text)
}

// An article stays if it's protected, and is only ever replaced once.
test with_articles {
  "", "", "a socket, an error, A SOCKET"        => "an endpoint, a fault, AN ENDPOINT"
  "", "Vitamin A", "Vitamin A socket, A socket" => "Vitamin A endpoint, An endpoint"
  "", "x y an\ny", "x y an error"               => "x y an fault"
  "", "x\n**", "x a **socket"                   => "x an **endpoint"
  "", "socket pair", "a socket pair"            => "a socket pair"
  "a\tone", "", "a socket"                      => "one endpoint"
  "get an\tfetch an", "", "get an error"        => "fetch an fault"
  "the\ta", "", "the socket"                    => "a endpoint"
  "(\t<", "", "(a socket"                       => "<an endpoint"
  "*\tstar \ta", "", "an *socket"               => "a starendpoint"
}

test "an article in markup stays, even if its term is in prose" {
  start = each("[x]: a", "[x]:\tA", "https://x.org/(a", "http://x.org/*a")
  expect in_markdown("socket\tendpoint\tan", "", "{start}\nsocket") == "{start}\nendpoint"
}

test "articles and gaps are told apart as the plain search does" {
  set_time_limit(120s)
  (before, wanted) = (each("a", "xa", "(An"), each(Article.all))
  pair = Pair { old_term: "bc", new_term: "#", article: wanted }
  for gap in all_texts([" ", "\n", "\r", "*", "n", "A"], 4) {
    text = "{before}{gap}BC"
    expect rewritten("bc\t#\t{wanted.name}", "", text) == plain.plain_rewrite(text, [pair], []).text
  }
}

test "underscores are told apart as the plain search does" {
  set_time_limit(120s)
  term = each("a", "_a", "a_", "_", "a_a", "-", "\u{301}")
  for text in all_texts(["a", "_", "-", "я", "\u{301}"], 5) {
    expect emphasized(term, text)
      == plain.plain_rewrite(text, [pair_of(term, "#")], [], is_markdown: true).text
  }
}

test "a phrase is found next to Japanese, however that's encoded" {
  before = each("サーバー", "ｻｰﾊﾞｰ", "ﾀｸﾞ", "タク\u{3099}", "葛\u{e0100}", "〆")
  expect rewritten("key\tbutton", "", "{before}key") == "{before}button"
  expect rewritten("card\tpass", "master card", "{before}Master Card") == "{before}Master Card"
}

// The first word is "bug", and its last character is ｸ with a voicing mark.
expect rewritten("ﾊﾞｸ\t獏", "", "ﾊﾞｸﾞ ﾊﾞｸ") == "ﾊﾞｸﾞ 獏"

fn expect_like_plain_search(sample: Sample) {
  samples.expect_plain_result(sample, rewrite(sample.glossary, sample.text))
}

fn expect_like_both_models(sample: Sample) {
  actual = rewrite(sample.glossary, sample.text)
  samples.expect_plain_result(sample, actual)
  expect actual == reference.rewrite(sample.glossary, sample.text)
}

test "a few terms give the plain search's output" (seed: u64, term_count: u8, text_size: u8) {
  expect_like_plain_search(samples.any_sample(seed, 1 + term_count % 12, text_size))
}

test "Markdown gives the plain search's output, and the reference's" (seed: u64, terms: u8) {
  expect_like_both_models(samples.any_sample(seed, 1 + terms % 12, 700, :markdown))
}

test "articles give the plain search's output, and the reference's" (
  seed: u64,
  terms: u8,
  format: Format,
) {
  expect_like_both_models(samples.any_sample(seed, 1 + terms % 12, 700, format, :with_articles))
}

test "a third column changes no count, and no byte but an n" (seed: u64, format: Format) {
  sample = samples.any_sample(seed, 6, 700, format, :with_articles)
  pairs = sample.glossary.pairs.map(pair => Pair { ..pair, article: none })
  with_column = rewrite(sample.glossary, sample.text)
  without = rewrite(Glossary { ..sample.glossary, pairs }, sample.text)
  expect with_column.counts == without.counts
  expect with_column.bytes.filter(byte => byte is not 'n' | 'N')
    == without.bytes.filter(byte => byte is not 'n' | 'N')
}

test "hundreds of terms give the plain search's output" (seed: u64) {
  set_time_limit(120s)
  expect_like_plain_search(samples.any_sample(seed, 300, 400))
}

test "terms and phrases that begin alike give the plain search's output" (
  seed: u64,
  format: Format,
) {
  set_time_limit(120s)
  expect_like_plain_search(samples.any_sample(seed, 200, 700, format, :beginning_alike))
}

test "a protected phrase comes through in all its forms, among many that begin alike" (seed: u64) {
  set_time_limit(120s)
  (terms, page) = samples.any_protected_page(seed, has_invisibles: true)
  others = List.filled_by(150, number => glossary.Term("{terms.protected[0]} {number}"))
  expect rewrite(Glossary { ..terms, protected: terms.protected + others }, page).bytes.utf8()
    == page
}

test "terms that begin alike are found, however many marks they begin with" {
  marks = ">".repeat(each(1, 15, 16, 17, 18, 40))
  pairs = List.filled_by(150, number => "{marks}{number}\t{number}\n").join("")
  expect rewritten(pairs, "", "{marks}7 >{marks}149 {marks}150") == "7 >149 {marks}150"
}

test "a text of several chunks gives the plain search's output" (seed: u64) {
  set_time_limit(120s)
  expect_like_plain_search(samples.any_sample(seed, 5, 8300))
}

test "a match is found wherever a block or a chunk ends" {
  padding = " ".repeat(each(64, 4096) - each(0..=21))
  expect rewritten("a rather long term\tx", "", "{padding}A rather long term") == "{padding}X"
  expect rewritten("éa\tx", "", "{padding}béa éab ÉA") == "{padding}béa éab X"
  expect rewritten("term\tx", "long term", "{padding}a long term") == "{padding}a long term"
}

// Some cases of a letter have other sizes or other sketches than the rest.
test "every case of every letter is found, in a term's key and after it" {
  set_time_limit(120s)
  before = each("", "abcdefg", "a long ")
  for code in unicode.case_pairs().sorted().chunks_by(code => code).map(same => same[0]) {
    c = Char.of(u32(code)) else panic("a case pair holds characters")
    expect rewritten("{before}{letters.fold(c)}x\t1", "", "{before}{c}X") == "1"
  }
}

test "any number of terms can share a first word" {
  numbers = List.filled_by(each(5, 6, 7, 8, 9, 40), number => "{number}")
  pairs = numbers.map(number => "set {number}\t{number}\n").join("") + "set\t-"
  text = numbers.map(number => "set {number},").join("")
  expect rewritten(pairs, "set aside", "{text}set,set aside") == "{numbers.join(",")},-,set aside"
}

test "terms, replacements and gaps of any size come through" {
  size = each(1, max_size - 1, max_size, max_size + 1, stride, stride + 1, 1000)
  (long, gap) = ("x".repeat(size), " ".repeat(size))
  expect rewritten("{long}\ta", "", "{long}{gap}{long}x {long}") == "a{gap}{long}x a"
  expect rewritten("a\t{long}", "", "a{gap}".repeat(20)) == "{long}{gap}".repeat(20)
}

expect rewritten("straße\tweg", "", "STRASSE Straße STRAẞE") == "STRASSE Weg WEG"

// This text is long enough for most matches to take the fast way.
test "capitals are carried over as the plain search and the reference do" (seed: u64, terms: u8) {
  expect_like_both_models(samples.any_sample(seed, 1 + terms % 20, 700))
}

test "a workspace keeps nothing from one text to the next" (seed: u64, sizes: [u16; 3]) {
  set_time_limit(120s)
  sample = samples.any_sample(seed, 8, 5000)
  rewriter = Rewriter(sample.glossary)
  var space = Workspace(), counts = List.filled(rewriter.pair_count, 0), total = copy counts
  for size in sizes {
    text = sample.text.last_bytes(size % 5000)
    rewriter.rewrite_into(text, :nothing, edit space, edit counts)
    alone = rewrite(sample.glossary, text)
    for pair, count in alone.counts { total[pair] += count }
    expect space.output() == alone.bytes and counts == total
  }
}

test "a protected phrase's gap can be any white space, wherever it falls in the sketch" {
  first = "abcdefghijklmnopq"[..each(1..=17)]
  gap = each(" ", "\n", "  ", " \u{a0}", "\u{a0}", "\u{3000}", "\r\n\t")
  last = each("cat", "кот")
  text = "{first}{gap}{last}"
  expect rewritten("cat\tx\nкот\tx", "{first} {last}", "{text}, {last}") == "{text}, x"
}

expect rewrite(Glossary { pairs: [], protected: [" "] }, "").bytes.is_empty()
