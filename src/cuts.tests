import ./reference/reference { Rewritten }
import ./rewrite
import ./samples { Format, expect_plain_result }

fn glossary_of(pairs: Str, protected: Str) -> Glossary {
  Glossary { pairs: glossary.parse_pairs(pairs), protected: glossary.parse_phrases(protected) }
}

// Puts a bar at each cut.
fn with_cuts(pairs: Str, protected: Str, text: Str, is_markdown: Bool = false) -> Text {
  cuts = Cuts(Glossary { ..glossary_of(pairs, protected), is_markdown })
  padded = text + ".".repeat(reach)
  var marked = List<u8>()
  for at, byte in text.bytes {
    if cuts.find(padded, at, at + 1) == at { marked.push('|') }
    marked.push(byte)
  }

  marked.utf8_lossy()
}

test with_cuts {
  "", "", " a b\r\n\r\nя 語"           => " a| b|\r\n\r\nя| 語"
  "sign in\tx", "", "SIGN In a bin it" => "SIGN In| a| bin it"
  "", "мой кот", "Мой\n  Кот и"        => "Мой\n  Кот| и"
  "", "kids' ’n", "kids’ 'n it"        => "kids’ 'n| it"
  "", "a b", "a\n> > b\n> c"           => "a\n> > b|\n>| c"
  "", "", "a\u{ad} b \u{200b}c d"      => "a\u{ad} b \u{200b}c| d"
  "", "", "a \u{a0}b\t c          d"   => "a \u{a0}b\t c          d"
}

test "there's no cut after an article, if the glossary has any" {
  marked = each("a b| An\nb| (A\r\n  b| “aN *b", "data| plan| n| action| a\tb| an \tb")
  expect with_cuts("b\tc\tan", "", marked.replace("|", "")) == marked
  expect with_cuts("b\tc\t", "", "a b an b") == "a| b| an| b"
}

test "Markdown is only cut before an empty line, and not inside a phrase" {
  marked = each("a b\nc|\n\nd|\r\n\r\ne|\n\r\nf|\r\n\ng", "a\r\rb\n\rc\r\r\n\nd", "x\n\ny|\n\nz")
  expect with_cuts("", "x y", marked.replace("|", ""), is_markdown: true) == marked
}

const parts: List<Text> = ["a", "b", "Я", "語", "\u{301}", "+", " ", " ", " ", "\n", "\t", "\u{a0}"]

test "pieces give the same output and counts as the whole" (picks: List<u8>) {
  terms = glossary_of("a\tone\na b\ttwo\nя  +\tthree\n語\tfour\n\u{301}\tfive", "b a\n+ 語 a")
  text = picks.map(pick => parts[pick % parts.size]).join("") + ".".repeat(reach)
  expect rewrite_in_pieces(terms, text) == rewrite_whole(terms, text)
}

test "pieces give the plain search's output, whatever the glossary" (seed: u64, term_count: u8) {
  sample = samples.any_sample(seed, 1 + term_count % 12, 300)
  expect_plain_result(sample, rewrite_in_pieces(sample.glossary, sample.text))
}

test "pieces of Markdown give the plain search's output" (seed: u64, term_count: u8) {
  sample = samples.any_sample(seed, 1 + term_count % 12, 700, :markdown)
  expect_plain_result(sample, rewrite_in_pieces(sample.glossary, sample.text))
}

test "pieces with articles give the plain search's output" (seed: u64, terms: u8, format: Format) {
  sample = samples.any_sample(seed, 1 + terms % 12, 500, format, :with_articles)
  expect_plain_result(sample, rewrite_in_pieces(sample.glossary, sample.text))
}

test "a protected phrase comes through in all its forms, whole or in pieces" (seed: u64) {
  (terms, page) = samples.any_protected_page(seed, has_invisibles: false)
  expect rewrite_whole(terms, page).bytes.utf8() == page
  expect rewrite_in_pieces(terms, page).bytes.utf8() == page
}

test "no invisible character beside a phrase's words exposes it, in the page or the list" (
  seed: u64,
) {
  (terms, page) = samples.any_protected_page(seed, has_invisibles: true)
  expect rewrite_whole(terms, page).bytes.utf8() == page
  expect rewrite_in_pieces(terms, page).bytes.utf8() == page
}

// The claim on `rewrite.rewrite` is only tried by the tests in its own file.
fn rewrite_whole(terms: Glossary, text: Str) -> Rewritten {
  whole = rewrite.rewrite(terms, text)
  expect whole == reference.rewrite(terms, text)
  whole
}

// Cuts the text wherever it can be cut.
fn rewrite_in_pieces(terms: Glossary, text: Str) -> Rewritten {
  (cuts, rewriter) = (Cuts(terms), rewrite.Rewriter(terms))
  var bytes = List<u8>(), counts = List.filled(terms.pairs.size, 0), start = 0
  var space = rewrite.Workspace()
  while start < text.size {
    end = cuts.find(text, start + 1, text.size) else text.size
    rewriter.rewrite_into(text[start..end], space.left_open, edit space, edit counts)
    bytes.extend(space.output())
    start = end
  }

  Rewritten { bytes, counts }
}
