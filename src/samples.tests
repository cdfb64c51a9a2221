// Generates a glossary and a text that's full of its phrases, with what the plain search makes of
// it.
import random
import unicode
import ./glossary { Article, Glossary, Pair }
import ./plain { PlainResult }
import ./reference/reference { Rewritten }

pub data Sample { glossary: Glossary, text: Text, expected: PlainResult }

pub fn expect_plain_result(sample: Sample, actual: Rewritten) {
  expect actual.bytes.utf8() == sample.expected.text
  expect actual.counts == sample.expected.counts
}

// There are few parts, so that terms often overlap and share prefixes. They have characters of
// every size in UTF-8, and ß, whose capital has another size.
const common_parts: List<Text> = [
  "a", "b", "ab", "z", "abcdefgh", "1", "9", "_", "é", "я", "ß", "σ", "𐐨", "語", " ", " ", " ", " ",
  " ", "-", "@", "`", "—", ">", "n", "'t", "’t", ".",
]

// Marks, joiners, unspaced scripts, odd white space, and letters that only seem to be another's
// case.
const rare_parts: List<Text> = [
  "\u{301}",
  "\u{3099}",
  "\u{fe0f}",
  "\u{e31}",
  "\u{ad}",
  "\u{200b}",
  "\u{200c}",
  "\u{200d}",
  "カ",
  "ก",
  "ς",
  "i",
  "İ",
  "ı",
  "k",
  "\u{212a}",
  "s",
  "ſ",
  "'",
  "’",
  "×",
  "\u{a0}",
]

const gaps: List<Text> = [
  "\n",
  "\n\u{a0}",
  "\r\n  ",
  "\u{3000}",
  "\t",
  "          ",
  "\n>",
  "\n> ",
  " \r> > ",
  "\r\n>>\n\u{a0}>\t",
]

// Some of these are old terms too.
const new_terms: List<Text> = [
  "1", "a b", "log on", "iPhone case", "Straße", "Я", "(3rd é", "(éa API",
]

fn pick(edit rng: random.Rng, choices: [Text]) -> Text { choices[rng.below(choices.size)] }

const line_starts: List<Text> = [
  "\n", "\n", "\n\n", "\r\n", "\r\n\r\n", "\n> ", "\n[", "\n\t", "\n- ", "\n1. ", "\n-\t", "\n   ",
  "\n    ",
]

// Some come twice, to be drawn more often.
const markup_parts: List<Text> = [
  "<!--", "-->", "-->", "-", "~", "`", "`", "`", "``", "<", "<a", "<Z", "</", ">", "\\", "\\", " ",
  "2) ", "* ", "+ ", "a", "я", "[", "[^", "]", "](", "](", "]:", "(", ")", ")", "http://",
  "https://",
]

const odd_spaces: List<Text> = ["\t", "\r", "\u{b}", "\u{a0}", "\u{3000}", "\u{feff}"]

// Returns a few characters that may open or close markup.
pub fn any_markup(edit rng: random.Rng) -> Text {
  match rng.below(16) {
    0 => pick(edit rng, line_starts) + pick(edit rng, ["```", "~~~"]) + pick(edit rng, ["", "\n"])
    1 | 2 => pick(edit rng, line_starts)
    3 => pick(edit rng, odd_spaces)
    else => pick(edit rng, markup_parts)
  }
}

fn any_part(edit rng: random.Rng) -> Text {
  if rng.below(6) == 0 { pick(edit rng, rare_parts) } else { pick(edit rng, common_parts) }
}

fn in_any_case(edit rng: random.Rng, text: Str) -> Text {
  style = rng.below(6)
  var out = "", is_word_start = true
  for c in text.chars {
    is_capital = match style {
      0 => false
      1 => out.is_empty()
      2 => is_word_start
      3 => true
      else => rng.below(3) == 0
    }

    out.push_char(if is_capital { plain.capital_of(c) } else { c })
    is_word_start = c == ' '
  }

  out
}

fn with_any_apostrophes(edit rng: random.Rng, text: Str) -> Text {
  var out = ""
  for c in text.chars {
    out.push_char(if c is '\'' | '’' { ['\'', '’'][rng.below(2)] } else { c })
  }

  out
}

// Returns at most `count` phrases, which begin with `start` and differ by more than their case.
fn any_phrases(edit rng: random.Rng, count: Int, start: Str) -> List<Text> {
  var phrases = List<Text>(), seen = Set<List<Char>>()
  for _ in 0..count {
    var phrase = if phrases.size > 0 and rng.below(3) == 0 {
      pick(edit rng, phrases)
    } else {
      copy start
    }

    for _ in 0..=rng.below(4) { phrase.add(any_part(edit rng)) }
    trimmed = unicode.trim(phrase)
    if not trimmed.is_empty() and seen.add(plain.folded_chars(trimmed)) { phrases.push(trimmed) }
  }

  phrases
}

// A few of each are nearly right.
const article_leads: List<Text> = [
  " ",
  " ",
  " ",
  "\n",
  "\u{a0}",
  "\u{feff}",
  "(",
  "[",
  "\"",
  "“",
  "*",
  ">",
  "_",
  "",
]

const article_spaces: List<Text> = [
  " ", " ", " ", "\n", "\r\n", "\t \n ", "          ", "\n\n", "\r", "",
]

const article_marks: List<Text> = ["", "", "", "", "**", "_", "[", "*_[", "* "]

fn any_article(edit rng: random.Rng) -> Text {
  pick(edit rng, article_leads)
    + pick(edit rng, ["a", "a", "A", "A", "an", "An", "AN", "aN"])
    + pick(edit rng, article_spaces)
    + pick(edit rng, article_marks)
}

pub type Format = text | markdown

// What's special about a sample's glossary.
pub type Kind = ordinary | with_articles | beginning_alike

pub fn any_sample(
  seed: u64,
  term_count: Int,
  text_size: Int,
  format: Format = :text,
  kind: Kind = :ordinary,
) -> Sample {
  var rng = random.new(seed)
  start = if kind is :beginning_alike { any_start(edit rng) } else { "" }
  terms = any_phrases(edit rng, term_count, start)
  var protected = any_phrases(edit rng, rng.below(4) + term_count / 16, start)
  if kind is :with_articles {
    protected.push(pick(edit rng, ["an", "(a", "a *", "*", "[", "z a"]))
  }

  text = any_text(edit rng, terms + protected + common_parts, text_size, format, kind)
  pairs = any_pairs(edit rng, terms, kind)
  is_markdown = format is :markdown
  Sample {
    glossary: Glossary {
      pairs,
      protected: glossary.parse_phrases(protected.join("\n")),
      is_markdown,
    },
    expected: plain.plain_rewrite(text, pairs, protected, is_markdown),
    text,
  }
}

fn any_start(edit rng: random.Rng) -> Text {
  var start = ""
  for _ in 0..=rng.below(20) { start.add(any_part(edit rng)) }
  start
}

// Returns at least `size` bytes, which are mostly these phrases in their many forms.
fn any_text(edit rng: random.Rng, phrases: [Text], size: Int, format: Format, kind: Kind) -> Text {
  var text = ""
  while text.size < size {
    next = if rng.below(8) == 0 { pick(edit rng, rare_parts) } else { pick(edit rng, phrases) }
    spaced = if rng.below(6) == 0 { next.replace(" ", pick(edit rng, gaps)) } else { next }
    spelled = if rng.below(3) == 0 { with_any_apostrophes(edit rng, spaced) } else { spaced }
    if kind is :with_articles and rng.below(2) == 0 { text.add(any_article(edit rng)) }
    is_entity = format is :markdown and rng.below(6) == 0
    if is_entity { text.add(pick(edit rng, ["&", "&#", "&a#"])) }
    text.add(in_any_case(edit rng, spelled))
    if is_entity { text.add(";") }
    if rng.below(2) == 0 { text.add(" ") }
    while format is :markdown and rng.below(2) == 0 { text.add(any_markup(edit rng)) }
  }

  text
}

fn any_pairs(edit rng: random.Rng, terms: [Text], kind: Kind) -> List<Pair> {
  var pairs = List<Pair>()
  for number, term in terms {
    ending = if rng.below(16) == 0 { "x".repeat(70) } else { pick(edit rng, ["", "{number}"]) }
    old_term = in_any_case(edit rng, term)
    var pair = Pair { old_term, new_term: pick(edit rng, new_terms) + ending }
    if kind is :with_articles and rng.below(4) > 0 { pair.article = Article.all[rng.below(2)] }
    pairs.push(pair)
  }

  pairs
}

const phrase_words: List<Text> = [
  "a", "visa", "master", "abcdefghijk", "ßя", "語", "2", "+", "a's", "visa’", "'2", "abcdefghijk’a",
  ">", ">>", ">a",
]

const before_phrase: List<Text> = ["", "(", "**", "_", "__", "x_", "я_"]
const after_phrase: List<Text> = ["", ")", "**", "_", "__", "_x", "_я"]

// Half the time this is empty.
fn any_invisibles(edit rng: random.Rng) -> Text {
  var out = ""
  while rng.below(2) == 0 {
    (first, last) =
      [(0xad, 0xad), (0x200b, 0x200d), (0xfe00, 0xfe0f), (0xe0100, 0xe01ef)][rng.below(4)]
    out.push_char(Char.of(u32(first + rng.below(last - first + 1))) else panic("it's a character"))
  }

  out
}

// Puts invisible characters before, between and after the parts, if `are_wanted`.
fn joined_invisibly(edit rng: random.Rng, parts: [Text], are_wanted: Bool) -> Text {
  if not are_wanted { return parts.join("") }
  var out = any_invisibles(edit rng)
  for part in parts { out.add(part + any_invisibles(edit rng)) }
  out
}

// Returns a page that has one protected phrase in many forms, and a glossary that has a pair for
// each of its words. So no byte of the page may change.
pub fn any_protected_page(seed: u64, has_invisibles: Bool) -> (Glossary, Text) {
  var rng = random.new(seed), words = List<Text>(), page = ""
  for _ in 0..=rng.below(5) { words.push(pick(edit rng, phrase_words)) }
  for _ in 0..12 {
    var parts = List<Text>()
    for number, word in words {
      if number > 0 {
        gap = if rng.below(2) == 0 { " " } else { pick(edit rng, gaps) }
        for c in gap.chars { parts.push("{c}") }
      }

      spelled = with_any_apostrophes(edit rng, word)
      parts.push(in_any_case(edit rng, spelled))
    }

    page.add(pick(edit rng, before_phrase))
    page.add(joined_invisibly(edit rng, parts, has_invisibles))
    page.add("{pick(edit rng, after_phrase)}, and\n")
  }

  pairs = Set.of(words).map(word => Pair { old_term: word, new_term: "changed" })
  line = joined_invisibly(edit rng, words.flat_map(word => [word, " "]), has_invisibles)
  (Glossary { pairs, protected: glossary.parse_phrases(line) }, page)
}
