// The pairs of terms and the protected phrases, and the files that list them.
import unicode
import ./letters

pub type Term = Text where it.size > 0
pub type Article = a | an

// `article` is the one that goes before the new term, if the glossary says.
pub data Pair { old_term: Term, new_term: Term, article: Article? = none }

// `is_markdown` says that it's applied to Markdown, where terms are only replaced in prose.
pub data Glossary { pairs: List<Pair>, protected: List<Term> = [], is_markdown: Bool = false }

pub fn Glossary.has_articles(self) -> Bool { @pairs.any(pair => pair.article is not none) }

pub type Problem =
  | not_two_columns
  | fourth_column
  | not_an_article
  | blank_term
  | repeated_term(first_line: Int)

pub data BadLine { line: Int, problem: Problem }

pub fn BadLine.message(self) -> Text {
  match @problem {
    :not_two_columns => "line {@line}: expected an old term, a tab and a new term"
    :fourth_column => "line {@line}: there are more than three columns"
    :not_an_article => "line {@line}: the third column can only be a or an"
    :blank_term => "line {@line}: a term is blank"
    :repeated_term(first_line) => "line {@line}: this old term is already on line {first_line}"
  }
}

// Spreadsheets and some editors begin a file with a byte-order mark, and files get joined.
fn trim(text: Str) -> Str {
  unicode.trim_where(text, c => c.is_space() or c == '\u{feff}')
}

fn parse_term(text: Str) -> Term? { Term.of(copy trim(text)) }

fn parse_article(column: Str, line: Int) -> Article? {
  word = parse_term(column) else return none
  Article.from_name(word.lower_ascii()) else fail BadLine { line, problem: :not_an_article }
}

// Reads a pair from each line that isn't blank.
pub fn parse_pairs(text: Str) -> List<Pair> {
  var pairs = List<Pair>(), first_lines = Map<Text, Int>()
  for index, row in text.lines() {
    line = index + 1
    if trim(row).is_empty() { continue }
    columns = row.split('\t').list()
    [left, right, ..] = columns else fail BadLine { line, problem: :not_two_columns }
    if columns.size > 3 { fail BadLine { line, problem: :fourth_column } }
    old_term = parse_term(left) else fail BadLine { line, problem: :blank_term }
    new_term = parse_term(right) else fail BadLine { line, problem: :blank_term }

    // Two lines that end in a CR alone would pass for one line of three columns.
    if columns.size == 3 and new_term.has('\r') { fail BadLine { line, problem: :not_two_columns } }
    article = if columns.get(2) is some(third) { parse_article(third, line) } else { none }

    // Terms match in any case, so no rule could choose between two that differ only in that.
    first_line = first_lines.get_or_insert(letters.fold_text(old_term), line)
    if first_line != line { fail BadLine { line, problem: :repeated_term(first_line) } }
    pairs.push(Pair { old_term, new_term, article })
  }

  pairs
}

const line_ends = ascii_set("\n\r")

// Reads a phrase from each line that isn't blank, once. Any text is a phrase, so nothing would
// notice if lines that end in a CR alone were run together.
pub fn parse_phrases(text: Str) -> List<Term> {
  var phrases = Set<Term>()
  for line in text.split_in(line_ends) {
    visible = unicode.trim_where(line, c => letters.is_space_or_invisible(c) or c == '\u{feff}')
    phrases.add(Term.of(copy visible) else continue)

    // An invisible end can make an edge that the phrase lacks without it, as in "a", U+FE0F, "b".
    if trim(line) != visible { phrases.add(Term(copy trim(line))) }
  }

  phrases.keys()
}

// Returns a protected phrase with one space in place of each run of white space and the invisible
// characters beside it, or none if it has no words.
pub fn single_spaced(phrase: Str) -> Term? {
  var spaced = ""
  for run in phrase.char_list().chunks_by(letters.is_space_or_invisible) {
    if run.any(c => c.is_space()) {
      spaced.push(' ')
    } else {
      for c in run { spaced.push_char(c) }
    }
  }

  Term.of(copy spaced.trim_chars(" "))
}
