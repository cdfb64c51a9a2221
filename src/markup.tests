import random
import unicode
import ./plain_markup
import ./samples

// Returns whether each character is markup.
fn markup_chars(text: Str) -> List<Bool> {
  var spans = List<Span>(), is_markup = List.filled(text.size, false)
  _ = find(text, :nothing, edit spans)
  for span in spans { is_markup[span.start..span.end].fill(true) }
  unicode.char_indices(text).map(((at, _)) => is_markup[at])
}

// The page has «» around its markup. The model has to agree too.
fn expect_markup(page: Str) {
  var text = "", expected = List<Bool>(), is_markup = false
  for c in page.chars {
    if c is '«' | '»' {
      is_markup = c == '«'
    } else {
      text.push_char(c)
      expected.push(is_markup)
    }
  }

  expect markup_chars(text) == expected
  expect plain_markup.markup_chars(text.char_list()) == expected
}

test "a code block runs from its fence through one that's as long, and as deep" {
  expect_markup(
    each(
      "a\n«```js\nb\n```»\nc",
      "\u{feff}«~~~ `a`\r\nb\r\n~~~~ \t»\r\nc",
      "«````\n```\n~~~~\n```` a\n  ````»\nb",
      "«> > ~~~\n> ~~~\n~~~\n>>> ~~~\n>\t> ~~~»\na",
      "«- > 12. * + 3) ~~~\n> - ~~~\n> ~~~»\na",
      "«~~~\n~~~\ra\n\n<!--\n~~~»\na -->",
      "a\n«~~~\nb\n\nc»",
      "«1.\t~~~\na»",
      "\u{feff}«~~~\n    ~~~\n \t~~~\n   ~~~»\na",
      "«> ~~~\n>     ~~~\n    > ~~~\n>\t ~~~»\na",
    )
  )
}

test "other lines open no code block" {
  expect_markup(each("~~\na", "a ~~~\nb", "-~~~\na", ". ~~~\na", "1- ~~~\na"))
  expect_markup(each("``` a`\nb", "a\r~~~\nb", "a\n\u{feff}~~~\nb"))
}

test "a comment runs to its end, or the file's" {
  expect_markup(
    each(
      "a «<!-- b\n\n~~~\n--->» c «<!---->» d",
      "«<!--> a -->» b «<!---> c -->» d",
      "a <!- b --> «<!-- c\n\nd»",
    )
  )
}

test "inline code ends at a run that's just as long, in its paragraph" {
  expect_markup(
    each(
      "a «`b`» c «``d ` e ``` f``» g",
      "«`a\n> b\r\nc`» d\n«```e```» f",
      "`` a «`b`» c",
      "- a «`\n- b `»c`",
      "`a\n\nb`\r\n \t>\r\nc`\n«- ~~~\n`»",
      "«`<!--`» a «<!-- ` -->» b `",
    )
  )
}

test "a tag ends at the next > in its paragraph" {
  expect_markup(
    each(
      "«<a href=`x`\n id=y>» b «</A>» 1 < 2 > 0 <3> <é>",
      "<a\n\nb> <c\n>\n«<d\n>» e>",
      "<a «`b`»",
    )
  )
}

test "a link's target ends at its own parenthesis, on its line" {
  expect_markup(
    each(
      "[a«](b (c) d)» e) ![f«]()»",
      "[a](b\n) [c](d( [e«](f)»",
      "[a\\](b) [c«](d\\)» e) [f][g] [h] (i)",
    )
  )
}

test "a link's definition is on a line that begins with its label" {
  expect_markup(
    each(
      "> [a«]: \t<b`>» \"c\"\r\n[d«]:»\r\ne",
      "[^1]: a\nb [c]: d\n- [e]: f\n[g\\]: h",
      "\u{feff}[a«](b)» [c«]:d»\u{3000}e",
    )
  )
}

test "an address runs up to white space, a < or a backtick" {
  expect_markup(
    each(
      "(«http://a/(b).» c «https://я»\u{a0}d",
      "«http://a<b>» c «http://d»` <«https://e»",
      "http:/a HTTP://b ftp://c x«http://»",
    )
  )
}

test "a backslash only counts in prose" {
  expect_markup(
    each("\\`a\\` \\<b> \\<!-- c", "\\\\«`a\\`» b \\\\\\`c`", "\\`«`a`» «<b \\>» «<!-- \\-->» c")
  )
}

// What's learned from one opener that isn't closed is used for the next.
test "a line of openers has the plain search's markup" (picks: List<u8>) {
  parts: List<Text> =
    each(["`", "``", "\\", " ", "\n"], ["](", "(", ")", "a", "\n"], ["<a", ">", "\n"])
  text = picks.first_items(60).map(pick => parts[pick % parts.size]).join("")
  expect markup_chars(text) == plain_markup.markup_chars(text.char_list())
}

test "a page of marks has the plain search's markup" (seed: u64, size: u8) {
  var rng = random.new(seed), text = ""
  while text.size < size { text.add(samples.any_markup(edit rng)) }
  expect markup_chars(text) == plain_markup.markup_chars(text.char_list())
}

// Returns spaces and tabs that lead from the line's start to this column.
fn any_indent(edit rng: random.Rng, column: Int) -> Text {
  var indent = ""
  for _ in 0..column / 4 { indent.add(["    ", "\t", " \t", "   \t"][rng.below(4)]) }
  indent + " ".repeat(column % 4)
}

// Returns a code block as a writer might indent it, in lists or not, with fences shown inside it.
fn any_block(edit rng: random.Rng) -> Text {
  var column = rng.below(6), block = any_indent(edit rng, column)
  for _ in 0..rng.below(3) {
    (mark, space) = (["-", "*", "+", "1.", "123)"][rng.below(5)], [" ", "\t"][rng.below(2)])
    block.add(mark + space)
    column = (column + mark.size + 1).round_up(if space == "\t" { 4 } else { 1 })
  }

  fence = ["```", "~~~"][rng.below(2)]
  block.add("{fence}\n")
  for _ in 0..rng.below(4) {
    block.add(any_indent(edit rng, column + 4 + rng.below(5)) + "{fence}\n")
    block.add(any_indent(edit rng, column) + "code\n")
  }

  block + any_indent(edit rng, rng.below(column + 4)) + fence
}

test "each block that a writer lays out is markup, and the prose around it isn't" (seed: u64) {
  var rng = random.new(seed), page = ""
  for _ in 0..4 { page.add("prose\n«{any_block(edit rng)}»\n") }
  expect_markup(page)
}
