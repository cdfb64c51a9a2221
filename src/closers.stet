// Looks ahead for what closes inline code or a tag.
import ./lines
import ./markdown

// Returns the end of the paragraph's next run of just `size` backticks.
pub fn code_end(text: [u8], from: Size, size: Size) -> Size? {
  proved require size > 0 and text.get(from) != '`'
  claim result == markdown.code_end(text, from, markdown.paragraph_end(text, from), size)

  end = lines.paragraph_end(text, from)
  var at = from
  while text[at..end].find('`') is some(offset) {
    start = at + offset
    at = lines.run_end(text, start, '`')
    if at - start == size { return at }
  }

  none
}

// Returns the position after the paragraph's next `>`.
pub fn tag_end(text: [u8], from: Size) -> Size? {
  spec close = markdown.next_of(text, from, '>')
  claim if close < markdown.paragraph_end(text, from) {
    result == close + 1
  } else {
    result is none
  }

  offset = try text[from..lines.paragraph_end(text, from)].find('>')
  from + offset + 1
}
