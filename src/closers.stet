// Looks ahead for what closes inline code, a tag or a link.
import ./lines
import ./markdown

// Returns the end of the paragraph's next run of just `size` backticks.
pub fn code_end(text: [u8], from: Size, size: Size) -> Size? {
  proved require size > 0 and text.get(from) != '`'
  claim result == markdown.code_end(text, from, markdown.paragraph_end(text, from), size)

  end = lines.paragraph_end(text, from)
  var at = from
  while text[at..end].find('`') is some(offset) {
    start = at + offset
    at = lines.run_end(text, start, '`')
    if at - start == size { return at }
  }

  none
}

// Returns the position after the paragraph's next `>`.
pub fn tag_end(text: [u8], from: Size) -> Size? {
  spec close = markdown.next_of(text, from, '>')
  claim if close < markdown.paragraph_end(text, from) {
    result == close + 1
  } else {
    result is none
  }

  offset = try text[from..lines.paragraph_end(text, from)].find('>')
  from + offset + 1
}

// Returns the position after the `)` that matches the `(` at `start`, if it's on that line.
pub fn target_end(text: [u8], start: Size) -> Size? {
  claim result == markdown.target_end(text, start + 1, 1)

  var depth = 1
  for at in start + 1..text.size {
    match text[at] {
      '\n' => break
      '(' => depth += 1
      ')' => depth -= 1
      else => {}
    }

    if depth == 0 { return at + 1 }
  }

  none
}

// Returns where the text next has white space or one of these bytes, or else its end.
pub inline fn word_end(text: [u8], from: Size, stops: [u8]) -> Size {
  claim result == markdown.word_end(text, from, stops)

  var at = from
  while at < text.size and not stops.has(text[at]) {
    if text.decode_char(at) is some((c, _)) and c.is_space() { break }
    at += 1
  }

  at
}
