// A Markdown text's lines, and what each says by how it begins.
import ./markdown { Fence }

const margin_bytes = ascii_set(" \t>")
const digits = ascii_set("0123456789")
pub const space_or_tab = ascii_set(" \t")
const tab_size = 4

// A fence that's this many columns further in than its block's first is more code.
const code_indent = 4

// The line ends at `end`, and its LF is at `feed`. The last line may have none. `may_define`
// says that it begins as a link definition's does.
pub data Line { start: Size, end: Size, feed: Size, may_define: Bool }

pub spec fn Line.is_at(self, text: [u8], at: Int) -> Bool {
  @start == markdown.line_start(text, at)
    and @end == markdown.line_end(text, at)
    and @feed == markdown.next_of(text, at, '\n')
    and @may_define == markdown.may_define(markdown.line_at(text, at))
    and @start <= @end <= @feed <= text.size
}

pub fn text_start(text: [u8]) -> Size {
  claim result == markdown.text_start(text)

  if text.starts_with("\u{feff}") { 3 } else { 0 }
}

pub fn Line.at(text: [u8], at: Size) -> Line {
  proved require markdown.text_start(text) <= at <= text.size
  claim result.is_at(text, at)

  start = if text[..at].find_last('\n') is some(before) { before + 1 } else { text_start(text) }
  feed = at + text[at..].find_or_end('\n')
  end = if feed < text.size and text.get(feed - 1) == '\r' { feed - 1 } else { feed }
  Line { start, end, feed, may_define: may_define(text[start..end]) }
}

fn may_define(line: [u8]) -> Bool {
  claim result == markdown.may_define(line)

  rest = line[line.skip(0, margin_bytes)..]
  rest.starts_with("[") and not rest.starts_with("[^")
}

pub inline fn Line.of(self, text: [u8]) -> [u8] { text[@start..@end] }

// Returns the LF that ends the paragraph, or else the text's end.
pub fn paragraph_end(text: [u8], at: Size) -> Size {
  claim result == markdown.paragraph_end(text, at)

  var feed = at + text[at..].find_or_end('\n')
  while feed < text.size {
    // No line so far has ended the paragraph.
    invariant every i in at..feed { not markdown.ends_paragraph(text, i) }

    next = Line.at(text, feed + 1)
    if interrupts(next.of(text)) { break }
    feed = next.feed
  }

  feed
}

fn interrupts(line: [u8]) -> Bool {
  claim result == markdown.interrupts(line)

  line.skip(0, margin_bytes) == line.size or fence_of(line) is not none
}

// Returns the fence of a line that could open a code block.
pub fn fence_of(line: [u8]) -> Fence? {
  claim result == markdown.fence_of(line)

  start = list_margin_end(line)
  mark = try line.get(start)
  if mark is not '~' | '`' { return none }
  end = run_end(line, start, mark)
  if end - start < 3 or (mark == '`' and line[end..].has('`')) { return none }
  margin = line[..start]
  Fence { mark, size: end - start, depth: depth_of(margin), column: column_after(margin) }
}

pub fn closes(line: [u8], fence: Fence) -> Bool {
  claim result == markdown.closes(line, fence)

  start = line.skip(0, margin_bytes)
  end = run_end(line, start, fence.mark)
  end - start >= fence.size
    and depth_of(line[..start]) == fence.depth
    and line.skip(end, space_or_tab) == line.size
    and column_after(line[..start]) < fence.column + code_indent
}

fn depth_of(margin: [u8]) -> Size { margin.count(byte => byte == '>') }

fn column_after(margin: [u8]) -> Size {
  claim result == markdown.column_after(margin)

  var column: Size = 0
  for byte in margin {
    column += if byte == '\t' { tab_size - column % tab_size } else { 1 }
  }

  column
}

fn list_margin_end(line: [u8]) -> Size {
  claim result == markdown.list_margin_end(line, 0)

  var at: Size = 0
  loop {
    invariant markdown.list_margin_end(line, at) == markdown.list_margin_end(line, 0)

    start = line.skip(at, margin_bytes)
    last = line.skip(start, digits)
    [mark, ' ' | '\t', ..] = line[last..] else return start
    is_list_mark = if last > start { mark is '.' | ')' } else { mark is '-' | '*' | '+' }
    if not is_list_mark { return start }
    at = last + 2
  }
}

pub fn run_end(text: [u8], start: Size, byte: u8) -> Size {
  claim result == markdown.run_end(text, start, [byte])

  var at = start
  while text.get(at) == byte { at += 1 }
  at
}
