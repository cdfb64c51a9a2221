// Which bytes of a Markdown text are markup. These definitions never run. The claims about finding
// markup, and about leaving it alone, are in their terms.
part proofs/markdown

import ./chars { char_in, is_char_at }
import ./overlaps { Span }
import ./rules { between }

// A code block's first line has `size` of the byte `mark`, after `depth` of a quotation's marks.
// They start at `column`, which counts from 0.
pub data Fence { mark: u8, size: Size, depth: Size, column: Size } where size >= 3

// Only a comment or a code block can stay open past the end of a paragraph.
pub type Open = nothing | comment | block(Fence)

// A text is read from its start, a stretch at a time. `open` is what's open after this one.
pub spec data Stretch { end: Int, is_markup: Bool, open: Open }

// `open` is what's open where the text begins, which for a whole file is nothing.
pub spec fn is_markup(text: [u8], open: Open, at: Int) -> Bool {
  0 <= at < text.size and stretch_over(text, open, at).is_markup
}

pub spec fn has_markup(text: [u8], open: Open, span: Span) -> Bool {
  any at in span.start..span.end { is_markup(text, open, at) }
}

pub spec fn left_open(text: [u8], open: Open) -> Open {
  stretch_over(text, open, text.size - 1).open
}

// The stretch that has the byte at `at`. So what opens first wins, and nothing opens inside it.
pub spec fn stretch_over(text: [u8], open: Open, at: Int) -> Stretch {
  decreases at + 1

  if at < text_start(text) {
    return Stretch { end: text_start(text), is_markup: false, open }
  }

  before = stretch_over(text, open, at - 1)
  if at < before.end { before } else { stretch_from(text, before.open, at) }
}

pub spec fn stretch_from(text: [u8], open: Open, at: Int) -> Stretch {
  opaque

  (line, is_line_start) = (line_at(text, at), at == line_start(text, at))
  match open {
    :block(fence) => if is_line_start and closes(line, fence) {
      return Stretch { end: line_end(text, at), is_markup: true, open: :nothing }
    }
    :comment => if appears_at(text, "-->", at) {
      return Stretch { end: at + 3, is_markup: true, open: :nothing }
    }
    :nothing => {
      if is_line_start and fence_of(line) is some(fence) {
        return Stretch { end: line_end(text, at), is_markup: true, open: :block(fence) }
      }

      if appears_at(text, "<!--", at) {
        return Stretch { end: at + 4, is_markup: true, open: :comment }
      }

      if inline_end(text, at) is some(end) { return Stretch { end, is_markup: true, open } }
      return Stretch { end: prose_end(text, at), is_markup: false, open }
    }
  }

  Stretch { end: at + 1, is_markup: true, open }
}

// Where the markup ends that opens here and can't outlast its paragraph, if it's closed.
pub spec fn inline_end(text: [u8], at: Int) -> Int? {
  opaque

  if text.get(at) == '`' {
    from = run_end(text, at, "`")
    return code_end(text, from, paragraph_end(text, from), from - at)
  }

  if text.get(at) == '<' and text.get(at + 1) is some('a'..='z' | 'A'..='Z' | '/') {
    close = next_of(text, at, '>')
    if close < paragraph_end(text, at) { return close + 1 }
  }

  if appears_at(text, "](", at) { return target_end(text, at + 2, 1) }
  if appears_at(text, "]:", at) and may_define(line_at(text, at)) {
    return word_end(text, run_end(text, at + 2, " \t"), "")
  }

  if appears_at(text, "http://", at) or appears_at(text, "https://", at) {
    return word_end(text, at, "<`")
  }

  none
}

// Where the line has closed the `depth` parentheses that are open at `at`.
pub spec fn target_end(text: [u8], at: Int, depth: Int) -> Int? {
  claim if result is some(end) { at <= end <= max(at, text.size) }
  decreases text.size - at

  if depth == 0 { return at }
  match try text.get(at) {
    '\n' => none
    '(' => target_end(text, at + 1, depth + 1)
    ')' => target_end(text, at + 1, depth - 1)
    else => target_end(text, at + 1, depth)
  }
}

pub spec fn may_define(line: [u8]) -> Bool {
  opaque

  line.get(margin_end(line)) == '[' and line.get(margin_end(line) + 1) != '^'
}

// The first position from `at` on that has white space or one of these bytes, or else the end.
pub spec fn word_end(text: [u8], at: Int, stops: [u8]) -> Int {
  claim at <= result <= max(at, text.size)
  decreases text.size - at

  is_space = is_char_at(text, at) and char_in(text, at).is_space()
  if at >= text.size or is_space or has_any_at(text, at, stops) { return at }
  word_end(text, at + 1, stops)
}

// A run of backticks that isn't closed is prose, and so is what a backslash makes ordinary.
pub spec fn prose_end(text: [u8], at: Int) -> Int {
  if text.get(at) == '`' { return run_end(text, at, "`") }
  if text.get(at) == '\\' and has_any_at(text, at + 1, "\\`<]") { at + 2 } else { at + 1 }
}

// The end of the first run of just `size` backticks that starts from `at` up to `end`.
pub spec fn code_end(text: [u8], at: Int, end: Int, size: Int) -> Int? {
  claim if result is some(after) {
    at <= after - size < end and is_code_run(text, after - size, size)
  }

  decreases end - at

  if at >= end { return none }
  if is_code_run(text, at, size) { at + size } else { code_end(text, at + 1, end, size) }
}

pub spec fn is_code_run(text: [u8], at: Int, size: Int) -> Bool {
  size > 0 and text.get(at - 1) != '`' and run_end(text, at, "`") == at + size
}

// The LF that ends the paragraph, or else the text's end.
pub spec fn paragraph_end(text: [u8], at: Int) -> Int {
  claim min(at, text.size) <= result <= text.size
  claim result == text.size or ends_paragraph(text, result)
  claim every i in at..result { not ends_paragraph(text, i) }
  decreases text.size - at

  if at >= text.size { return text.size }
  if ends_paragraph(text, at) { at } else { paragraph_end(text, at + 1) }
}

pub spec fn ends_paragraph(text: [u8], at: Int) -> Bool {
  text.get(at) == '\n' and interrupts(line_at(text, at + 1))
}

pub spec fn interrupts(line: [u8]) -> Bool {
  opaque

  margin_end(line) == line.size or fence_of(line) is not none
}

// The fence of a line that could open a code block.
pub spec fn fence_of(line: [u8]) -> Fence? {
  opaque

  start = list_margin_end(line, 0)
  mark = try line.get(start)
  end = run_end(line, start, [mark])
  (size, depth) = (try Size.of(end - start), try Size.of(depth_of(line[..start])))
  column = try Size.of(column_after(line[..start]))
  is_fence = mark == '~' or (mark == '`' and next_of(line, end, '`') == line.size)
  if is_fence and size >= 3 { Fence { mark, size, depth, column } } else { none }
}

pub spec fn closes(line: [u8], fence: Fence) -> Bool {
  opaque

  start = margin_end(line)
  end = run_end(line, start, [fence.mark])
  depth_of(line[..start]) == fence.depth
    and end - start >= fence.size
    and run_end(line, end, " \t") == line.size
    and column_after(line[..start]) < fence.column + 4
}

pub spec fn depth_of(margin: [u8]) -> Int { margin.count(byte => byte == '>') }

// There's a tab stop at every fourth column.
pub spec fn column_after(margin: [u8]) -> Int {
  claim 0 <= result <= 4 * margin.size

  last = margin.last() else return 0
  before = column_after(margin[..margin.size - 1])
  if last == '\t' { before / 4 * 4 + 4 } else { before + 1 }
}

pub spec fn margin_end(line: [u8]) -> Int { run_end(line, 0, " \t>") }

// The end of a margin that may also hold list marks.
pub spec fn list_margin_end(line: [u8], at: Int) -> Int {
  claim at <= result <= max(at, line.size)
  decreases line.size - at

  start = run_end(line, at, " \t>")
  last = run_end(line, start, "0123456789")
  is_list_mark = has_any_at(line, last, if last > start { ".)" } else { "-*+" })
  if is_list_mark and has_any_at(line, last + 1, " \t") {
    list_margin_end(line, last + 2)
  } else {
    start
  }
}

// The line that has the byte at `at`, without its LF or CRLF.
pub spec fn line_at(text: [u8], at: Int) -> [u8] {
  between(text, line_start(text, at), line_end(text, at))
}

pub spec fn text_start(text: [u8]) -> Int {
  if appears_at(text, "\u{feff}", 0) { 3 } else { 0 }
}

pub spec fn line_start(text: [u8], at: Int) -> Int {
  claim text_start(text) <= result <= max(at, text_start(text))
  claim result == text_start(text) or text.get(result - 1) == '\n'
  claim every i in result..at { text.get(i) != '\n' }
  decreases at

  if at <= text_start(text) { return text_start(text) }
  if text.get(at - 1) == '\n' { at } else { line_start(text, at - 1) }
}

pub spec fn line_end(text: [u8], at: Int) -> Int {
  feed = next_of(text, at, '\n')
  if appears_at(text, "\r\n", feed - 1) { feed - 1 } else { feed }
}

// A line ends here, and the next one is empty.
pub spec fn is_before_empty_line(text: [u8], at: Int) -> Bool {
  next = at + if text.get(at) == '\r' { 2 } else { 1 }
  text.get(next - 1) == '\n' and (text.get(next) == '\n' or appears_at(text, "\r\n", next))
}

pub spec fn has_any_at(text: [u8], at: Int, bytes: [u8]) -> Bool {
  text.get(at) is some(byte) and bytes.has(byte)
}

// The first position from `at` on that has none of these bytes.
pub spec fn run_end(text: [u8], at: Int, bytes: [u8]) -> Int {
  claim at <= result <= max(at, text.size) and not has_any_at(text, result, bytes)
  claim every i in at..result { has_any_at(text, i, bytes) }
  decreases text.size - at

  if has_any_at(text, at, bytes) { run_end(text, at + 1, bytes) } else { at }
}

// The first position from `at` on that has this byte, or else the end.
pub spec fn next_of(text: [u8], at: Int, byte: u8) -> Int {
  claim min(at, text.size) <= result <= text.size
  claim result == text.size or text.get(result) == byte
  claim every i in at..result { text.get(i) != byte }
  decreases text.size - at

  if at >= text.size { return text.size }
  if text.get(at) == byte { at } else { next_of(text, at + 1, byte) }
}

// A text may be parted at its ends, and where an empty line follows one that isn't.
pub spec fn is_seam(text: [u8], at: Int) -> Bool {
  at == 0
    or at == text.size
    or (is_before_empty_line(text, at) and not has_any_at(text, at - 1, "\r\n"))
}

// What's open at this position of a whole file.
pub spec fn open_at(text: [u8], at: Int) -> Open { stretch_over(text, :nothing, at - 1).open }

// A piece that's read alone has the whole file's markup, and leaves the same open.
pub proof fn piece_reads_alike(text: [u8], from: Int, to: Int) {
  require 0 <= from <= to <= text.size, is_seam(text, from), is_seam(text, to)

  spec piece = text[from..to]
  spec open = open_at(text, from)
  claim every at in from..to {
    is_markup(piece, open, at - from) == is_markup(text, :nothing, at)
  }

  claim left_open(piece, open) == open_at(text, to)

  if from < to {
    if from > 0 { same_stretch_over(text, 0, from, from - 1) }
    same_stretch_over(text, from, to, to - 1)
    prove every at in from..to {
      is_markup(piece, open, at - from) == is_markup(text, :nothing, at)
    } by {
      same_stretch_over(text, from, to, at)
    }
  }
}
