part of markdown

// The bytes from `from` up to `to` are a piece, and `at` is in it or at its end.
spec fn is_in_piece(text: [u8], from: Int, to: Int, at: Int) -> Bool {
  0 <= from <= at <= to <= text.size and from < to and is_seam(text, from) and is_seam(text, to)
}

// This is the line end that a piece begins with, whose line is in the piece before.
spec fn is_first_break(text: [u8], from: Int, at: Int) -> Bool {
  from > 0 and (at == from or (at == from + 1 and text.get(from) == '\r'))
}

spec fn moved(end: Int?, by_size: Int) -> Int? {
  if end is some(at) { at + by_size } else { none }
}

proof fn same_run(text: [u8], from: Int, to: Int, at: Int, bytes: [u8]) {
  require 0 <= from <= at <= to <= text.size, not has_any_at(text, to, bytes)
  claim from + run_end(text[from..to], at - from, bytes) == run_end(text, at, bytes) <= to
  decreases to - at

  if at < to { same_run(text, from, to, at + 1, bytes) }
}

proof fn same_line(text: [u8], from: Int, to: Int, at: Int) {
  require is_in_piece(text, from, to, at), not is_first_break(text, from, at)
  claim from + line_start(text[from..to], at - from) == line_start(text, at)
  claim from + line_end(text[from..to], at - from) == line_end(text, at) <= to
  claim line_at(text[from..to], at - from) == line_at(text, at)
}

proof fn same_paragraph(text: [u8], from: Int, to: Int, at: Int) {
  require is_in_piece(text, from, to, at)

  spec end = paragraph_end(text, at)
  claim from + paragraph_end(text[from..to], at - from) == min(end, to)
  claim end <= to or (end == to + 1 and text[to] == '\r')

  decreases to - at

  if at < to {
    same_paragraph(text, from, to, at + 1)
    if text[at] == '\n' { same_line(text, from, to, at + 1) }
  }
}

proof fn same_code_end(text: [u8], from: Int, to: Int, at: Int, end: Int, size: Int) {
  require is_in_piece(text, from, to, at), from < at
  require end <= to or (end == to + 1 and text.get(to) == '\r')

  spec in_piece = code_end(text[from..to], at - from, min(end, to) - from, size)
  claim moved(in_piece, from) == code_end(text, at, end, size) and (in_piece else 0) <= to - from

  decreases to - at

  if at < to { same_code_end(text, from, to, at + 1, end, size) }
}

proof fn same_target_end(text: [u8], from: Int, to: Int, at: Int, depth: Int) {
  require is_in_piece(text, from, to, at)

  spec in_piece = target_end(text[from..to], at - from, depth)
  claim moved(in_piece, from) == target_end(text, at, depth) and (in_piece else 0) <= to - from

  decreases to - at

  if at < to {
    same_target_end(text, from, to, at + 1, depth + 1)
    same_target_end(text, from, to, at + 1, depth - 1)
    same_target_end(text, from, to, at + 1, depth)
  }
}

proof fn same_word_end(text: [u8], from: Int, to: Int, at: Int, stops: [u8]) {
  require is_in_piece(text, from, to, at)
  claim from + word_end(text[from..to], at - from, stops) == word_end(text, at, stops) <= to
  decreases to - at

  if at < to { same_word_end(text, from, to, at + 1, stops) }
}

proof fn same_opener(text: [u8], from: Int, to: Int, at: Int, opener: [u8]) {
  require is_in_piece(text, from, to, at), not opener.has('\r'), not opener.has('\n')
  claim appears_at(text[from..to], opener, at - from) == appears_at(text, opener, at)
}

proof fn same_inline_end(text: [u8], from: Int, to: Int, at: Int) {
  require is_in_piece(text, from, to, at), at < to, not is_first_break(text, from, at)

  spec in_piece = inline_end(text[from..to], at - from)
  claim moved(in_piece, from) == inline_end(text, at) and (in_piece else 0) <= to - from

  if text[at] == '`' {
    after = run_end(text, at, "`")
    same_run(text, from, to, at, "`")
    same_paragraph(text, from, to, after)
    same_code_end(text, from, to, after, paragraph_end(text, after), after - at)
  } else if text[at] == '<' {
    same_paragraph(text, from, to, at)
  } else if text[at] == ']' {
    same_line(text, from, to, at)
    if at + 2 <= to {
      same_target_end(text, from, to, at + 2, 1)
      same_run(text, from, to, at + 2, " \t")
      same_word_end(text, from, to, run_end(text, at + 2, " \t"), "")
    }
  }
}

spec fn Stretch.moved(self, by_size: Int) -> Stretch { Stretch { ..self, end: @end + by_size } }

proof fn line_break_is_quiet(text: [u8], open: Open, at: Int) {
  require text.get(at) == '\n' or appears_at(text, "\r\n", at)
  claim stretch_from(text, open, at)
    == Stretch { end: at + 1, is_markup: open is not :nothing, open }
}

proof fn same_stretch_from(text: [u8], from: Int, to: Int, open: Open, at: Int) {
  require is_in_piece(text, from, to, at), at < to

  spec stretch = stretch_from(text, open, at)
  claim stretch_from(text[from..to], open, at - from).moved(from) == stretch and stretch.end <= to

  if is_first_break(text, from, at) {
    line_break_is_quiet(text, open, at)
  } else {
    same_line(text, from, to, at)
    same_opener(text, from, to, at, "-->")
    same_inline_end(text, from, to, at)
    same_run(text, from, to, at, "`")
  }
}

proof fn stretch_has_byte(text: [u8], open: Open, at: Int) {
  claim stretch_from(text, open, at).end > at
}

proof fn same_stretch_over(text: [u8], from: Int, to: Int, at: Int) {
  require is_in_piece(text, from, to, from), from - 1 <= at < to
  require from == 0 or stretch_over(text, :nothing, from - 1).end == from

  spec whole = stretch_over(text, :nothing, at)
  spec part = stretch_over(text[from..to], open_at(text, from), at - from).moved(from)
  claim part.end == whole.end and at < whole.end <= to and part.open == whole.open
  claim at < from or part.is_markup == whole.is_markup

  decreases at - from + 1

  if at >= from {
    open = stretch_over(text, :nothing, at - 1).open
    same_stretch_over(text, from, to, at - 1)
    same_stretch_from(text, from, to, open, at)
    stretch_has_byte(text, open, at)
  }
}
