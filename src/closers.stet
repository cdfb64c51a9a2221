// Looks ahead for what closes inline code, a tag or a link.
//
// After an opener that isn't closed, the text is read on from just behind it. A paragraph of those
// would take time by the square of its size, so what each search has learned is kept.
import ./lines
import ./markdown

// A search from any of these positions stops at `to`. At first there are none.
data Searched { from: Size = 1, to: Size = 0 }

fn Searched.has(self, at: Int) -> Bool { @from <= at <= @to }

pub type Closers {
  pub readonly text: [u8],
  paragraph: Searched = Searched {},
  bracket: Searched = Searched {},  // for the next `>`
  runs: Searched = Searched {},
  last_runs: Map<Size, Size> = Map(),  // where the last of those runs of each size starts
  unmatched: List<Size> = [],          // parentheses that are never closed, the earliest last
}
  claim if @paragraph.from <= @paragraph.to {
    markdown.paragraph_end(@text, @paragraph.from) == @paragraph.to
  }
  claim if @bracket.from <= @bracket.to {
    markdown.next_of(@text, @bracket.from, '>') == @bracket.to
  }
  claim are_listed(@last_runs, @text, @runs.from, @runs.to)
  claim every start in @unmatched { markdown.target_end(@text, start + 1, 1) is none }

spec fn are_listed(last_runs: Map<Size, Size>, text: [u8], from: Int, to: Int) -> Bool {
  every at in from..to {
    every size: Size {
      if markdown.is_code_run(text, at, size) { last_runs.get(size) is some(last) and last >= at }
    }
  }
}

pub fn Closers.new(text: [u8]) -> Closers {
  claim result.text == text

  Closers { text }
}

fn Closers.paragraph_end(edit self, from: Size) -> Size {
  claim result == markdown.paragraph_end(@text, from) and @text == old @text

  if not @paragraph.has(from) {
    @paragraph = Searched { from, to: lines.paragraph_end(@text, from) }
  }

  @paragraph.to
}

// Returns the end of the paragraph's next run of just `size` backticks.
pub fn Closers.code_end(edit self, from: Size, size: Size) -> Size? {
  proved require size > 0 and @text.get(from) != '`'
  claim @text == old @text
  claim result == markdown.code_end(@text, from, markdown.paragraph_end(@text, from), size)

  end = @paragraph_end(from)
  is_listed = @runs.from <= from and end <= @runs.to
  if is_listed and (@last_runs.get(size) else -1) < from { return none }
  var at = from
  while next_run(@text, at, end) is some((start, after)) {
    invariant @text.get(at) != '`'
    invariant markdown.code_end(@text, at, end, size) == markdown.code_end(@text, from, end, size)

    if after - start == size { return after }
    at = after
  }

  @last_runs = list_last_runs(@text, from, end)
  @runs = Searched { from, to: end }
  none
}

fn list_last_runs(text: [u8], from: Size, end: Size) -> Map<Size, Size> {
  proved require text.get(from) != '`'
  claim are_listed(result, text, from, end)

  var last_runs = Map<Size, Size>(), at = from
  while next_run(text, at, end) is some((start, after)) {
    invariant text.get(at) != '`' and are_listed(last_runs, text, from, at)

    last_runs[after - start] = start
    at = after
  }

  last_runs
}

// Returns the start and the end of the first run of backticks that starts before `end`.
fn next_run(text: [u8], from: Size, end: Size) -> (Size, Size)? {
  start = from + try text[from..end].find('`')
  (start, lines.run_end(text, start, '`'))
}

// Returns the position after the paragraph's next `>`.
pub fn Closers.tag_end(edit self, from: Size) -> Size? {
  spec close = markdown.next_of((old self).text, from, '>')
  claim @text == old @text
  claim if close < markdown.paragraph_end(@text, from) {
    result == close + 1
  } else {
    result is none
  }

  if not @bracket.has(from) {
    @bracket = Searched { from, to: from + @text[from..].find_or_end('>') }
  }

  bracket = @bracket.to
  if bracket < @paragraph_end(from) { bracket + 1 } else { none }
}

// Returns the position after the `)` that matches the `(` at `start`, if it's on that line.
pub fn Closers.target_end(edit self, start: Size) -> Size? {
  claim result == markdown.target_end(@text, start + 1, 1) and @text == old @text

  while @unmatched.last() is some(next) and next < start { _ = @unmatched.pop() }
  if @unmatched.last() == start { return none }
  var inner = List<Size>()
  for at in start + 1..@text.size {
    // Each parenthesis that's still open is closed once those after it are.
    invariant markdown.target_end(@text, start + 1, 1)
      == markdown.target_end(@text, at, inner.size + 1)
    invariant every i, opening in inner {
      markdown.target_end(@text, opening + 1, 1) == markdown.target_end(@text, at, inner.size - i)
    }

    match @text[at] {
      '\n' => break
      '(' => inner.push(at)
      ')' => if inner.pop() is none { return at + 1 }
      else => {}
    }
  }

  inner.reverse()
  @unmatched = inner
  none
}

// Returns where the text next has white space or one of these bytes, or else its end.
pub inline fn word_end(text: [u8], from: Size, stops: [u8]) -> Size {
  claim result == markdown.word_end(text, from, stops)

  var at = from
  while at < text.size and not stops.has(text[at]) {
    if text.decode_char(at) is some((c, _)) and c.is_space() { break }
    at += 1
  }

  at
}
