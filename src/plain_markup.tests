// Finds a whole file's markup in the plainest way, as a model of the program's. It's written from
// the rules in NOTES.md, and calls none of the program's code.

// A line's characters, without its LF or CRLF, and where they begin.
data Row { start: Int, chars: List<Char> }

fn rows_of(text: [Char]) -> List<Row> {
  var rows = List<Row>(), start = Int(text.first() == '\u{feff}')
  for part in text[start..].split_where(c => c == '\n') {
    is_crlf = part.last() == '\r' and start + part.size < text.size
    rows.push(Row { start, chars: part[..part.size - Int(is_crlf)] })
    start += part.size + 1
  }

  rows
}

fn Row.end(self) -> Int { @start + @chars.size }

fn count_leading(chars: [Char], set: Str) -> Int {
  chars.find_where(c => not set.contains("{c}")) else chars.size
}

fn after(chars: [Char], set: Str) -> [Char] { chars[count_leading(chars, set)..] }

fn begins(chars: [Char], start: Str) -> Bool { chars.first_items(start.size) == start.char_list() }

fn after_list_marks(chars: [Char]) -> [Char] {
  rest = after(chars, " \t>")
  number = count_leading(rest, "0123456789")
  marks: List<Text> = if number > 0 { [".", ")"] } else { ["-", "*", "+"] }
  if marks.any(mark => begins(rest[number..], "{mark} ") or begins(rest[number..], "{mark}\t")) {
    after_list_marks(rest[number + 2..])
  } else {
    rest
  }
}

// Returns the column where the line's last characters, `rest`, begin.
fn Row.column_of(self, rest: [Char]) -> Int {
  var spaced = ""
  for c in @chars[..@chars.size - rest.size] {
    spaced.add(" ")
    while c == '\t' and spaced.size % 4 != 0 { spaced.add(" ") }
  }

  spaced.size
}

// Returns the fence that a line opens, how many `>` marks come before it, and its column.
fn Row.fence(self) -> (Text, Int, Int)? {
  rest = after_list_marks(@chars)
  if not (begins(rest, "~~~") or (begins(rest, "```") and not after(rest, "`").has('`'))) {
    return none
  }

  mark = "{rest[0]}"
  depth = @chars[..@chars.size - rest.size].count(c => c == '>')
  (mark.repeat(count_leading(rest, mark)), depth, @column_of(rest))
}

fn Row.closes(self, fence: Str, depth: Int, column: Int) -> Bool {
  rest = after(@chars, " \t>")
  begins(rest, fence)
    and after(after(rest, fence), " \t").is_empty()
    and @chars.count(c => c == '>') == depth
    and @column_of(rest) - column < 4
}

fn paragraph_end(rows: [Row]) -> Int {
  next = rows[1..].find_where(row => after(row.chars, " \t>").is_empty() or row.fence() is not none)
  rows[next else rows.size - 1].end()
}

// Returns where the markup ends that opens at `at`, in the first of these rows.
fn markup_end(text: [Char], rows: [Row], at: Int) -> Int? {
  if at == rows[0].start and rows[0].fence() is some((fence, depth, column)) {
    closing = rows[1..].first_where(row => row.closes(fence, depth, column)) else return text.size
    return closing.end()
  }

  if begins(text[at..], "<!--") {
    for close in at + 4..text.size {
      if begins(text[close..], "-->") { return close + 3 }
    }

    return text.size
  }

  line = rows[0].chars[min(at, rows[0].end()) - rows[0].start..]
  if begins(line, "http://") or begins(line, "https://") {
    return at + (line.find_where(c => c.is_space() or c is '<' | '`') else line.size)
  }

  opening = after(rows[0].chars, " \t>")
  if begins(line, "]:") and begins(opening, "[") and not begins(opening, "[^") {
    rest = after(line[2..], " \t")
    return at + line.size - rest.size + (rest.find_where(c => c.is_space()) else rest.size)
  }

  if begins(line, "](") {
    for size in 3..=line.size {
      if line[..size].count(c => c == '(') == line[..size].count(c => c == ')') { return at + size }
    }
  }

  match text[at..] {
    ['`', ..] => {
      runs = text[at..paragraph_end(rows)].chunks_by(c => c == '`')
      closing = try runs[1..].find_where(run => run == runs[0])
      at + runs[..closing + 2].sum(run => run.size)
    }
    ['<', 'a'..='z' | 'A'..='Z' | '/', ..] => at + 1 + try text[at..paragraph_end(rows)].find('>')
    else => none
  }
}

// Returns whether each character is markup.
pub fn markup_chars(text: [Char]) -> List<Bool> {
  rows = rows_of(text)
  var is_markup = List.filled(text.size, false), at = rows[0].start, row = 0
  while at < text.size {
    while row + 1 < rows.size and rows[row + 1].start <= at { row += 1 }
    if markup_end(text, rows[row..], at) is some(end) {
      is_markup[at..end].fill(true)
      at = end
    } else if ["\\\\", "\\`", "\\<", "\\]"].any(escape => begins(text[at..], escape)) {
      at += 2
    } else {
      at += max(count_leading(text[at..], "`"), 1)
    }
  }

  is_markup
}
