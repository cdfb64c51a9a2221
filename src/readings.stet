// Finds a protected phrase's end where a gap meets more than white space. A `>` may be a
// quotation's mark or the phrase's own, as in "File > Save". All the readings are followed at once,
// since trying one after another could take exponential time.
part of phrase

// The phrase's first `done` bytes have been matched.
data Reading { done: Size, gap: Gap = :empty }

// Where this reading of the text before `at` leads, or -1.
spec fn Phrase.end_of(self, reading: Reading, text: [u8], at: Int) -> Int {
  @pattern().reading_end(reading.done, text, at, reading.gap) else -1
}

fn Phrase.furthest_end(self, done: Size, text: [u8], from: Size) -> Size? {
  claim result == @pattern().rest_end(done, text, from)

  spec furthest = @end_of(Reading { done }, text, from)
  var readings: List<Reading> = [Reading { done }], at = from, end: Size? = none
  while not readings.is_empty() {
    invariant (end else -1) <= min(furthest, at)
    invariant every reading in readings { @end_of(reading, text, at) <= furthest }
    invariant (end else -1) == furthest
      or any reading in readings { @end_of(reading, text, at) == furthest }

    if readings.any(reading => reading.done >= @folded.size) and @may_end(text, at) { end = at }
    if at == text.size { break }
    (c, size) = chars.char_at(text, at)
    next = @read_on(readings, c)
    proof readings_go_on(self, readings, next, text, at)
    (readings, at) = (next, at + size)
  }

  end
}

// Returns the readings that are left after one more character.
fn Phrase.read_on(self, readings: [Reading], c: Char) -> List<Reading> {
  claim @are_next(result, readings, c)

  var next = List<Reading>()
  for number, reading in readings {
    invariant @are_next(next, readings[..number], c)

    if reading.done >= @folded.size { continue }
    (wanted, size) = chars.char_at(@folded, reading.done)
    if not @is_gap(wanted) {
      if @accepts(wanted, c) { next.push_unique(Reading { done: reading.done + size }) }
    } else if widen(reading.gap, c) is some(gap) {
      if gap is not :empty { next.push_unique(Reading { done: reading.done + size }) }
      next.push_unique(Reading { done: reading.done, gap })
    }
  }

  next
}

// Returns the gap with one more character, or none if it can't take that.
fn widen(gap: Gap, c: Char) -> Gap? {
  claim result == gap.after(c)

  if letters.is_line_break(c) { return :broken }
  if c.is_space() {
    return if gap is :empty { :spaced } else { gap }
  }

  if letters.is_invisible(c) or (c == '>' and gap is :broken) { gap } else { none }
}
