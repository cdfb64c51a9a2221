part of phrase

spec fn is_window_of(window: [u8], bytes: [u8]) -> Bool {
  every i in 0..min(bytes.size, window.size) { window[i] == bytes[i] }
}

// The character here is folded, and if it's a gap, it's between two that can be seen.
spec fn is_usual_at(folded: [u8], role: Role, at: Int) -> Bool {
  c = char_in(folded, at)
  letters.fold(c) == c
    and (c != ' '
      or role is not :protected
      or (at > 0
        and is_char_at(folded, at + 1)
        and not letters.is_space_or_invisible(char_in(folded, at + 1))))
}

spec fn has_capital_at(capitals: [u8], folded: [u8], at: Int) -> Bool {
  require at >= 0

  every i, byte in bytes_of(usual_capital(char_in(folded, at))) {
    at + i >= capitals.size or capitals[at + i] == byte
  }
}

spec fn is_usual_byte(phrase: Phrase, text: [u8], start: Int, k: Int) -> Bool {
  0 <= k < window_size
    and 0 <= start
    and start + k < text.size
    and if is_continuation_byte(text, start + k) {
      k > 0
        and ((text[start + k] == phrase.small[k] and text[start + k - 1] == phrase.small[k - 1])
          or (text[start + k] == phrase.capital[k]
            and text[start + k - 1] == phrase.capital[k - 1]))
    } else {
      text[start + k] == phrase.small[k] or text[start + k] == phrase.capital[k]
    }
}

proof fn usual_char_matches(phrase: Phrase, text: [u8], start: Int, at: Int) {
  require is_char_at(phrase.folded, at)
  require every k in at..at + size_at(phrase.folded, at) { is_usual_byte(phrase, text, start, k) }
  claim is_char_at(text, start + at) and size_at(text, start + at) == size_at(phrase.folded, at)
  claim letters.fold(char_in(text, start + at)) == char_in(phrase.folded, at)

  (c, size) = (char_in(phrase.folded, at), size_at(phrase.folded, at))
  capital = usual_capital(c)

  if capital == c { chars.bytes_are_char(text, start + at, c) }
}

proof fn usual_start_matches(phrase: Phrase, text: [u8], start: Int, from: Int, to: Int) {
  require 0 <= from <= to <= phrase.folded.size
  require not is_continuation_byte(phrase.folded, from), not is_continuation_byte(phrase.folded, to)
  require to == 0 or to == phrase.folded.size or phrase.folded[to - 1] != ' '
  require every k in 0..to { is_usual_byte(phrase, text, start, k) }
  claim phrase.pattern().rest_end(from, text, start + from)
    == phrase.pattern().rest_end(to, text, start + to)
  decreases to - from

  if from < to {
    next = from + size_at(phrase.folded, from)
    chars.next_char(phrase.folded, from)
    usual_char_matches(phrase, text, start, from)
    if phrase.is_gap(char_in(phrase.folded, from)) {
      usual_char_matches(phrase, text, start, next)
      letters.folds_well(char_in(text, start + from))
      letters.folds_well(char_in(text, start + next))
    }

    usual_start_matches(phrase, text, start, next, to)
  }
}

spec fn Phrase.leads_to(self, reading: Reading, c: Char, next: Reading) -> Bool {
  moves_on = next.done == reading.done + size_at(@folded, reading.done) and next.gap is :empty
  is_char_at(@folded, reading.done)
    and if @pattern().is_gap_at(reading.done) {
      reading.gap.after(c) is some(gap)
        and ((moves_on and gap is not :empty) or (next.done == reading.done and next.gap == gap))
    } else {
      @pattern().accepts(char_in(@folded, reading.done), c) and moves_on
    }
}

spec fn Phrase.are_next(self, next: [Reading], readings: [Reading], c: Char) -> Bool {
  (every later in next {
    any reading in readings { @leads_to(reading, c, later) }
  })
    and every reading in readings {
      every later: Reading {
        if @leads_to(reading, c, later) { next.has(later) }
      }
    }
}

// No end is made up, and the furthest of each reading isn't lost.
proof fn readings_go_on(phrase: Phrase, readings: [Reading], next: [Reading], text: [u8], at: Int) {
  require is_char_at(text, at), phrase.are_next(next, readings, char_in(text, at))

  spec after = at + size_at(text, at)
  claim every later in next {
    any reading in readings {
      phrase.end_of(later, text, after) <= phrase.end_of(reading, text, at)
    }
  }

  claim every reading in readings {
    if reading.done < phrase.folded.size and phrase.end_of(reading, text, at) >= 0 {
      any later in next {
        phrase.end_of(later, text, after) == phrase.end_of(reading, text, at)
      }
    }
  } by {
    c = char_in(text, at)
    moved = Reading { done: reading.done + size_at(phrase.folded, reading.done) }
    stayed = Reading { done: reading.done, gap: reading.gap.after(c) else :empty }
    prove if not phrase.pattern().is_gap_at(reading.done) or stayed.gap is not :empty {
      phrase.leads_to(reading, c, moved) and next.has(moved)
    }

    prove if phrase.pattern().is_gap_at(reading.done) {
      phrase.leads_to(reading, c, stayed) and next.has(stayed)
    }
  }
}
