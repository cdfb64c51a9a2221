part of cuts

spec fn start_of_last(bytes: [u8], at: Int, first: Int) -> Int {
  claim result < at and (at <= first or first <= result)
  decreases at - first

  if at - 1 > first and is_continuation_byte(bytes, at - 1) {
    start_of_last(bytes, at - 1, first)
  } else {
    at - 1
  }
}

spec fn end_of_gap(bytes: [u8], at: Int, last: Int) -> Int {
  claim at <= result <= max(at, last)
    and every i in at..result { 0 <= i < bytes.size and gap_bytes.has(bytes[i]) }
  decreases last - at

  if 0 <= at < min(last, bytes.size) and gap_bytes.has(bytes[at]) {
    end_of_gap(bytes, at + 1, last)
  } else {
    at
  }
}

// If white space follows the character here, it's joined with the one after that.
spec fn has_join_at(joins: Joins, folded: [u8], at: Int) -> Bool {
  end = at + size_at(folded, at)
  next = after_spaces(folded, end)
  if is_char_at(folded, at) and not char_in(folded, at).is_space() and next > end {
    is_char_at(folded, next) and joins.has(join_of(char_in(folded, at), char_in(folded, next)))
  }
}

spec fn has_joins(joins: Joins, folded: [u8]) -> Bool {
  every at in 0..folded.size { has_join_at(joins, folded, at) }
}

proof fn same_start(whole: [u8], from: Int, to: Int, at: Int, first: Int) {
  require 0 <= from <= to <= whole.size, 0 <= first < at <= to - from
  claim from + start_of_last(whole[from..to], at, first)
    == start_of_last(whole, from + at, from + first)
  decreases at

  if at - 1 > first { same_start(whole, from, to, at - 1, first) }
}

proof fn same_gap_end(whole: [u8], from: Int, to: Int, at: Int, last: Int) {
  require 0 <= from <= to <= whole.size, 0 <= at <= last <= to - from
  claim from + end_of_gap(whole[from..to], at, last) == end_of_gap(whole, from + at, from + last)
  decreases last - at

  if at < last { same_gap_end(whole, from, to, at + 1, last) }
}

// A cut is at ASCII white space, just after a character that isn't white space.
pub proof fn cut_follows_word(cuts: Cuts, text: [u8], cut: Int, at: Int) {
  require is_utf8(text), cuts.is_at(text, cut), is_char_at(text, at), at < cut
  claim cut < text.size and text[cut] < 128 and char_in(text, cut).is_space()
  claim at + size_at(text, at) <= cut and after_spaces(text, at) < cut
  claim if at + size_at(text, at) == cut {
    at == start_of_last(text, cut, max(cut - reach_back, 0))
  }

  decreases cut - at

  next = at + size_at(text, at)
  if next == cut {
    prove at == start_of_last(text, cut, max(cut - reach_back, 0))
  } else {
    cut_follows_word(cuts, text, cut, next)
  }
}

proof fn stops_at_cut(cuts: Cuts, pattern: Pattern, done: Int, text: [u8], at: Int, cut: Int) {
  require is_utf8(text), cuts.is_at(text, cut), has_joins(cuts.joins, pattern.folded), at < cut
  claim if pattern.rest_end(done, text, at) is some(end) { end <= cut }
  decreases pattern.folded.size - done

  if done < pattern.folded.size and pattern.rest_end(done, text, at) is not none {
    (later, next) = (done + size_at(pattern.folded, done), at + size_at(text, at))
    cut_follows_word(cuts, text, cut, at)
    if pattern.is_gap_at(done) {
      stops_at_cut(cuts, pattern, later, text, after_spaces(text, at), cut)
    } else if next < cut {
      stops_at_cut(cuts, pattern, later, text, next, cut)
    } else if later < pattern.folded.size {
      gap_end = end_of_gap(text, cut, cut + max_gap)
      prove is_char_at(text, gap_end)
        and not char_in(text, gap_end).is_space()
        and not char_in(text, at).is_space()
      letters.folds_well(char_in(text, at))
      gap_leads_to(pattern, later, text, cut, gap_end)
    }
  }
}

// If the pattern goes on past the text's gap, it has the same character after its own.
proof fn gap_leads_to(pattern: Pattern, done: Int, text: [u8], at: Int, end: Int) {
  require 0 <= at <= end < text.size, every i in at..end { gap_bytes.has(text[i]) }
  require is_char_at(text, end), not char_in(text, end).is_space()
  require pattern.rest_end(done, text, at) is not none,
    is_char_at(pattern.folded, after_spaces(pattern.folded, done))
  claim pattern.accepts(
    char_in(pattern.folded, after_spaces(pattern.folded, done)),
    char_in(text, end),
  )
  decreases pattern.folded.size - done

  letters.folds_well(char_in(text, at))
  if at < end {
    prove every i in 0..end - at + 1 { after_spaces(text, end - i) == end }
    gap_leads_to(
      pattern,
      done + size_at(pattern.folded, done),
      text,
      if pattern.is_gap_at(done) { end } else { at + 1 },
      end,
    )
  }
}
