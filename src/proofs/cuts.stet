part of cuts

spec fn start_of_last(bytes: [u8], at: Int, first: Int) -> Int {
  claim result < at and (at <= first or first <= result)
  decreases at - first

  if at - 1 > first and is_continuation_byte(bytes, at - 1) {
    start_of_last(bytes, at - 1, first)
  } else {
    at - 1
  }
}

spec fn end_of_gap(bytes: [u8], at: Int, last: Int) -> Int {
  claim at <= result <= max(at, last)
    and every i in at..result { 0 <= i < bytes.size and gap_bytes.has(bytes[i]) }
  decreases last - at

  if 0 <= at < min(last, bytes.size) and gap_bytes.has(bytes[at]) {
    end_of_gap(bytes, at + 1, last)
  } else {
    at
  }
}

spec fn may_end_article(bytes: [u8], at: Int) -> Bool {
  start = if markdown.has_any_at(bytes, at - 1, "nN") { at - 2 } else { at - 1 }
  markdown.has_any_at(bytes, start, "aA")
    and bytes.get(start - 1) is not some('a'..='z' | 'A'..='Z')
}

// If white space follows the character here, it's joined with the one after that, and with a `>`.
// White space itself may end in a `>`, which is joined in the same way.
spec fn has_join_at(joins: Joins, folded: [u8], at: Int) -> Bool {
  (c, end) = (char_in(folded, at), at + size_at(folded, at))
  (before, next) = (if c.is_space() { '>' } else { c }, skip_spaces_spec(folded, end))
  if is_char_at(folded, at) and (c.is_space() or next > end) {
    is_char_at(folded, next)
      and joins.has(join_of(before, char_in(folded, next)))
      and joins.has(join_of(before, '>'))
  }
}

spec fn has_joins(joins: Joins, folded: [u8]) -> Bool {
  every at in 0..folded.size { has_join_at(joins, folded, at) }
}

proof fn same_start(whole: [u8], from: Int, to: Int, at: Int, first: Int) {
  require 0 <= from <= to <= whole.size, 0 <= first < at <= to - from
  claim from + start_of_last(whole[from..to], at, first)
    == start_of_last(whole, from + at, from + first)
  decreases at

  if at - 1 > first { same_start(whole, from, to, at - 1, first) }
}

proof fn same_gap_end(whole: [u8], from: Int, to: Int, at: Int, last: Int) {
  require 0 <= from <= to <= whole.size, 0 <= at <= last <= to - from
  claim from + end_of_gap(whole[from..to], at, last) == end_of_gap(whole, from + at, from + last)
  decreases last - at

  if at < last { same_gap_end(whole, from, to, at + 1, last) }
}

// A cut is at ASCII white space, just after a character that isn't white space.
proof fn cut_follows_word(cuts: Cuts, text: [u8], cut: Int, at: Int) {
  require is_utf8(text), cuts.is_at(text, cut), is_char_at(text, at), at < cut
  claim cut < text.size and text[cut] < 128 and char_in(text, cut).is_space()
  claim at + size_at(text, at) <= cut and skip_spaces_spec(text, at) < cut
  claim if at + size_at(text, at) == cut {
    at == start_of_last(text, cut, max(cut - reach_back, 0))
  }

  decreases cut - at

  next = at + size_at(text, at)
  if next == cut {
    prove at == start_of_last(text, cut, max(cut - reach_back, 0))
  } else {
    cut_follows_word(cuts, text, cut, next)
  }
}

// The cuts were made with this pattern in mind.
pub spec fn Cuts.knows(self, pattern: Pattern) -> Bool { has_joins(@joins, pattern.folded) }

pub proof fn stops_at_cut(
  cuts: Cuts,
  pattern: Pattern,
  done: Int,
  text: [u8],
  at: Int,
  gap: Gap,
  cut: Int,
) {
  require is_utf8(text), cuts.is_at(text, cut), cuts.knows(pattern), at < cut
  claim if pattern.reading_end(done, text, at, gap) is some(end) { end <= cut }
  decreases cut - at

  if done < pattern.folded.size and pattern.reading_end(done, text, at, gap) is not none {
    (later, next) = (done + size_at(pattern.folded, done), at + size_at(text, at))
    longer = gap.after(char_in(text, at)) else gap
    cut_follows_word(cuts, text, cut, at)
    if next < cut {
      stops_at_cut(cuts, pattern, later, text, next, :empty, cut)
      stops_at_cut(cuts, pattern, done, text, next, longer, cut)
    } else {
      gap_end = end_of_gap(text, cut, cut + max_gap)
      prove is_char_at(text, gap_end)
        and not letters.is_space_or_invisible(char_in(text, gap_end))
        and not letters.is_space_or_invisible(char_in(text, at))
      letters.folds_well(char_in(text, at))
      letters.folds_well(char_in(text, cut))
      letters.ascii_folds('>')
      prove has_join_at(cuts.joins, pattern.folded, done)
      gap_leads_to(pattern, later, text, cut, :empty, gap_end)
      gap_leads_to(pattern, done, text, cut, longer, gap_end)
      prove later >= pattern.folded.size or pattern.rest_end(later, text, cut) is none
    }
  }
}

// If the pattern goes on past the text's white space, a `>` follows that, or the pattern's next
// character.
proof fn gap_leads_to(pattern: Pattern, done: Int, text: [u8], at: Int, gap: Gap, end: Int) {
  require 0 <= at <= end < text.size, every i in at..end { gap_bytes.has(text[i]) }
  require is_char_at(text, end), not letters.is_space_or_invisible(char_in(text, end))

  spec next = skip_spaces_spec(pattern.folded, done)
  claim if pattern.reading_end(done, text, at, gap) is not none
      and is_char_at(pattern.folded, next) {
    char_in(text, end) == '>' or pattern.accepts(char_in(pattern.folded, next), char_in(text, end))
  }

  decreases end - at

  letters.folds_well(char_in(text, at))
  if at < end {
    gap_leads_to(pattern, done + size_at(pattern.folded, done), text, at + 1, :empty, end)
    gap_leads_to(pattern, done, text, at + 1, gap.after(char_in(text, at)) else gap, end)
  }
}
