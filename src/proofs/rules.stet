part of rules

// The rules leave no freedom: two choices that follow them replace the same spans.
pub proof fn choice_is_unique(terms: Glossary, text: [u8], one: [Match], other: [Match]) {
  require is_choice(terms, text, one), is_choice(terms, text, other)
  claim one.size == other.size and every i in 0..one.size { one[i].span == other[i].span }

  prove every i in 0..min(one.size, other.size) + 1 { agree_before(one, other, i) } by {
    if i > 0 {
      comes_no_later(terms, text, one, other, i - 1)
      comes_no_later(terms, text, other, one, i - 1)
    }
  }

  size = min(one.size, other.size)
  prove agree_before(one, other, size)
  if size < one.size { comes_no_later(terms, text, one, other, size) }
  if size < other.size { comes_no_later(terms, text, other, one, size) }
}

spec fn agree_before(one: [Match], other: [Match], end: Int) -> Bool {
  end <= min(one.size, other.size) and every i in 0..end { one[i].span == other[i].span }
}

proof fn comes_no_later(terms: Glossary, text: [u8], one: [Match], other: [Match], at: Int) {
  require is_choice(terms, text, one), is_choice(terms, text, other), 0 <= at < one.size
  require agree_before(one, other, at) or agree_before(other, one, at)
  claim at < other.size and other[at].span.ranks_with_or_above(one[at].span)

  prove every i in 0..at { one[i].span.end <= one[at].span.start }
  prove every i in at..other.size { other[at].span.ranks_with_or_above(other[i].span) }
  prove overlaps.is_decided(one[at].span, other)
}
