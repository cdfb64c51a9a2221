part of search

spec fn phrase_size(phrases: [Phrase], number: Int) -> Int {
  if phrases.get(number) is some(found) { found.folded.size } else { 0 }
}

spec fn is_longest_first(openings: [Opening], phrases: [Phrase]) -> Bool {
  (every next in openings { next.phrase < phrases.size }) and every j in 0..openings.size {
    every i in 0..j {
      phrase_size(phrases, openings[i].phrase) >= phrase_size(phrases, openings[j].phrase)
    }
  }
}

spec fn are_no_shorter(earlier: [Opening], later: [Opening], phrases: [Phrase]) -> Bool {
  earlier.size > 0 and every one in earlier {
    every other in later {
      phrase_size(phrases, one.phrase) >= phrase_size(phrases, other.phrase)
    }
  }
}

spec fn are_openings_of(phrases: [Phrase], lists: [List<Opening>]) -> Bool {
  lists.size == phrases.size and every number, list in lists {
    opening.cover(list, phrases[number].pattern()) and every next in list { next.phrase == number }
  }
}

spec fn is_lane(
  row: Row,
  info: RowInfo,
  number: u32,
  lane: Int,
  next: Opening,
  phrases: [Phrase],
  tags: [u32],
) -> Bool {
  0 <= lane < phrases_per_row
    and row.tails[lane] == next.tail
    and row.masks[lane] == next.mask
    and number == next.phrase
    and phrases.get(next.phrase) is some(found)
    and has_bit(info.protected_lanes, lane) == (found.role is :protected)
    and if found.role is :term(pair) { tags.get(pair) == info.tags[lane] }
}

spec fn Table.has_row(self, number: Int, phrases: [Phrase], tags: [u32]) -> Bool {
  opaque

  if not (0 <= number < min(@rows.size, min(@infos.size, @openings.size))) { return false }
  (row, info, openings) = (@rows[number], @infos[number], @openings[number])
  (number + 1) * lane_count <= @lane_phrases.size
    and openings.size <= phrases_per_row
    and is_longest_first(openings, phrases)
    and row.masks[phrases_per_row] == 0
    and not has_bit(info.protected_lanes, phrases_per_row)
    and (every lane, next in openings {
      is_lane(row, info, @lane_phrases[number * lane_count + lane], lane, next, phrases, tags)
    })
    and every lane in openings.size..phrases_per_row {
      row.masks[lane] == 0 and row.tails[lane] == 1
    }
}

// The row's slot goes on in the next row.
spec fn Table.goes_on(self, number: Int) -> Bool {
  @rows.get(number) is some(row) and row.tails[phrases_per_row] == 0
}

spec fn Table.is_valid(self, phrases: [Phrase], tags: [u32]) -> Bool {
  @rows.size > 0
    and @infos.size == @rows.size
    and @openings.size == @rows.size
    and @lane_phrases.size == @rows.size * lane_count
    and (every number in 0..@rows.size { @has_row(number, phrases, tags) })
    and every number in 1..@rows.size {
      if @goes_on(number - 1) {
        are_no_shorter(@openings[number - 1], @openings[number], phrases)
      }
    }
}

// The opening is in this row, or in a later one of its slot.
spec fn Table.leads_to(self, first: Int, next: Opening) -> Bool {
  any last in max(first, 0)..@openings.size {
    @openings[last].has(next) and every number in first..last { @goes_on(number) }
  }
}

spec fn Table.extends(self, before: Table) -> Bool {
  before.rows.is_prefix_of(@rows) and before.openings.is_prefix_of(@openings)
}

spec fn are_in_tree(
  tree: Tree,
  phrases: [Phrase],
  lists: [List<Opening>],
  is_crowded: [Bool],
  shift: SlotShift,
) -> Bool {
  opaque

  every number, list in lists {
    if any next in list { is_crowded.get(slot_of(next.key, shift)) == true } {
      phrases.get(number) is some(found) and tree.has(number, found.pattern())
    }
  }
}

spec fn are_offered(
  tree: Tree,
  lists: [List<Opening>],
  table: Table,
  first_rows: [u32],
  first_slot: Int,
) -> Bool {
  opaque

  every node: Size {
    every number, list in lists {
      if tree.offers(node, number) {
        first_rows.get(first_slot + node) is some(row)
          and every next in list { table.leads_to(row, next) }
      }
    }
  }
}
