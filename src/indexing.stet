// Builds the index of a glossary's phrases.
part of search

// A walk down the tree takes about as long as reading this many lanes, or as comparing the text
// with this many phrases that the lanes can't tell apart.
const max_slot_size = 128
const max_lookalikes = 16

// `tags` has a number for each pair, which its hits carry, to save the caller from looking it up.
pub fn Index.new(terms: Glossary, tags: [u32]) -> Index {
  claim identical(result.terms, terms) and result.tags == tags

  phrases = phrase.list_all(terms)
  lists = list_openings(phrases)
  var openings = lists.flat_map(list => list)

  // Of two terms that match at one position, the shorter is a prefix of the longer.
  openings.sort_by_int(next => -size_of(phrases, next))
  prove every list in lists {
    every next in list { openings.has(next) }
  }

  keys = Set.of(openings.map(next => next.key)).keys()
  prove every next in openings { keys.has(next.key) }
  slot_shift = 64 - ((keys.size + 1) * slots_per_key).bit_width()
  slots = group_by_slot(openings, phrases, slot_shift)
  is_crowded = slots.map(slot => is_crowd(slot))
  crowd = list_crowd(lists, is_crowded, slot_shift)
  tree = Tree(phrases, crowd)
  (table, first_rows) = fill_table(slots + node_slots(tree, lists, phrases), phrases, tags)
  Index {
    prefilter: Prefilter(phrases, keys),
    phrases,
    slot_shift,
    first_rows,
    table,
    is_crowded,
    has_crowds: not crowd.is_empty(),
    tree,
    terms: proof_only(terms),
    tags: proof_only(tags),
    openings: proof_only(lists),
  }
}

fn list_openings(phrases: [Phrase]) -> List<List<Opening>> {
  claim are_openings_of(phrases, result)

  var lists = List<List<Opening>>()
  for number, next in phrases { lists.push(opening.list_for(next, number)) }

  lists
}

fn size_of(phrases: [Phrase], next: Opening) -> Size {
  claim result == phrase_size(phrases, next.phrase)

  if phrases.get(next.phrase) is some(found) { found.folded.size } else { 0 }
}

inline fn slot_of(key: u64, shift: SlotShift) -> Size { Int(sketch.hash(key) >> shift) }

fn group_by_slot(openings: [Opening], phrases: [Phrase], shift: SlotShift) -> List<List<Opening>> {
  proved require is_longest_first(openings, phrases)
  claim every slot in result { is_longest_first(slot, phrases) }
  claim every next in openings {
    result.get(slot_of(next.key, shift)) is some(slot) and slot.has(next)
  }

  var slots = List.filled(1 << (64 - shift), List<Opening>())
  for at, next in openings {
    invariant at == openings.size or every slot in slots {
      every earlier in slot {
        phrase_size(phrases, earlier.phrase) >= phrase_size(phrases, openings[at].phrase)
      }
    }

    invariant every i in 0..at {
      slots.get(slot_of(openings[i].key, shift)) is some(slot) and slot.has(openings[i])
    }

    slots[slot_of(next.key, shift)].push(next)
  }

  slots
}

fn is_crowd(slot: [Opening]) -> Bool {
  slot.size > max_slot_size
    or (slot.size > max_lookalikes
      and slot.size - Set.of(slot.map(next => next.tail)).size > max_lookalikes)
}

// Returns the numbers of the phrases that are in a crowded slot.
fn list_crowd(lists: [List<Opening>], is_crowded: [Bool], shift: SlotShift) -> List<Size> {
  claim every number, list in lists {
    if any next in list { is_crowded.get(slot_of(next.key, shift)) == true } { result.has(number) }
  }

  var crowd = List<Size>()
  for number, list in lists {
    if list.any(next => is_crowded[slot_of(next.key, shift)]) { crowd.push(number) }
  }

  crowd
}

fn node_slots(tree: Tree, lists: [List<Opening>], phrases: [Phrase]) -> List<List<Opening>> {
  proved require are_openings_of(phrases, lists)
  claim every slot in result { is_longest_first(slot, phrases) }
  claim every node: Size {
    every number, list in lists {
      if tree.offers(node, number) {
        result.get(node) is some(slot) and every next in list { slot.has(next) }
      }
    }
  }

  tree.list_offers().map(numbers => slot_for(numbers, lists, phrases))
}

fn slot_for(numbers: [Size], lists: [List<Opening>], phrases: [Phrase]) -> List<Opening> {
  proved require are_openings_of(phrases, lists)
  claim is_longest_first(result, phrases)
  claim every number in numbers {
    lists.get(number) is some(list) and every next in list { result.has(next) }
  }

  var slot = numbers.flat_map(number => lists[number])
  slot.sort_by_int(next => -size_of(phrases, next))
  slot
}

// Also returns each slot's first row.
fn fill_table(slots: [List<Opening>], phrases: [Phrase], tags: [u32]) -> (Table, List<u32>) {
  proved require every slot in slots { is_longest_first(slot, phrases) }
  claim result.0.is_valid(phrases, tags) and result.1.size == slots.size
  claim every number, slot in slots {
    every next in slot { result.0.leads_to(result.1[number], next) }
  }

  var table = Table {}, first_rows = List<u32>()
  for slot in slots {
    first_rows.push(if slot.is_empty() { 0 } else { u32(table.rows.size) })
    table.add_slot(slot, phrases, tags)
  }

  (table, first_rows)
}

fn Table.add_slot(edit self, slot: [Opening], phrases: [Phrase], tags: [u32]) {
  proved require @is_valid(phrases, tags)
    and not @goes_on(@rows.size - 1)
    and is_longest_first(slot, phrases)
  claim @is_valid(phrases, tags) and not @goes_on(@rows.size - 1)
  claim every next in slot { @leads_to(old @rows.size, next) }
  claim every row: u32 {
    every next: Opening {
      if (old self).leads_to(row, next) { @leads_to(row, next) }
    }
  }

  var first: Size = 0
  while first < slot.size {
    invariant @goes_on(@rows.size - 1) == (0 < first < slot.size)
    invariant first == slot.size or every row in old @rows.size..@rows.size { @goes_on(row) }

    invariant every i in 0..first { @leads_to(old @rows.size, slot[i]) }

    end = min(first + phrases_per_row, slot.size)
    @add_row(slot[first..end], end < slot.size, phrases, tags)

    first = end
  }
}

fn Table.add_row(edit self, openings: [Opening], goes_on: Bool, phrases: [Phrase], tags: [u32]) {
  require 0 < openings.size <= phrases_per_row
  proved require @is_valid(phrases, tags) and is_longest_first(openings, phrases)
  proved require if @goes_on(@rows.size - 1) {
    are_no_shorter(@openings[@rows.size - 1], openings, phrases)
  }

  claim @is_valid(phrases, tags) and @extends(old self)
  claim @openings == old @openings + [openings] and @goes_on(@rows.size - 1) == goes_on

  var row = Row {}, info = RowInfo {}, numbers = [u32(0); lane_count]
  if goes_on { row.tails[phrases_per_row] = 0 }
  for lane, next in openings {
    invariant every k in 0..lane {
      is_lane(row, info, numbers[k], k, openings[k], phrases, tags)
    }

    invariant every k in lane..lane_count { not has_bit(info.protected_lanes, k) }

    row.tails[lane] = next.tail
    row.masks[lane] = next.mask
    numbers[lane] = u32(next.phrase)
    match phrases[next.phrase].role {
      :term(pair) => info.tags[lane] = tags[pair]
      :protected => info.protected_lanes |= u8(1) << lane
    }
  }

  @rows.push(row)
  @infos.push(info)
  @lane_phrases.extend(numbers)
  @openings = proof_only(@openings + [openings])
}
