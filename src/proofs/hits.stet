part of search

spec fn Index.stands(self, number: Int, text: [u8], start: Int) -> Bool {
  @phrases.get(number) is some(found) and found.pattern().end_from(text, start) is not none
}

spec fn Index.openings_in(self, row: Int) -> [Opening] {
  if 0 <= row < @table.openings.size { @table.openings[row] } else { [] }
}

// One of the hit's lanes has this phrase.
pub spec fn Index.offers(self, hit: Hit, number: Int) -> Bool {
  any lane, next in @openings_in(hit.row) { has_bit(hit.lanes, lane) and next.phrase == number }
}

spec fn Index.is_protected(self, number: Int) -> Bool {
  @phrases.get(number) is some(found) and found.role is :protected
}

// The phrase in the hit's first lane.
pub spec fn Index.first_in(self, hit: Hit) -> Int {
  if @openings_in(hit.row).get(hit.lanes.trailing_zeros()) is some(next) { next.phrase } else { -1 }
}

spec fn Index.has_kind(self, row: Int, lanes: u8, is_protected: Bool) -> Bool {
  every lane in 0..lane_count {
    if has_bit(lanes, lane) {
      @openings_in(row).get(lane) is some(next) and @is_protected(next.phrase) == is_protected
    }
  }
}

pub spec fn Index.is_hit(self, hit: Hit, is_protected: Bool) -> Bool {
  opaque

  hit.lanes != 0
    and hit.row < @table.rows.size
    and @has_kind(hit.row, hit.lanes, is_protected)
    and (is_protected or @tags.get(@first_in(hit)) == hit.tag)
}

spec fn Index.rows_descend(self, one: Int, other: Int) -> Bool {
  opaque

  every first in @openings_in(one) {
    every second in @openings_in(other) {
      phrase_size(@phrases, first.phrase) >= phrase_size(@phrases, second.phrase)
    }
  }
}

spec fn Index.comes_before(self, one: Hit, other: Hit) -> Bool {
  one.start < other.start or (one.start == other.start and @rows_descend(one.row, other.row))
}

spec fn Index.are_listed(self, terms: [Hit], protected: [Hit], end: Int) -> Bool {
  (every hit in terms { hit.start < end and @is_hit(hit, false) })
    and (every hit in protected { hit.start < end and @is_hit(hit, true) })
    and (every j in 0..terms.size {
      every i in 0..j { @comes_before(terms[i], terms[j]) }
    })
    and every j in 0..protected.size {
      every i in 0..j { protected[i].start <= protected[j].start }
    }
}

spec fn Index.has_hit(self, terms: [Hit], protected: [Hit], start: Int, number: Int) -> Bool {
  if @is_protected(number) {
    any hit in protected { hit.start == start and @offers(hit, number) }
  } else {
    any hit in terms { hit.start == start and @offers(hit, number) }
  }
}

spec fn Index.has_all_before(self, text: [u8], terms: [Hit], protected: [Hit], end: Int) -> Bool {
  every start in 0..min(end, text.size) {
    every number in 0..@phrases.size {
      if @stands(number, text, start) { @has_hit(terms, protected, start, number) }
    }
  }
}

// There's a hit for each of the row's lanes that the tail fits.
spec fn Index.has_row_at(
  self,
  terms: [Hit],
  protected: [Hit],
  start: Int,
  row: Int,
  tail: u64,
) -> Bool {
  opaque

  every next in @openings_in(row) {
    if (tail & next.mask) == next.tail { @has_hit(terms, protected, start, next.phrase) }
  }
}

// The same goes for the rest of the row's slot.
spec fn Index.has_all_at(
  self,
  terms: [Hit],
  protected: [Hit],
  start: Int,
  first: Int,
  tail: u64,
) -> Bool {
  opaque

  every row in first..@table.rows.size {
    if every earlier in first..row { @table.goes_on(earlier) } {
      @has_row_at(terms, protected, start, row, tail)
    }
  }
}

spec fn Index.has_probe_hits(self, hits: Hits, chunk_start: Int, i: Int) -> Bool {
  if not (0 <= i < chunk_size) { return false }
  start = chunk_start + hits.chunk.passed[i]
  @has_all_at(hits.terms, hits.protected, start, hits.probes.rows[i], hits.probes.tails[i])
}

spec fn Index.may_follow(self, terms: [Hit], start: Int, row: Int) -> Bool {
  every hit in terms {
    if hit.start == start { @rows_descend(hit.row, row) }
  }
}

spec fn Row.are_lanes(self, tail: u64, lanes: u8) -> Bool {
  every lane in 0..lane_count {
    has_bit(lanes, lane) == ((tail & @masks[lane]) == @tails[lane])
  }
}

spec fn Table.has_lanes(self, row: Int, tail: u64, lanes: u8) -> Bool {
  @rows.get(row) is some(found) and found.are_lanes(tail, lanes)
}

spec fn has_any_lane(lanes: [u8], number: Int) -> Bool {
  lanes.get(number) is some(found) and found != 0
}

spec fn Index.are_tried(self, probes: Probes, probe_count: Int, count: Int) -> Bool {
  0 <= count <= padded_size
    and probe_count <= chunk_size
    and is_rising(probes.fitting[..count])
    and (every number in probes.fitting[..count] { number < probe_count })
    and every i in 0..probe_count {
      @table.has_lanes(probes.rows[i], probes.tails[i], probes.lanes[i])
        and (probes.lanes[i] == 0 or probes.fitting[..count].has(u16(i)))
    }
}

spec fn probe_at(chunk: Chunk, offset: Int) -> opening.Probe {
  opening.probe_of(rules.between(chunk.sketch, offset, offset + opening.size))
}

spec fn Index.is_probe(self, chunk: Chunk, probes: Probes, i: Int) -> Bool {
  if not (0 <= i < chunk_size) { return false }
  probe = probe_at(chunk, chunk.passed[i])
  probes.tails[i] == probe.tail
    and @first_rows.get(slot_of(probe.key, @slot_shift)) == probes.rows[i]
}

// The row leads to each opening with this key, of each phrase that stands at `start`.
spec fn Index.serves(self, row: Int, key: u64, text: [u8], start: Int) -> Bool {
  opaque

  every number, list in @openings {
    every next in list {
      if next.key == key and @stands(number, text, start) { @table.leads_to(row, next) }
    }
  }
}

// The probe has the row of its key's slot, or one that's as good for its position.
spec fn Index.is_routed(
  self,
  text: [u8],
  chunk_start: Int,
  chunk: Chunk,
  probes: Probes,
  i: Int,
) -> Bool {
  if not (0 <= i < chunk_size) { return false }
  probe = probe_at(chunk, chunk.passed[i])
  @is_probe(chunk, probes, i)
    or (probes.tails[i] == probe.tail
      and @serves(probes.rows[i], probe.key, text, chunk_start + chunk.passed[i]))
}

proof fn node_has_crowd(index: Index, text: [u8], start: Int, key: u64, node: Size) {
  require index.is_crowded.get(slot_of(key, index.slot_shift)) == true
  require index.tree.offers_all(node, text, start)
  claim if index.first_rows.get(index.is_crowded.size + node) is some(row) {
    index.serves(row, key, text, start)
  }
}

proof fn probe_is_loaded(chunk: Chunk, offset: Int) {
  require 0 <= offset < chunk_size

  spec word = chunk.sketch.load_le64(offset)
  claim probe_at(chunk, offset).key == sketch.key_of(word)
  claim probe_at(chunk, offset).tail
    == chunk.sketch.load_le64(offset + sketch.key_size_of(word))
      | (sketch.hash(sketch.key_of(word)) & sketch.spare_bits)
}

proof fn probe_hits_stay(index: Index, before: Hits, hits: Hits, chunk_start: Int, i: Int) {
  require before.terms.is_prefix_of(hits.terms), before.protected.is_prefix_of(hits.protected)
  require identical(hits.chunk, before.chunk), identical(hits.probes, before.probes)
  require index.has_probe_hits(before, chunk_start, i)
  claim index.has_probe_hits(hits, chunk_start, i)
}

proof fn last_lane_goes_on(index: Index, row: Int, tail: u64, lanes: u8) {
  require index.table.has_lanes(row, tail, lanes)
  claim (lanes >= next_row_lane) == index.table.goes_on(row)
}

proof fn nothing_fits(index: Index, hits: Hits, chunk_start: Int, i: Int) {
  require 0 <= i < chunk_size, index.table.has_lanes(hits.probes.rows[i], hits.probes.tails[i], 0)
  claim index.has_probe_hits(hits, chunk_start, i)

  last_lane_goes_on(index, hits.probes.rows[i], hits.probes.tails[i], 0)
}

proof fn next_row_may_follow(index: Index, terms: [Hit], start: Int, row: Int) {
  require index.table.goes_on(row), row + 1 < index.table.rows.size
  require every hit in terms {
    if hit.start == start { hit.row == row or index.rows_descend(hit.row, row) }
  }

  claim index.may_follow(terms, start, row + 1)
}

proof fn lanes_are_split(index: Index, row: u32, tail: u64, lanes: u8, protected: u8, terms: u8) {
  require index.table.has_lanes(row, tail, lanes)
  require protected == lanes & index.table.infos[row].protected_lanes
  require terms == lanes & ~(protected | next_row_lane)
  claim index.has_kind(row, protected, true) and index.has_kind(row, terms, false)
  claim every lane, next in index.openings_in(row) {
    if (tail & next.mask) == next.tail { has_bit(protected, lane) or has_bit(terms, lane) }
  }

  claim terms == 0
    or (terms.trailing_zeros() < index.openings_in(row).size
      and index.openings_in(row).size <= phrases_per_row
      and index.tags.get(index.openings_in(row)[terms.trailing_zeros()].phrase)
        == index.table.infos[row].tags[terms.trailing_zeros()])

  prove index.table.has_row(row, index.phrases, index.tags)
}

// This joins the search's steps: a phrase's position passes the prefilter, and its probe fits a
// lane.
proof fn chunk_has_hit(index: Index, text: [u8], start: Int, hits: Hits, at: Int, number: Int) {
  spec chunk = hits.chunk
  spec view = rules.between(text, start, text.size)
  spec end = min(view.size, chunk_size)

  require is_utf8(text),
    text.size <= 1 << 48,
    0 <= start <= at < start + end,
    index.stands(number, text, at)
  require every i in 0..end + 64 { chunk.sketch[i] == sketch.mark_at(view, i) }
  require every i in 0..end {
    if sketch.is_token(view, i)
        and index.prefilter.has_start(view, i)
        and index.prefilter.has_key(chunk.key_at(i)) {
      chunk.passed[..chunk.count].has(u16(i))
    }
  }

  require every i in 0..chunk.count { index.is_routed(text, start, chunk, hits.probes, i) }
  require every i in 0..chunk.count { index.has_probe_hits(hits, start, i) }

  claim index.has_hit(hits.terms, hits.protected, at, number)

  (offset, pattern) = (at - start, index.phrases[number].pattern())
  probe = opening.probe_of(opening.first_marks(text[at..]))
  sketch.edge_is_token(text, start, at)
  prove every i in 0..opening.size {
    chunk.sketch[offset + i] == sketch.mark_at(text[at..], i)
  } by {
    sketch.sketch_restarts(view, offset, i)
  }

  prove chunk.sketch[offset..offset + opening.size] == opening.first_marks(text[at..])
  probe_is_loaded(chunk, offset)
  prefilter.pattern_passes(index.prefilter, pattern, text, start, at)
  prove opening.cover(index.openings[number], pattern)
  prove any next in index.openings[number] { next.fits(probe) }
  prove index.prefilter.has_key(probe.key)
  prove chunk.passed[..chunk.count].has(u16(offset))
  prove every i in 0..chunk.count {
    every next in index.openings[number] {
      if chunk.passed[i] == offset and next.fits(probe) {
        index.has_hit(hits.terms, hits.protected, at, number)
      }
    }
  } by {
    prove index.is_routed(text, start, chunk, hits.probes, i) and next.phrase == number
    prove index.table.leads_to(hits.probes.rows[i], next)
    prove any row in 0..index.table.rows.size {
      index.openings_in(row).has(next)
        and index.has_row_at(hits.terms, hits.protected, at, row, probe.tail)
    }
  }
}
