// Finds where the old terms and the protected phrases may stand in a text.
//
// Each step costs more than the last, and sees far fewer positions:
// 1. The prefilter's vector lookups keep the positions whose first bytes some phrase has.
// 2. A position's key picks a small group of phrases. One vector compares the next eight bytes of
//    the sketch with seven of them, so phrases that share a first word cost no more than one. If
//    the group is a crowd, a walk down a tree picks a small one in its place.
// 3. What's left is compared with the text itself. Only that can accept a match.
part indexing, proofs/hits, proofs/index, proofs/matches

import masks
import cpu/filters
import cpu/simd
import cpu/simd512
import ./glossary { Glossary }
import ./lanes { is_rising, numbers_below }
import ./opening { Opening }
import ./overlaps { Match, Span }
import ./phrase { Phrase }
import ./prefilter { Chunk, Prefilter, chunk_size }
import ./rules
import ./sketch
import ./tree { Tree }

const lane_count = 8

// A row's last lane has no phrase. Everything fits it if the slot goes on in the next row.
const phrases_per_row = lane_count - 1
const next_row_lane: u8 = 1 << phrases_per_row

// Most slots are left empty, so that few groups share one.
const slots_per_key = 4

// An unused lane has a bit in `tails` that isn't in `masks`, so nothing fits.
type Row { tails: [u64; lane_count] = [1; lane_count], masks: [u64; lane_count] = [0; lane_count] }

type RowInfo { tags: [u32; phrases_per_row] = [0; phrases_per_row], protected_lanes: u8 = 0 }

type SlotShift = Int where 32 <= it < 64

// Row 0 is empty. `openings` has what's in each row's lanes.
type Table {
  rows: List<Row> = [Row {}],
  infos: List<RowInfo> = [RowInfo {}],
  lane_phrases: List<u32> = List.filled(lane_count, u32(0)),
  openings: ProofOnly<List<List<Opening>>> = proof_only([[]]),
}

// A hash table of the phrases, by their keys. In each slot, longer phrases come first. After
// the keys' slots, there's one for each of the tree's nodes.
pub type Index {
  phrases: List<Phrase>,  // The terms come first, so a term's number is its pair's.
  prefilter: Prefilter,
  slot_shift: SlotShift,
  first_rows: List<u32>,  // for each slot, where an empty one has row 0
  table: Table,
  is_crowded: List<Bool>,  // for each of the keys' slots
  has_crowds: Bool,
  tree: Tree,  // of the crowded slots' phrases
  pub readonly terms: ProofOnly<Glossary>,
  pub readonly tags: ProofOnly<List<u32>>,
  openings: ProofOnly<List<List<Opening>>>,  // of each phrase
}
  claim phrase.are_phrases_of(@terms, @phrases)
  claim every number, next in @phrases {
    if next.role is :term(pair) { pair == number }
  }
  claim @table.is_valid(@phrases, @tags)

  // However a phrase is spelled, the prefilter lets it through, and its slot has a lane that it
  // fits.
  claim are_openings_of(@phrases, @openings)
  claim every next in @phrases { @prefilter.lets_through(next.pattern()) }
  claim every list in @openings {
    every next in list {
      @prefilter.has_key(next.key)
        and @first_rows.get(slot_of(next.key, @slot_shift)) is some(row)
        and @table.leads_to(row, next)
    }
  }

  // If that slot is crowded, the phrase is in the tree too, and in the slot of each node that
  // offers it.
  claim are_in_tree(@tree, @phrases, @openings, @is_crowded, @slot_shift)
  claim are_offered(@tree, @openings, @table, @first_rows, @is_crowded.size)

// A position where the phrases in some lanes of a row may stand. `tag` is the longest one's, if
// they're terms.
pub data Hit { start: Size, row: u32, tag: u32, lanes: u8 }

const batch_size = 32
const padded_size = chunk_size + batch_size

// For each of a chunk's candidates, this has what follows its key, the first row of its key's slot,
// and the lanes there that it fits. `fitting` has the numbers of those that fit any.
type Probes {
  tails: [u64; chunk_size] = [0; chunk_size],
  rows: [u32; chunk_size] = [0; chunk_size],
  lanes: [u8; chunk_size] = [0; chunk_size],
  fitting: [u16; padded_size] = [0; padded_size],
}

// One text's hits. They're in order of position, and at each position, longer phrases come first.
pub type Hits {
  pub readonly terms: List<Hit> = [],
  protected: List<Hit> = [],
  chunk: Chunk = Chunk(),
  probes: Probes = Probes {},
}

// The hits are in order, and there's one for every phrase, wherever it stands in the text.
pub spec fn Index.are_hits_of(self, text: [u8], hits: Hits) -> Bool {
  @are_listed(hits.terms, hits.protected, text.size)
    and @has_all_before(text, hits.terms, hits.protected, text.size)
}

pub fn Hits.new() -> Hits { Hits {} }

pub fn Index.find_hits(self, text: [u8], edit hits: Hits) {
  proved require is_utf8(text)
  claim @are_hits_of(text, hits)

  hits.terms.clear()
  hits.protected.clear()
  for start in 0..text.size by chunk_size {
    invariant @has_all_before(text, hits.terms, hits.protected, start)

    @prefilter.scan(text, start, edit hits.chunk)
    @make_probes(hits.chunk, edit hits.probes)
    if @has_crowds { @avoid_crowds(text, start, hits.chunk, edit hits.probes) }
    count = @try_first_rows(hits.chunk.count, edit hits.probes)
    @add_hits(start, proof_only(min(start + chunk_size, text.size)), count, edit hits)
    prove every at in start..min(start + chunk_size, text.size) {
      every number in 0..@phrases.size {
        if @stands(number, text, at) { @has_hit(hits.terms, hits.protected, at, number) }
      }
    } by {
      chunk_has_hit(self, text, start, hits, at, number)
    }
  }
}

// The last batch runs past the candidates, where any offset will do.
simd fn Index.make_probes(self, chunk: Chunk, edit probes: Probes) {
  proved require every offset in chunk.passed[..chunk.count] { offset < chunk_size }
  claim every i in 0..chunk.count { @is_probe(chunk, probes, i) }

  simd.enable_gathers()
  simd512.enable()
  first_rows = @first_rows[..]
  shift = @slot_shift
  for at in 0..chunk.count by 8 {
    var offsets = [u64(0); 8], words = [u64(0); 8], hashes = [u64(0); 8], tails = [u64(0); 8]
    for k in 0..8 { offsets[k] = u64(chunk.passed[at + k]) % chunk_size }
    for k in 0..8 { words[k] = chunk.sketch.load_le64(Int(offsets[k])) }
    for k in 0..8 { hashes[k] = sketch.hash(sketch.key_of(words[k])) }
    for k in 0..8 { offsets[k] += u64(sketch.key_size_of(words[k])) }
    for k in 0..8 { tails[k] = chunk.sketch.load_le64(Int(offsets[k])) }
    for k in 0..8 {
      probes.tails[at + k] = tails[k] | (hashes[k] & sketch.spare_bits)
    }

    var rows = [u32(0); 8]
    for k in 0..8 {
      invariant every j in 0..k { first_rows.get(Int(hashes[j] >> shift)) == rows[j] }

      rows[k] = first_rows[Int(hashes[k] >> shift)]
    }

    for k in 0..8 { probes.rows[at + k] = rows[k] }
    prove every i in at..min(at + 8, chunk.count) { @is_probe(chunk, probes, i) } by {
      probe_is_loaded(chunk, chunk.passed[i])
      prove words[i - at] == chunk.sketch.load_le64(chunk.passed[i])
      prove probes.tails[i] == probe_at(chunk, chunk.passed[i]).tail
    }
  }
}

// Sends each probe of a crowded slot to the slot of the tree's node for its position.
fn Index.avoid_crowds(self, text: [u8], chunk_start: Size, chunk: Chunk, edit probes: Probes) {
  proved require every offset in chunk.passed[..chunk.count] { offset < chunk_size }
  proved require every i in 0..chunk.count { @is_probe(chunk, probes, i) }
  claim every i in 0..chunk.count { @is_routed(text, chunk_start, chunk, probes, i) }

  for i in 0..chunk.count {
    offset = chunk.passed[i]
    key = sketch.key_of(chunk.sketch.load_le64(offset))
    if not @is_crowded[slot_of(key, @slot_shift)] { continue }
    node = @tree.walk(text, chunk_start + offset) else continue
    probes.rows[i] = @first_rows[@is_crowded.size + node]
    proof node_has_crowd(self, text, chunk_start + offset, key, node)
    proof probe_is_loaded(chunk, offset)
  }
}

inline fn Row.lanes_for(self, tail: u64) -> u8 {
  claim @are_lanes(tail, result)

  var lanes: u8 = 0
  for k in 0..lane_count {
    lanes |= if (tail & @masks[k]) == @tails[k] { u8(1) << k } else { 0 }
  }

  lanes
}

// Returns how many of the probes fit. About half do, so a branch would often be mispredicted.
simd fn Index.try_first_rows(self, probe_count: Size, edit probes: Probes) -> Size {
  require probe_count <= chunk_size
  claim probes.tails == old probes.tails and probes.rows == old probes.rows
  claim @are_tried(probes, probe_count, result)

  simd512.enable()
  rows = @table.rows[..]
  for i in 0..probe_count {
    invariant every j in 0..i {
      @table.has_lanes(probes.rows[j], probes.tails[j], probes.lanes[j])
    }

    probes.lanes[i] = rows[probes.rows[i]].lanes_for(probes.tails[i])
  }

  spec all = numbers_below(probe_count)
  spec found = probes.lanes
  var count: Size = 0, numbers = [u16(0); batch_size]
  for at in 0..probe_count by batch_size {
    invariant count <= at
      and probes.fitting[..count] == all[..min(at, probe_count)].filter(i => has_any_lane(found, i))

    for k in 0..batch_size { numbers[k] = u16(at + k) }
    fitting = u64(masks.bitmask_x32(k => probes.lanes[at + k] != 0))
    wanted = (u64(1) << min(probe_count - at, batch_size)) - 1
    proof lanes.batch_filters(all, i => has_any_lane(found, i), at, numbers, fitting & wanted)
    count = filters.append_selected_u16(numbers, fitting & wanted, edit probes.fitting, count)
  }

  proof lanes.filter_rises(all, i => has_any_lane(found, i))
  prove every i in 0..probe_count {
    if found[i] != 0 { probes.fitting[..count].has(u16(i)) }
  } by {
    prove all[i] == i
  }

  count
}

simd fn Index.add_hits(self, chunk_start: Size, end: ProofOnly<Int>, count: Size, edit hits: Hits) {
  spec passed = (old hits).chunk.passed[..(old hits).chunk.count]
  proved require @are_listed(hits.terms, hits.protected, chunk_start) and chunk_start <= end
  proved require @are_tried(hits.probes, hits.chunk.count, count)
  proved require is_rising(hits.chunk.passed[..hits.chunk.count])
  proved require every offset in hits.chunk.passed[..hits.chunk.count] {
    chunk_start + offset < end
  }

  claim identical(hits.chunk, old hits.chunk) and identical(hits.probes, old hits.probes)
  claim @are_listed(hits.terms, hits.protected, end)
  claim (old hits).terms.is_prefix_of(hits.terms)
    and (old hits).protected.is_prefix_of(hits.protected)
  claim every i in 0..passed.size { @has_probe_hits(hits, chunk_start, i) }

  spec fitting = hits.probes.fitting[..count]
  for at, number in hits.probes.fitting[..count] {
    // Each probe that's been passed has all its hits.
    invariant every i in fitting[..at] { @has_probe_hits(hits, chunk_start, i) }

    spec before = hits
    start = chunk_start + hits.chunk.passed[number]
    @add_hits_at(start, hits.probes, number, edit hits.terms, edit hits.protected)
    prove every i in fitting[..at] { @has_probe_hits(hits, chunk_start, i) } by {
      probe_hits_stay(self, before, hits, chunk_start, i)
    }
  }

  prove every i in 0..passed.size { @has_probe_hits(hits, chunk_start, i) } by {
    if hits.probes.lanes[i] == 0 { nothing_fits(self, hits, chunk_start, i) }
  }
}

// Adds a probe's hits, from each row of its slot.
inline fn Index.add_hits_at(
  self,
  start: Size,
  probes: Probes,
  number: u16,
  edit terms: List<Hit>,
  edit protected: List<Hit>,
) {
  require number < chunk_size
  proved require @are_listed(terms, protected, start)
  proved require @table.has_lanes(probes.rows[number], probes.tails[number], probes.lanes[number])
  claim @are_listed(terms, protected, start + 1)
  claim (old terms).is_prefix_of(terms) and (old protected).is_prefix_of(protected)
  claim @has_all_at(terms, protected, start, probes.rows[number], probes.tails[number])

  spec first = probes.rows[number]
  spec tail = probes.tails[number]
  var row = probes.rows[number], fitting = probes.lanes[number]
  loop {
    @add_row_hits(start, row, fitting, proof_only(tail), edit terms, edit protected)
    prove every earlier in first..row { @has_row_at(terms, protected, start, earlier, tail) }

    proof last_lane_goes_on(self, row, tail, fitting)
    if fitting < next_row_lane { break }
    row += 1
    fitting = @table.rows[row].lanes_for(probes.tails[number])
    proof next_row_may_follow(self, terms, start, row - 1)
  }
}

inline fn Index.add_row_hits(
  self,
  start: Size,
  row: u32,
  fitting: u8,
  tail: ProofOnly<u64>,
  edit terms: List<Hit>,
  edit protected: List<Hit>,
) {
  proved require @table.has_lanes(row, tail, fitting)
    and @are_listed(terms, protected, start + 1)
    and @may_follow(terms, start, row)
  claim @are_listed(terms, protected, start + 1) and @has_row_at(terms, protected, start, row, tail)
  claim (old terms).is_prefix_of(terms) and (old protected).is_prefix_of(protected)
  claim every i in old terms.size..terms.size { terms[i].row == row }

  info = @table.infos[row]
  protected_lanes = fitting & info.protected_lanes
  term_lanes = fitting & ~(protected_lanes | next_row_lane)
  proof lanes_are_split(self, row, tail, fitting, protected_lanes, term_lanes)
  if protected_lanes != 0 {
    protected.push(Hit { start, row, tag: 0, lanes: protected_lanes })
  }

  if term_lanes != 0 {
    terms.push(Hit { start, row, tag: info.tags[term_lanes.trailing_zeros()], lanes: term_lanes })
  }
}

// Returns the number of the phrase in a lane, which for a term is its pair's.
fn Index.phrase_in(self, row: u32, lane: Int) -> Size {
  claim if @openings_in(row).get(lane) is some(next) { result == next.phrase }

  @table.lane_phrases[Int(row) * lane_count + lane]
}

// Lists the protected phrases that stand at these hits, in order of their starts.
pub fn Index.find_protected(self, text: [u8], hits: Hits, edit spans: List<Span>) {
  proved require @are_hits_of(text, hits)
  claim rules.are_all_protected(@terms, text, spans)

  spans.clear()
  for at, hit in hits.protected {
    invariant @are_sound(text, spans, if at == 0 { 0 } else { hits.protected[at - 1].start })

    @add_protected(text, hit, edit spans)
  }

  prove every span: Span {
    if rules.is_protected(@terms, text, span) { spans.has(span) }
  } by {
    protected_is_listed(self, text, hits, spans, span)
  }
}

inline fn Index.add_protected(self, text: [u8], hit: Hit, edit spans: List<Span>) {
  proved require @is_hit(hit, true) and @are_sound(text, spans, hit.start)
  claim @are_sound(text, spans, hit.start) and (old spans).is_prefix_of(spans)
  claim @has_spans(text, spans, hit, lane_count)

  var left = u64(hit.lanes)
  spec var passed = 0
  while left != 0 {
    invariant are_left(left, hit.lanes, passed)
    invariant @are_sound(text, spans, hit.start) and (old spans).is_prefix_of(spans)
    invariant @has_spans(text, spans, hit, passed)

    lane = masks.first_set_bit(left)
    prove @has_kind(hit.row, hit.lanes, true) and has_bit(hit.lanes, lane) and lane < lane_count
    found = @phrases[@phrase_in(hit.row, lane)]
    if found.quick_end_from(text, hit.start) is some(end) {
      spans.push(Span { start: hit.start, end })
    }

    left = masks.clear_first_set_bit(left)
    spec passed = lane + 1
  }
}

// Returns the longest term that stands at this hit and ends by `limit`.
pub fn Index.longest_term(self, text: [u8], hit: Hit, limit: Size) -> Match? {
  proved require @is_hit(hit, false)
  claim if result is some(found) { @has_match(hit, text, found) and found.span.end <= limit }
  claim every other: Match {
    if @has_match(hit, text, other) and other.span.end <= limit {
      result is some(found) and found.span.end >= other.span.end
    }
  }

  var left = u64(hit.lanes)
  spec var passed = 0
  while left != 0 {
    invariant are_left(left, hit.lanes, passed)
    invariant every lane, next in @openings_in(hit.row) {
      if lane < passed and has_bit(hit.lanes, lane) {
        not (@end_of(next.phrase, text, hit.start) is some(end) and end <= limit)
      }
    }

    lane = masks.first_set_bit(left)
    prove @has_kind(hit.row, hit.lanes, false) and has_bit(hit.lanes, lane) and lane < lane_count
    pair = @phrase_in(hit.row, lane)
    if @phrases[pair].quick_end_from(text, hit.start) is some(end) and end <= limit {
      found = Match { span: Span { start: hit.start, end }, pair }
      proof term_is_phrase(self, text, found)
      prove every other: Match {
        if @has_match(hit, text, other) and other.span.end <= limit { end >= other.span.end }
      } by {
        term_is_phrase(self, text, other)
        earlier_lane_is_longer(self, text, hit, lane, found, other)
      }

      return found
    }

    left = masks.clear_first_set_bit(left)
    spec passed = lane + 1
  }

  prove every other: Match {
    not (@has_match(hit, text, other) and other.span.end <= limit)
  } by {
    term_is_phrase(self, text, other)
  }

  none
}

// The match is a term of the glossary that stands in the text, and one of this hit's.
pub spec fn Index.has_match(self, hit: Hit, text: [u8], found: Match) -> Bool {
  found.span.start == hit.start and @offers(hit, found.pair) and rules.is_term(@terms, text, found)
}

// An earlier hit's terms start earlier, or are no shorter.
pub spec fn Index.are_ranked(self, hits: [Hit], text: [u8]) -> Bool {
  (every hit in hits { @is_hit(hit, false) }) and every j in 0..hits.size {
    every i in 0..j {
      hits[i].start <= hits[j].start and @outranks(hits[i], hits[j], text)
    }
  }
}

pub spec fn Index.outranks(self, earlier: Hit, later: Hit, text: [u8]) -> Bool {
  opaque

  every one: Match {
    every other: Match {
      if @has_match(earlier, text, one) and @has_match(later, text, other) {
        one.span.ranks_with_or_above(other.span)
      }
    }
  }
}
