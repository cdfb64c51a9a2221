// Finds where the old terms and the protected phrases may stand in a text.
//
// Each stage costs more than the last, and sees far fewer positions:
// 1. The prefilter's vector lookups keep the positions whose first bytes some phrase has.
// 2. A position's key picks a small group of phrases. One vector compares the next eight bytes of
//    the sketch with seven of them, so phrases that share a first word cost no more than one.
// 3. What's left is compared with the text itself. Only that can accept a match.
import masks
import cpu/filters
import cpu/simd
import cpu/simd512
import ./glossary { Glossary }
import ./opening { Opening }
import ./overlaps { Span }
import ./phrase { Phrase }
import ./prefilter { Chunk, Prefilter, chunk_size }
import ./sketch

const lane_count = 8

// A row's last lane has no phrase. Everything fits it if the slot goes on in the next row.
const phrases_per_row = lane_count - 1
const next_row_lane: u8 = 1 << phrases_per_row

// Most slots are left empty, so that few groups share one.
const slots_per_key = 4

// An unused lane has a bit in `tails` that isn't in `masks`, so nothing fits.
type Row { tails: [u64; lane_count] = [1; lane_count], masks: [u64; lane_count] = [0; lane_count] }

type RowInfo { tags: [u32; phrases_per_row] = [0; phrases_per_row], protected_lanes: u8 = 0 }

type SlotShift = Int where 32 <= it < 64

// A hash table of the phrases, by their keys. In each slot, longer phrases come first.
pub type Index {
  phrases: List<Phrase>,  // The terms come first, so a term's number is its pair's.
  prefilter: Prefilter,
  slot_shift: SlotShift,
  first_rows: List<u32>,  // for each slot, where an empty one has row 0, which is empty too
  rows: List<Row> = [Row {}],
  infos: List<RowInfo> = [RowInfo {}],
  lane_phrases: List<u32> = List.filled(lane_count, u32(0)),
}

// A position where the phrases in some lanes of a row may stand. `tag` is the longest one's, if
// they're terms.
pub data Hit { start: Size, row: u32, tag: u32, lanes: u8 }

const batch_size = 32
const padded_size = chunk_size + batch_size

// For each of a chunk's candidates, this has what follows its key, the first row of its key's slot,
// and the lanes there that it fits. `fitting` has the numbers of those that fit any.
type Probes {
  tails: [u64; chunk_size] = [0; chunk_size],
  rows: [u32; chunk_size] = [0; chunk_size],
  lanes: [u8; chunk_size] = [0; chunk_size],
  fitting: [u16; padded_size] = [0; padded_size],
}

// One text's hits. They're in order of position, and at each position, longer phrases come first.
pub type Hits {
  pub readonly terms: List<Hit> = [],
  protected: List<Hit> = [],
  chunk: Chunk = Chunk(),
  probes: Probes = Probes {},
}

pub fn Hits.new() -> Hits { Hits {} }

// `tags` has a number for each pair, which its hits carry, to save the caller from looking it up.
pub fn Index.new(glossary: Glossary, tags: [u32]) -> Index {
  var phrases = List<Phrase>(), openings = List<Opening>()
  for number, pair in glossary.pairs { phrases.push(Phrase.of_term(pair.old_term, number)) }
  for text in glossary.protected { phrases.push(Phrase.of_protected(text) else continue) }
  for number, phrase in phrases { openings.append(opening.list_for(phrase, number)) }

  keys = Set.of(openings.map(next => next.key)).keys()
  slot_bits = ((keys.size + 1) * slots_per_key).bit_width()
  slot_shift = 64 - slot_bits

  // Of two terms that match at one position, the shorter is a prefix of the longer.
  openings.sort_by_int(next => -phrases[next.phrase].folded.size)
  openings.sort_by_int(next => Int(sketch.hash(next.key) >> slot_shift))
  var index = Index {
    prefilter: Prefilter(phrases, keys),
    phrases,
    slot_shift,
    first_rows: List.filled(1 << slot_bits, u32(0)),
  }

  for group in openings.chunks_by(next => sketch.hash(next.key) >> slot_shift) {
    index.first_rows[Int(sketch.hash(group[0].key) >> slot_shift)] = u32(index.rows.size)
    for first in 0..group.size by phrases_per_row {
      index.add_row(
        group[first..].first_items(phrases_per_row),
        first + phrases_per_row < group.size,
        tags,
      )
    }
  }

  index
}

fn Index.add_row(edit self, openings: [Opening], is_continued: Bool, tags: [u32]) {
  var row = Row {}, info = RowInfo {}, numbers = [u32(0); lane_count]
  if is_continued { row.tails[phrases_per_row] = 0 }
  for lane, next in openings {
    row.tails[lane] = next.tail
    row.masks[lane] = next.mask
    numbers[lane] = u32(next.phrase)
    match @phrases[next.phrase].role {
      :term(pair) => info.tags[lane] = tags[pair]
      :protected => info.protected_lanes |= u8(1) << lane
    }
  }

  @rows.push(row)
  @infos.push(info)
  @lane_phrases.extend(numbers)
}

pub fn Index.find_hits(self, text: [u8], edit hits: Hits) {
  hits.terms.clear()
  hits.protected.clear()
  for start in 0..text.size by chunk_size {
    @prefilter.scan(text, start, edit hits.chunk)
    @make_probes(hits.chunk, edit hits.probes)
    count = @try_first_rows(hits.chunk.count, edit hits.probes)
    @add_hits(start, count, edit hits)
  }
}

// The last batch runs past the candidates, where any offset will do.
simd fn Index.make_probes(self, chunk: Chunk, edit probes: Probes) {
  simd.enable_gathers()
  simd512.enable()
  first_rows = @first_rows[..]
  shift = @slot_shift
  for at in 0..chunk.count by 8 {
    var offsets = [u64(0); 8], words = [u64(0); 8], hashes = [u64(0); 8], tails = [u64(0); 8]
    for k in 0..8 { offsets[k] = u64(chunk.passed[at + k]) % chunk_size }
    for k in 0..8 { words[k] = chunk.sketch.load_le64(Int(offsets[k])) }
    for k in 0..8 { hashes[k] = sketch.hash(sketch.key_of(words[k])) }
    for k in 0..8 { offsets[k] += u64(sketch.key_size_of(words[k])) }
    for k in 0..8 { tails[k] = chunk.sketch.load_le64(Int(offsets[k])) }
    for k in 0..8 {
      probes.tails[at + k] = tails[k] | (hashes[k] & sketch.spare_bits)
    }

    var rows = [u32(0); 8]
    for k in 0..8 { rows[k] = first_rows[Int(hashes[k] >> shift)] }
    for k in 0..8 { probes.rows[at + k] = rows[k] }
  }
}

inline fn Row.lanes_for(self, tail: u64) -> u8 {
  var lanes: u8 = 0
  for k in 0..lane_count {
    lanes |= if (tail & @masks[k]) == @tails[k] { u8(1) << k } else { 0 }
  }

  lanes
}

// Returns how many of the probes fit. About half do, so a branch would often be mispredicted.
simd fn Index.try_first_rows(self, probe_count: Size, edit probes: Probes) -> Size {
  require probe_count <= chunk_size

  simd512.enable()
  rows = @rows[..]
  for i in 0..probe_count {
    probes.lanes[i] = rows[probes.rows[i]].lanes_for(probes.tails[i])
  }

  var count: Size = 0, numbers = [u16(0); batch_size]
  for at in 0..probe_count by batch_size {
    for k in 0..batch_size { numbers[k] = u16(at + k) }
    fitting = u64(masks.bitmask_x32(k => probes.lanes[at + k] != 0))
    wanted = (u64(1) << min(probe_count - at, batch_size)) - 1
    count = filters.append_selected_u16(numbers, fitting & wanted, edit probes.fitting, count)
  }

  count
}

simd fn Index.add_hits(self, chunk_start: Size, count: Size, edit hits: Hits) {
  for number in hits.probes.fitting[..count] {
    start = chunk_start + hits.chunk.passed[number]
    var row = hits.probes.rows[number], lanes = hits.probes.lanes[number]
    loop {
      info = @infos[row]
      protected_lanes = lanes & info.protected_lanes
      term_lanes = lanes & ~(protected_lanes | next_row_lane)
      if protected_lanes != 0 {
        hits.protected.push(Hit { start, row, tag: 0, lanes: protected_lanes })
      }

      if term_lanes != 0 {
        hits.terms.push(Hit {
          start,
          row,
          tag: info.tags[term_lanes.trailing_zeros()],
          lanes: term_lanes,
        })
      }

      if lanes < next_row_lane { break }
      row += 1
      lanes = @rows[row].lanes_for(hits.probes.tails[number])
    }
  }
}

// Returns the number of the phrase in a lane, which for a term is its pair's.
fn Index.phrase_in(self, row: u32, lane: Int) -> Size {
  @lane_phrases[Int(row) * lane_count + lane]
}

// Lists the protected phrases that stand at these hits, in order of their starts.
pub fn Index.find_protected(self, text: [u8], hits: Hits, edit spans: List<Span>) {
  spans.clear()
  for hit in hits.protected {
    var lanes = u64(hit.lanes)
    while lanes != 0 {
      phrase = @phrases[@phrase_in(hit.row, masks.first_set_bit(lanes))]
      if phrase.quick_end_from(text, hit.start) is some(end) {
        spans.push(Span { start: hit.start, end })
      }

      lanes = masks.clear_first_set_bit(lanes)
    }
  }
}

// Returns the pair and the end of the longest term that stands at this hit and ends by `limit`.
pub fn Index.longest_term(self, text: [u8], hit: Hit, limit: Size) -> (Size, Size)? {
  var lanes = u64(hit.lanes)
  while lanes != 0 {
    pair = @phrase_in(hit.row, masks.first_set_bit(lanes))
    if @phrases[pair].quick_end_from(text, hit.start) is some(end) and end <= limit {
      return (pair, end)
    }

    lanes = masks.clear_first_set_bit(lanes)
  }

  none
}
