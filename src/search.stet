// Finds where the old terms and the protected phrases may stand in a text.
//
// Each stage costs more than the last, and sees far fewer positions:
// 1. The prefilter's vector lookups keep the positions whose first bytes some phrase has.
// 2. A position's key picks a small group of phrases. One vector compares the next eight bytes of
//    the sketch with eight of them, so phrases that share a first word cost no more than one.
// 3. What's left is compared with the text itself. Only that can accept a match.
import masks
import cpu/simd512
import ./glossary { Glossary }
import ./letters
import ./overlaps { Span }
import ./phrase { Phrase }
import ./prefilter { Chunk, Prefilter, chunk_size }
import ./sketch { Sketch, key_size }

const lane_count = 8
const tail_size = 8

// Most slots are left empty, so that few groups share one.
const slots_per_key = 4

// What a text's sketch has to have after the key, in the bits of `mask`. The sketch's spare bits
// hold some of the key's hash, to tell apart the groups that share a slot.
data Opening { key: u64, tail: u64, mask: u64, phrase: Size }

// Up to eight openings. An unused lane has a bit in `tails` that isn't in `masks`, so nothing fits.
type Row { tails: [u64; lane_count] = [1; lane_count], masks: [u64; lane_count] = [0; lane_count] }

// `is_continued` says that the next row is in the same slot.
type RowInfo { protected_lanes: u8 = 0, is_continued: Bool = false }

type SlotShift = Int where 32 <= it < 64

// A hash table of the phrases, by their keys. In each slot, longer phrases come first.
pub type Index {
  phrases: List<Phrase>,  // The terms come first, so a term's number is its pair's.
  prefilter: Prefilter,
  slot_shift: SlotShift,
  first_rows: List<u32>,  // for each slot, where an empty one has row 0, which is empty too
  rows: List<Row> = [Row {}],
  infos: List<RowInfo> = [RowInfo {}],
  lane_phrases: List<u32> = List.filled(lane_count, u32(0)),
  most_rows: Size = 1,  // in any one slot
}

// A position where the phrases in some lanes of a row may stand.
pub data Hit { start: Size, row: u32, term_lanes: u8, protected_lanes: u8 }

const no_hit = Hit { start: 0, row: 0, term_lanes: 0, protected_lanes: 0 }

// One text's hits are at the start of `list`, and the rest is room.
pub type Hits { chunk: Chunk, list: List<Hit> = [], count: Size = 0 }

pub fn Hits.new() -> Hits { Hits { chunk: Chunk() } }

// They're in order of position, and at each position, longer phrases come first.
pub fn Hits.found(self) -> [Hit] { @list[..@count] }

pub fn Index.new(glossary: Glossary) -> Index {
  var phrases = List<Phrase>(), openings = List<Opening>()
  for number, pair in glossary.pairs { phrases.push(Phrase.of_term(pair.old_term, number)) }
  for text in glossary.protected { phrases.push(Phrase.of_protected(text)) }
  for number, phrase in phrases { openings.append(openings_of(phrase, number)) }

  keys = Set.of(openings.map(opening => opening.key)).keys()
  slot_bits = ((keys.size + 1) * slots_per_key).bit_width()
  slot_shift = 64 - slot_bits

  // Of two terms that match at one position, the shorter is a prefix of the longer.
  openings.sort_by_int(opening => -phrases[opening.phrase].folded.size)
  openings.sort_by_int(opening => Int(sketch.hash(opening.key) >> slot_shift))
  var index = Index {
    prefilter: Prefilter(phrases, keys),
    phrases,
    slot_shift,
    first_rows: List.filled(1 << slot_bits, u32(0)),
  }

  for group in openings.chunks_by(opening => sketch.hash(opening.key) >> slot_shift) {
    index.first_rows[Int(sketch.hash(group[0].key) >> slot_shift)] = u32(index.rows.size)
    index.most_rows = max(index.most_rows, group.size.ceil_div(lane_count))
    for first in 0..group.size by lane_count {
      index.add_row(group[first..].first_items(lane_count), first + lane_count < group.size)
    }
  }

  index
}

fn Index.add_row(edit self, openings: [Opening], is_continued: Bool) {
  var row = Row {}, info = RowInfo { is_continued }, numbers = [u32(0); lane_count]
  for lane, opening in openings {
    row.tails[lane] = opening.tail
    row.masks[lane] = opening.mask
    numbers[lane] = u32(opening.phrase)
    if @phrases[opening.phrase].role is :protected { info.protected_lanes |= u8(1) << lane }
  }

  @rows.push(row)
  @infos.push(info)
  @lane_phrases.extend(numbers)
}

// Returns openings such that every spelling of the phrase fits one. Most phrases need just one, but
// some letters have cases with different sketches. In the key, each of those gets its own opening,
// and after it, the opening stops there.
fn openings_of(phrase: Phrase, number: Size) -> List<Opening> {
  var openings = List<Opening>(), growing: List<Sketch> = [Sketch {}]
  for c in phrase.folded.chars {
    if phrase.is_gap(c) or growing.is_empty() { break }
    var grown = List<Sketch>()
    for so_far in growing {
      longer = with_each_case(so_far, c)
      if so_far.has_whole_key() and (longer.size > 1 or so_far.bytes.size >= key_size + tail_size) {
        openings.push_unique(Opening(so_far, false, number))
      } else {
        grown.append(longer)
      }
    }

    growing = grown
  }

  for whole in growing { openings.push_unique(Opening(whole, true, number)) }
  openings
}

fn with_each_case(so_far: Sketch, c: Char) -> List<Sketch> {
  var all = List<Sketch>()
  for form in letters.cases_of(c) {
    var longer = so_far
    longer.add(form)
    all.push_unique(longer)
  }

  all
}

// `ends_token` says that a token starts right after the sketch, as one does after a whole phrase.
fn Opening.new(start: Sketch, ends_token: Bool, phrase: Size) -> Opening {
  var bytes = [u8(0); key_size + tail_size], mask = [u8(0); key_size + tail_size]
  for i, byte in start.bytes.first_items(bytes.size) { (bytes[i], mask[i]) = (byte, 0xff) }
  if ends_token and start.bytes.size < bytes.size {
    bytes[start.bytes.size] = sketch.token_start
    mask[start.bytes.size] = sketch.token_start
  }

  key = sketch.key_of(bytes.load_le64(0))
  tail_start = sketch.key_size_of(bytes.load_le64(0))
  Opening {
    key,
    tail: bytes.load_le64(tail_start) | (sketch.hash(key) & sketch.spare_bits),
    mask: mask.load_le64(tail_start) | sketch.spare_bits,
    phrase,
  }
}

pub fn Index.find_hits(self, text: [u8], edit hits: Hits) {
  hits.count = 0
  for start in 0..text.size by chunk_size {
    @prefilter.scan(text, start, edit hits.chunk)
    var done: Size = 0
    while done < hits.chunk.candidates().size {
      // There's room for a hit from each candidate, and for all that any one of them can have.
      hits.list.grow_to(hits.count + hits.chunk.candidates().size + @most_rows, no_hit)
      done = @compare_tails(hits.chunk, start, done, edit hits.list, edit hits.count)
    }
  }
}

// Adds the hits of the chunk's candidates from `first` on, until `hits` may be too full for the
// next one's, and returns where it stopped. It writes each hit and then decides whether to count
// it, since a branch would often be mispredicted.
simd fn Index.compare_tails(
  self,
  chunk: Chunk,
  start: Size,
  first: Size,
  edit hits: [Hit],
  edit total: Size,
) -> Size {
  simd512.enable()
  candidates = chunk.candidates()
  var count = total, done = first
  while done < candidates.size and count + @most_rows <= hits.size {
    offset = candidates[done]
    first_bytes = chunk.sketch_at(offset)
    hash = sketch.hash(sketch.key_of(first_bytes))
    tail = chunk.sketch_at(offset + sketch.key_size_of(first_bytes)) | (hash & sketch.spare_bits)
    var row = @first_rows[Int(hash >> @slot_shift)]
    loop {
      var lanes: u8 = 0
      for k in 0..lane_count {
        lanes |= if (tail & @rows[row].masks[k]) == @rows[row].tails[k] { u8(1) << k } else { 0 }
      }

      info = @infos[row]
      protected_lanes = lanes & info.protected_lanes
      hits[count] = Hit {
        start: start + offset,
        row,
        term_lanes: lanes ^ protected_lanes,
        protected_lanes,
      }

      count += Int(lanes != 0)
      if not info.is_continued { break }
      row += 1
    }

    done += 1
  }

  total = count
  done
}

// Returns the number of the phrase in a lane, which for a term is its pair's.
pub inline fn Index.phrase_in(self, row: u32, lane: Int) -> Size {
  @lane_phrases[Int(row) * lane_count + lane]
}

// Lists the protected phrases that stand at these hits, in order of their starts.
pub fn Index.find_protected(self, text: Str, hits: [Hit], edit spans: List<Span>) {
  spans.clear()
  for hit in hits {
    var lanes = u64(hit.protected_lanes)
    while lanes != 0 {
      phrase = @phrases[@phrase_in(hit.row, masks.first_set_bit(lanes))]
      if phrase.end_from(text, hit.start) is some(end) {
        spans.push(Span { start: hit.start, end })
      }

      lanes = masks.clear_first_set_bit(lanes)
    }
  }
}

// Returns the pair and the end of the longest term that stands at this hit and ends by `limit`.
pub fn Index.longest_term(self, text: Str, hit: Hit, limit: Size) -> (Size, Size)? {
  var lanes = u64(hit.term_lanes)
  while lanes != 0 {
    pair = @phrase_in(hit.row, masks.first_set_bit(lanes))
    if @phrases[pair].end_from(text, hit.start) is some(end) and end <= limit { return (pair, end) }
    lanes = masks.clear_first_set_bit(lanes)
  }

  none
}
