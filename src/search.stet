// Finds where the old terms and the protected phrases may stand in a text.
//
// Each stage costs more than the last, and sees far fewer positions:
// 1. The prefilter's vector lookups keep the positions whose first bytes some phrase has.
// 2. A position's key picks a small group of phrases. One vector compares the next eight bytes of
//    the sketch with eight of them, so phrases that share a first word cost no more than one.
// 3. What's left is compared with the text itself. Only that can accept a match.
import hint
import masks
import cpu/simd512
import ./glossary { Glossary }
import ./letters
import ./overlaps { Span }
import ./phrase { Phrase }
import ./prefilter { Chunk, Prefilter, chunk_size }
import ./sketch { Sketch, key_size, token_start }

const lane_count = 8
const tail_size = 8

// Most slots are left empty, so that few groups share one.
const slots_per_key = 4

// What a text's sketch has to have after the key, in the bits of `mask`. The sketch's spare bits
// hold some of the key's hash, to tell apart the groups that share a slot.
data Opening { key: u64, tail: u64, mask: u64, phrase: Size }

// Up to eight openings. An unused lane has a bit in `tails` that isn't in `masks`, so nothing fits.
type Row { tails: [u64; lane_count] = [1; lane_count], masks: [u64; lane_count] = [0; lane_count] }

// `is_continued` says that the next row is in the same slot.
type RowInfo {
  tags: [u32; lane_count] = [0; lane_count],
  protected_lanes: u8 = 0,
  is_continued: Bool = false,
}

type SlotShift = Int where 32 <= it < 64

// A hash table of the phrases, by their keys. In each slot, longer phrases come first.
pub type Index {
  phrases: List<Phrase>,  // The terms come first, so a term's number is its pair's.
  prefilter: Prefilter,
  slot_shift: SlotShift,
  first_rows: List<u32>,  // for each slot, where an empty one has row 0, which is empty too
  rows: List<Row> = [Row {}],
  infos: List<RowInfo> = [RowInfo {}],
  lane_phrases: List<u32> = List.filled(lane_count, u32(0)),
  most_rows: Size = 1,  // in any one slot
}

// A position where the phrases in some lanes of a row may stand.
// `tag` is that of the longest term among them.
pub data Hit { start: Size, row: u32, tag: u32, term_lanes: u8, protected_lanes: u8 }

const no_hit = Hit { start: 0, row: 0, tag: 0, term_lanes: 0, protected_lanes: 0 }

// A candidate, with what follows its key, and the first row of its key's slot.
data Probe { tail: u64, row: u32, offset: u16 }

// One text's hits are at the start of `list`, and the rest is room.
pub type Hits { chunk: Chunk, probes: List<Probe> = [], list: List<Hit> = [], count: Size = 0 }

pub fn Hits.new() -> Hits { Hits { chunk: Chunk() } }

// They're in order of position, and at each position, longer phrases come first.
pub fn Hits.found(self) -> [Hit] { @list[..@count] }

// `tags` has a number for each pair, which its hits carry, to save the caller from looking it up.
pub fn Index.new(glossary: Glossary, tags: [u32]) -> Index {
  var phrases = List<Phrase>(), openings = List<Opening>()
  for number, pair in glossary.pairs { phrases.push(Phrase.of_term(pair.old_term, number)) }
  for text in glossary.protected { phrases.push(Phrase.of_protected(text)) }
  phrases.retain(phrase => not phrase.folded.is_empty())  // Only white space was protected.
  for number, phrase in phrases { openings.append(openings_of(phrase, number)) }

  keys = Set.of(openings.map(opening => opening.key)).keys()
  slot_bits = ((keys.size + 1) * slots_per_key).bit_width()
  slot_shift = 64 - slot_bits

  // Of two terms that match at one position, the shorter is a prefix of the longer.
  openings.sort_by_int(opening => -phrases[opening.phrase].folded.size)
  openings.sort_by_int(opening => Int(sketch.hash(opening.key) >> slot_shift))
  var index = Index {
    prefilter: Prefilter(phrases, keys),
    phrases,
    slot_shift,
    first_rows: List.filled(1 << slot_bits, u32(0)),
  }

  for group in openings.chunks_by(opening => sketch.hash(opening.key) >> slot_shift) {
    index.first_rows[Int(sketch.hash(group[0].key) >> slot_shift)] = u32(index.rows.size)
    index.most_rows = max(index.most_rows, group.size.ceil_div(lane_count))
    for first in 0..group.size by lane_count {
      index.add_row(group[first..].first_items(lane_count), first + lane_count < group.size, tags)
    }
  }

  index
}

fn Index.add_row(edit self, openings: [Opening], is_continued: Bool, tags: [u32]) {
  var row = Row {}, info = RowInfo { is_continued }, numbers = [u32(0); lane_count]
  for lane, opening in openings {
    row.tails[lane] = opening.tail
    row.masks[lane] = opening.mask
    numbers[lane] = u32(opening.phrase)
    match @phrases[opening.phrase].role {
      :term(pair) => info.tags[lane] = tags[pair]
      :protected => info.protected_lanes |= u8(1) << lane
    }
  }

  @rows.push(row)
  @infos.push(info)
  @lane_phrases.extend(numbers)
}

// Returns openings such that every spelling of the phrase fits one. Most phrases need just one, but
// a gap or a letter can have several sketches. Each of those in the key is followed further. After
// the key only the usual one is, and the others' openings stop there.
fn openings_of(phrase: Phrase, number: Size) -> List<Opening> {
  var finished = List<Sketch>(), growing: List<Sketch> = [Sketch {}]
  for c in phrase.folded.chars {
    if growing.all(so_far => so_far.bytes.size >= key_size + tail_size) { break }
    var grown = List<Sketch>()
    for so_far in growing {
      var longer = if phrase.is_gap(c) { with_each_gap(so_far) } else { with_each_case(so_far, c) }
      if phrase.is_gap(c) or so_far.has_whole_key() { finished.append(longer.split_off(1)) }
      grown.append(longer)
    }

    growing = grown
  }

  // A token starts right after a phrase.
  for whole in take growing { finished.push(marked(whole, token_start)) }

  var openings = List<Opening>()
  for start in finished { openings.push_unique(Opening(start, number)) }
  openings
}

// A gap is usually one byte. Any other has a second byte of white space.
fn with_each_gap(so_far: Sketch) -> List<Sketch> {
  one_byte = marked(so_far, token_start)
  [one_byte, marked(one_byte, sketch.space_like)]
}

fn marked(take so_far: Sketch, bits: u8) -> Sketch {
  var longer = so_far
  longer.add_marks(bits)
  longer
}

// The folded one comes first.
fn with_each_case(so_far: Sketch, folded: Char) -> List<Sketch> {
  var all = List<Sketch>()
  for form in letters.cases_of(folded).sorted_by(c => c != folded) {
    var longer = so_far
    longer.add(form)
    all.push_unique(longer)
  }

  all
}

fn Opening.new(start: Sketch, phrase: Size) -> Opening {
  var bytes = [u8(0); key_size + tail_size], mask = [u8(0); key_size + tail_size]
  for i in 0..min(start.bytes.size, bytes.size) {
    (bytes[i], mask[i]) = (start.bytes[i], start.mask[i])
  }

  key = sketch.key_of(bytes.load_le64(0))
  tail_start = sketch.key_size_of(bytes.load_le64(0))
  Opening {
    key,
    tail: bytes.load_le64(tail_start) | (sketch.hash(key) & sketch.spare_bits),
    mask: mask.load_le64(tail_start) | sketch.spare_bits,
    phrase,
  }
}

pub fn Index.find_hits(self, text: [u8], edit hits: Hits) {
  hits.count = 0
  for start in 0..text.size by chunk_size {
    @prefilter.scan(text, start, edit hits.chunk)
    count = hits.chunk.candidates().size
    hits.probes.grow_to(count, Probe { tail: 0, row: 0, offset: 0 })
    @make_probes(hits.chunk, edit hits.probes[..count])
    var done: Size = 0
    while done < count {
      // There's room for a hit from each candidate, and for all that any one of them can have.
      hits.list.grow_to(hits.count + count + @most_rows, no_hit)
      done += @compare_tails(hits.probes[done..count], start, edit hits.list, edit hits.count)
    }
  }
}

// This is a loop of its own, so that the rows are on their way before they're needed.
simd fn Index.make_probes(self, chunk: Chunk, edit probes: [Probe]) {
  require probes.size == chunk.candidates().size

  for i, offset in chunk.candidates() {
    first_bytes = chunk.sketch_at(offset)
    hash = sketch.hash(sketch.key_of(first_bytes))
    tail = chunk.sketch_at(offset + sketch.key_size_of(first_bytes)) | (hash & sketch.spare_bits)
    row = @first_rows[Int(hash >> @slot_shift)]
    probes[i] = Probe { tail, row, offset }
    @rows[row].tails.prefetch(0)
    @rows[row].masks.prefetch(0)
    @rows[row].masks.prefetch(7)
    @infos.prefetch(row)
  }
}

// Adds the probes' hits until `hits` may be too full for the next one's, and returns how many
// probes that was. It writes each hit and then decides whether to count it, since a branch would
// often be mispredicted.
simd fn Index.compare_tails(
  self,
  probes: [Probe],
  start: Size,
  edit hits: [Hit],
  edit total: Size,
) -> Size {
  simd512.enable()
  var count = total, done: Size = 0
  while done < probes.size and count + @most_rows <= hits.size {
    Probe { tail, row: first_row, offset } = probes[done]
    var row = first_row
    loop {
      var lanes: u8 = 0
      for k in 0..lane_count {
        lanes |= if (tail & @rows[row].masks[k]) == @rows[row].tails[k] { u8(1) << k } else { 0 }
      }

      info = @infos[row]
      protected_lanes = lanes & info.protected_lanes
      term_lanes = lanes ^ protected_lanes
      tag = info.tags[masks.first_set_bit(u64(term_lanes)) % lane_count]
      hits[count] = Hit { start: start + offset, row, tag, term_lanes, protected_lanes }
      count += Int(lanes != 0)
      if not info.is_continued { break }
      row += 1
    }

    done += 1
  }

  total = count
  done
}

// Returns the number of the phrase in a lane, which for a term is its pair's.
fn Index.phrase_in(self, row: u32, lane: Int) -> Size {
  @lane_phrases[Int(row) * lane_count + lane]
}

// Lists the protected phrases that stand at these hits, in order of their starts.
pub fn Index.find_protected(self, text: [u8], hits: [Hit], edit spans: List<Span>) {
  spans.clear()
  for hit in hits {
    if hit.protected_lanes != 0 { @add_protected(text, hit, edit spans) }
  }
}

fn Index.add_protected(self, text: [u8], hit: Hit, edit spans: List<Span>) {
  hint.no_inline()
  var lanes = u64(hit.protected_lanes)
  while lanes != 0 {
    phrase = @phrases[@phrase_in(hit.row, masks.first_set_bit(lanes))]
    if phrase.end_from(text, hit.start) is some(end) { spans.push(Span { start: hit.start, end }) }
    lanes = masks.clear_first_set_bit(lanes)
  }
}

// Returns the pair and the end of the longest term that stands at this hit and ends by `limit`.
pub fn Index.longest_term(self, text: [u8], hit: Hit, limit: Size) -> (Size, Size)? {
  var lanes = u64(hit.term_lanes)
  while lanes != 0 {
    pair = @phrase_in(hit.row, masks.first_set_bit(lanes))
    if @phrases[pair].end_from(text, hit.start) is some(end) and end <= limit { return (pair, end) }
    lanes = masks.clear_first_set_bit(lanes)
  }

  none
}
