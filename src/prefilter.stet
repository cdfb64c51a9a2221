// Rules out most positions of a text with two rounds of vector lookups.
//
// 1. The phrases are split into eight groups. For four of a position's first bytes, a shuffle gives
//    the groups that have a phrase with such a byte there. A phrase can only start at a token, and
//    only if its group is in all four answers. This takes 64 positions at a time.
// 2. Hundreds of words fill those tables, so each position that's left has its key, which is up to
//    eight bytes of its first word, looked up in a table of bits. That takes 16 at a time.
//
// The tables may let through too much, but never too little.
import masks
import cpu/filters
import cpu/simd
import cpu/simd512
import ./letters
import ./phrase { Phrase }
import ./sketch

pub const chunk_size = 4096
const block_size = 64
const batch_size = 32

// A chunk's sketch goes on for a block, so that a phrase near its end can be compared.
const max_blocks = chunk_size / block_size + 1
const max_sketch_size = max_blocks * block_size

// The bytes that are looked up. The last is what tells a second character of three bytes apart.
const probes: [Int; 4] = [0, 1, 2, 5]
const prefix_size = 6

// Phrases that begin with a common letter have the first groups, and others have the rest.
const letter_group_count = 2
const group_count = 8
const letter_groups: u8 = (1 << letter_group_count) - 1

// A table is indexed by a byte's low five bits. That's few enough for a shuffle, tells the ASCII
// letters apart, and is the same for both of a letter's cases.
type Table = [u8; 32]

// Few words that aren't keys find their bit set, and 1,000 keys still fit in the nearest cache.
const bits_per_key = 64

pub type Count = Int where 0 <= it <= chunk_size
type Shift = Int where 32 <= it < 64

pub type Prefilter { tables: [Table; prefix_size], key_bits: List<u32>, key_shift: Shift }

// A piece of a text's sketch, and the positions in it that got through. It's small enough to stay
// in the nearest cache. Past the end of the text, the sketch is that of zeros. The first `count` of
// `passed` are the offsets at which a phrase may start, in order. Each is the start of a character.
pub type Chunk {
  pub readonly sketch: [u8; max_sketch_size],
  starts: [u16; max_sketch_size + block_size],
  hashes: [u32; chunk_size],  // of the starts' keys
  pub readonly passed: [u16; max_sketch_size + block_size],
  pub readonly count: Count,
}

// `keys` has every key that any of the phrases can have.
pub fn Prefilter.new(phrases: [Phrase], keys: [u64]) -> Prefilter {
  width = min(((keys.size + 1) * bits_per_key).bit_width(), 32)
  var filter = Prefilter {
    tables: [[0; 32]; prefix_size],
    key_bits: List.filled((1 << width) / 32, u32(0)),
    key_shift: 64 - width,
  }

  for key in keys {
    bit = Int(sketch.hash(key) >> filter.key_shift)
    filter.key_bits[bit / 32] |= u32(1) << (bit % 32)
  }

  filter.add_all(phrases, true, 0, letter_group_count)
  filter.add_all(phrases, false, letter_group_count, group_count - letter_group_count)
  filter
}

// A group lets through every mix of its phrases' bytes, so it's best if they're alike. This splits
// them evenly, in sorted order.
fn Prefilter.add_all(edit self, phrases: [Phrase], are_letters: Bool, first: Int, count: Int) {
  var numbers = List<Size>()
  for number, phrase in phrases {
    initials = letters.cases_of(letters.char_at(phrase.folded, 0).0)
    if initials.any(c => sketch.is_common_letter("{c}") == are_letters) { numbers.push(number) }
  }

  numbers.sort_by(number => phrases[number].folded[..])
  for rank, number in numbers { @add(phrases[number], first + rank * count / numbers.size) }
}

fn Prefilter.add(edit self, phrase: Phrase, group: Int) {
  bit = u8(1) << group

  // The cases of a letter can differ in size, so the next one can be at any of several offsets.
  var offsets: List<Int> = [0]
  for c in phrase.folded.chars {
    if phrase.is_gap(c) { break }
    var next_offsets = List<Int>()
    for spelling in letters.cases_of(c).map(form => "{form}") {
      for offset in offsets {
        for i, byte in spelling.bytes.first_items(prefix_size - offset) {
          @tables[offset + i][byte & 31] |= bit
        }

        if offset + spelling.size < prefix_size { next_offsets.push_unique(offset + spelling.size) }
      }
    }

    offsets = next_offsets
    if offsets.is_empty() { return }
  }

  // Any bytes may follow a short phrase.
  for offset in (offsets.min() else panic("the loop leaves an offset"))..prefix_size {
    for edit groups in @tables[offset] { groups |= bit }
  }
}

pub fn Chunk.new() -> Chunk {
  Chunk {
    sketch: [0; max_sketch_size],
    starts: [0; max_sketch_size + block_size],
    hashes: [0; chunk_size],
    passed: [0; max_sketch_size + block_size],
    count: 0,
  }
}

// Fills `chunk` from the part of `text` that begins at `start`. A word that began before that may
// get through as if it began there.
pub fn Prefilter.scan(self, text: [u8], start: Size, edit chunk: Chunk) {
  require start < text.size

  rest = text[start..]
  size = min(rest.size, chunk_size)
  block_count = size.ceil_div(block_size) + 1
  var count: Size = 0
  if rest.size >= max_sketch_size + prefix_size {
    count = @find_starts(rest, block_count, edit chunk)
  } else {
    var padded = [u8(0); max_sketch_size + prefix_size]
    padded[..rest.size].copy_from(rest)
    count = @find_starts(padded, block_count, edit chunk)
  }

  while count > 0 and chunk.starts[count - 1] >= size { count -= 1 }
  @keep_known_keys(count, edit chunk)
}

inline fn has_bit(mask: u64, k: masks.Lane64) -> Bool { ((mask >> k) & 1) != 0 }

// Writes the sketch and the starts that pass the first round, and returns how many those are.
simd fn Prefilter.find_starts(self, bytes: [u8], block_count: Size, edit chunk: Chunk) -> Size {
  require block_count <= max_blocks, bytes.size >= max_sketch_size + prefix_size

  var count: Size = 0, last_ends_letter: u64 = 0, last_starts_letter: u64 = 0
  var offsets = [u16(0); 32]
  for k in 0..32 { offsets[k] = u16(k) }
  for block in 0..block_count {
    at = block * block_size
    ascii = masks.bitmask_x64(k => letters.is_ascii_word_byte(bytes[at + k]))
    inner = masks.bitmask_x64(k => letters.is_continuation_byte(bytes[at + k]))
    leads = masks.bitmask_x64(k => (bytes[at + k] & 0xe0) == 0xc0)

    // Most blocks have no characters of two bytes, and so get a copy of the code that's simpler.
    var starts: u64 = 0
    if (leads | last_starts_letter) == 0 {
      tokens = ~(inner | (ascii & ((ascii <<% 1) | last_ends_letter)))
      last_ends_letter = ascii >> 63
      write_sketch(bytes[at..], tokens, 0, 0, edit chunk.sketch[at..])
      starts = tokens & @look_up(bytes[at..], ascii)
    } else {
      firsts = masks.bitmask_x64(k => sketch.is_two_byte_letter(bytes[at + k], bytes[at + k + 1]))
      seconds = (firsts <<% 1) | last_starts_letter
      after_letters = ((ascii | seconds) <<% 1) | last_ends_letter
      tokens = ~(inner | ((ascii | firsts) & after_letters))
      last_starts_letter = firsts >> 63
      last_ends_letter = (ascii | seconds) >> 63
      write_sketch(bytes[at..], tokens, firsts, seconds, edit chunk.sketch[at..])
      starts = tokens & @look_up(bytes[at..], ascii | firsts)
    }

    for half in 0..2 {
      count = filters.append_selected_u16(offsets, starts >> (32 * half), edit chunk.starts, count)
      for k in 0..32 { offsets[k] +%= 32 }
    }
  }

  count
}

// The masks have the starts of tokens, and the first and second bytes of letters that have two.
inline fn write_sketch(bytes: [u8], tokens: u64, firsts: u64, seconds: u64, edit out: [u8]) {
  require bytes.size >= block_size, out.size >= block_size

  var row = [u8(0); block_size]
  for k in 0..block_size {
    row[k] = sketch.of_byte(bytes[k], has_bit(tokens, k), has_bit(firsts, k), has_bit(seconds, k))
  }

  for k in 0..block_size { out[k] = row[k] }
}

// Returns a bit for each position of a block that some group has in all its tables.
inline fn Prefilter.look_up(self, bytes: [u8], common_letters: u64) -> u64 {
  require bytes.size >= block_size + prefix_size

  var groups = [u8(0); block_size]
  for k in 0..block_size {
    groups[k] = if has_bit(common_letters, k) { letter_groups } else { ~letter_groups }
  }

  for i in 0..probes.size {
    lookup = copy @tables[probes[i]]
    for k in 0..block_size { groups[k] &= lookup[Int(bytes[probes[i] + k] & 31)] }
  }

  masks.bitmask_x64(k => groups[k] != 0)
}

simd fn Prefilter.keep_known_keys(self, start_count: Size, edit chunk: Chunk) {
  require start_count <= chunk_size

  simd.enable_gathers()
  simd512.enable()

  // The last batch is filled up with offset 0, and what's found there is dropped.
  chunk.starts[start_count..start_count + batch_size].fill(0)
  shift = @key_shift
  for at in 0..start_count by 16 {
    var offsets = [u32(0); 16], keys = [u64(0); 16]
    for k in 0..16 { offsets[k] = u32(chunk.starts[at + k]) % chunk_size }
    for k in 0..16 { keys[k] = chunk.sketch.load_le64(Int(offsets[k])) }
    for k in 0..16 {
      chunk.hashes[at + k] = u32.wrap(sketch.hash(sketch.key_of(keys[k])) >> shift)
    }
  }

  words = @key_bits[..]
  var count: Size = 0
  for at in 0..start_count by batch_size {
    var bits = [u32(0); batch_size], found = [u32(0); batch_size], offsets = [u16(0); batch_size]
    for k in 0..batch_size { bits[k] = chunk.hashes[at + k] }
    for k in 0..batch_size { found[k] = words[Int(bits[k] / 32)] }
    for k in 0..batch_size { found[k] = (found[k] >> Int(bits[k] % 32)) <<% 31 }
    for k in 0..batch_size { offsets[k] = chunk.starts[at + k] }
    known = masks.bitmask_x32(k => found[k] != 0)
    wanted = (u64(1) << min(start_count - at, batch_size)) - 1
    count = filters.append_selected_u16(offsets, u64(known) & wanted, edit chunk.passed, count)
  }

  chunk.count = count
}
