// Rules out most positions of a text with two rounds of vector lookups.
//
// 1. The phrases are split into eight groups. For four of a position's first bytes, a shuffle gives
//    the groups that have a phrase with such a byte there. A phrase can only start at a token, and
//    only if its group is in all four answers. This takes 64 positions at a time.
// 2. Hundreds of words fill those tables, so each position that's left has its key, which is up to
//    eight bytes of its first word, looked up in a table of bits. That takes 16 at a time.
//
// The tables may let through too much, but never too little.
part proofs/prefilter

import masks
import cpu/filters
import cpu/simd
import cpu/simd512
import ./chars
import ./lanes { is_rising, numbers_below }
import ./letters
import ./phrase { Phrase }
import ./rules { Pattern }
import ./sketch

pub const chunk_size = 4096
const block_size = 64
const batch_size = 32

// A chunk's sketch goes on for a block, so that a phrase near its end can be compared.
const max_blocks = chunk_size / block_size + 1
const max_sketch_size = max_blocks * block_size

// The bytes that are looked up. The last is what tells a second character of three bytes apart.
const probes: [Int; 4] = [0, 1, 2, 5]
const prefix_size = 6

// Phrases that begin with a common letter have the first groups, and others have the rest.
const letter_group_count = 2
const group_count = 8
const letter_groups: u8 = (1 << letter_group_count) - 1
type Group = Int where 0 <= it < group_count

// A table is indexed by a byte's low five bits. That's few enough for a shuffle, tells the ASCII
// letters apart, and is the same for both of a letter's cases.
type Table = [u8; 32]
type Tables = [Table; prefix_size]
type Offset = Int where 0 <= it < prefix_size

// Few words that aren't keys find their bit set, and 1,000 keys still fit in the nearest cache.
const bits_per_key = 64

pub type Count = Int where 0 <= it <= chunk_size
type Shift = Int where 32 <= it < 64

pub type Prefilter { tables: Tables, key_bits: List<u32>, key_shift: Shift }

// A piece of a text's sketch, and the positions in it that got through. It's small enough to stay
// in the nearest cache. Past the end of the text, the sketch is that of zeros. The first `count` of
// `passed` are the offsets at which a phrase may start, in order. Each is the start of a character.
pub type Chunk {
  pub readonly sketch: [u8; max_sketch_size],
  starts: [u16; max_sketch_size + block_size],
  hashes: [u32; chunk_size],  // of the starts' keys
  pub readonly passed: [u16; max_sketch_size + block_size],
  pub readonly count: Count,
}

// `keys` has every key that any of the phrases can have.
pub fn Prefilter.new(phrases: [Phrase], keys: [u64]) -> Prefilter {
  claim every key in keys { result.has_key(key) }
  claim every phrase in phrases { result.lets_through(phrase.pattern()) }

  width = min(((keys.size + 1) * bits_per_key).bit_width(), 32)
  key_shift = 64 - width
  var key_bits = List.filled((1 << width) / 32, u32(0))
  for at, key in keys {
    invariant every i in 0..at {
      has_key_bit(key_bits, Int(sketch.hash(keys[i]) >> key_shift))
    }

    set_key_bit(edit key_bits, Int(sketch.hash(key) >> key_shift))
  }

  var tables = [[u8(0); 32]; prefix_size]
  add_all(edit tables, phrases, true)
  add_all(edit tables, phrases, false)
  filter = Prefilter { tables, key_bits, key_shift }
  prove every phrase in phrases { filter.lets_through(phrase.pattern()) } by {
    groups_let_through(filter, phrase.pattern())
  }

  filter
}

// Wherever the pattern is spelled, the position passes the first round.
pub spec fn Prefilter.lets_through(self, pattern: Pattern) -> Bool {
  opaque

  every text: List<u8> {
    every start in 0..text.size {
      if pattern.rest_end(0, text, start) is not none { @has_start(text, start) }
    }
  }
}

fn set_key_bit(edit words: [u32], bit: Size) {
  claim has_key_bit(words, bit)
  claim every other: Int {
    if has_key_bit(old words, other) { has_key_bit(words, other) }
  }

  words[bit / 32] |= u32(1) << (bit % 32)
}

// A group lets through every mix of its phrases' bytes, so it's best if they're alike. This splits
// them evenly, in sorted order.
fn add_all(edit tables: Tables, phrases: [Phrase], are_letters: Bool) {
  claim has_more(tables, old tables)
  claim every phrase in phrases { has_a_group(tables, phrase.pattern(), are_letters) }
  claim every phrase in phrases {
    if has_a_group(old tables, phrase.pattern(), not are_letters) {
      has_a_group(tables, phrase.pattern(), not are_letters)
    }
  }

  var numbers = List<Size>()
  for number, phrase in phrases {
    invariant every i in 0..number {
      if may_begin(phrases[i].pattern(), are_letters) { numbers.has(i) }
    }

    initials = phrase.forms_of(chars.char_at(phrase.folded, 0).0)
    if initials.any(c => sketch.is_common_char(c) == are_letters) { numbers.push(number) }
  }

  numbers.sort_by(number => phrases[number].folded[..])
  for rank, number in numbers {
    invariant every i in 0..rank {
      numbers[i] < phrases.size and has_a_group(tables, phrases[numbers[i]].pattern(), are_letters)
    }

    spec before = tables
    group = group_for(are_letters, rank, numbers.size)
    add(edit tables, phrases[number], group)
    prove every i in 0..rank {
      has_a_group(tables, phrases[numbers[i]].pattern(), are_letters)
    } by {
      group_stays(tables, before, phrases[numbers[i]].pattern(), are_letters)
    }
  }
}

fn group_for(are_letters: Bool, rank: Size, count: Size) -> Group {
  require rank < count
  claim (result < letter_group_count) == are_letters

  if are_letters { return rank * letter_group_count / count }
  letter_group_count + rank * (group_count - letter_group_count) / count
}

fn add(edit tables: Tables, phrase: Phrase, group: Group) {
  claim has_more(tables, old tables) and is_in_group(tables, phrase.pattern(), group)

  // The cases of a letter can differ in size, so the next one can be at any of several offsets.
  var offsets: List<Offset> = [0], done: Size = 0
  while done < phrase.folded.size and not offsets.is_empty() {
    // Each spelling has passed so far, and goes on at one of the offsets.
    invariant is_on_track(tables, phrase.pattern(), group, done, offsets)

    (c, size) = chars.char_at(phrase.folded, done)
    if phrase.is_gap(c) { break }
    spec before = tables
    next = add_char(edit tables, phrase.forms_of(c), offsets, group)
    proof track_goes_on(tables, before, phrase.pattern(), group, done, offsets, next)
    (offsets, done) = (next, done + size)
  }

  // Any bytes may follow a short phrase.
  spec before = tables
  first = offsets.min() else prefix_size
  for offset in first..prefix_size {
    for byte in 0..32 {
      invariant has_more(tables, before) and is_full(tables, group, first, offset)
      invariant every i in 0..byte { has_bit(tables[offset][i], group) }

      add_byte(edit tables, offset, u8(byte), group)
    }
  }

  proof track_ends(tables, before, phrase.pattern(), group, done, offsets, first)
}

// Adds each form of a character at each of the offsets, and returns where the next one may be.
fn add_char(edit tables: Tables, forms: [Char], offsets: [Offset], group: Group) -> List<Offset> {
  claim has_more(tables, old tables)
  claim every form in forms {
    every offset in offsets { has_form(tables, group, form, offset, result) }
  }

  var next = List<Offset>()
  for done, form in forms {
    spelling = chars.spell(form)
    for at, offset in offsets {
      invariant every i in 0..done {
        every other in offsets { has_form(tables, group, forms[i], other, next) }
      }

      invariant every i in 0..at { has_form(tables, group, form, offsets[i], next) }

      for i in 0..min(spelling.size, prefix_size - offset) {
        invariant every j in 0..i { has_bit(tables[offset + j][spelling[j] & 31], group) }

        add_byte(edit tables, offset + i, spelling[i], group)
      }

      if Offset.of(offset + spelling.size) is some(end) { next.push_unique(end) }
    }
  }

  next
}

fn add_byte(edit tables: Tables, offset: Offset, byte: u8, group: Group) {
  claim has_more(tables, old tables) and has_bit(tables[offset][byte & 31], group)

  tables[offset][byte & 31] |= u8(1) << group
}

pub fn Chunk.new() -> Chunk {
  Chunk {
    sketch: [0; max_sketch_size],
    starts: [0; max_sketch_size + block_size],
    hashes: [0; chunk_size],
    passed: [0; max_sketch_size + block_size],
    count: 0,
  }
}

// Some group has the bytes at this position in all its tables.
pub spec fn Prefilter.has_start(self, text: [u8], at: Int) -> Bool {
  opaque

  groups_after(self, text, at, probes.size) != 0
}

pub spec fn Prefilter.has_key(self, key: u64) -> Bool {
  has_key_bit(@key_bits, Int(sketch.hash(key) >> @key_shift))
}

pub spec fn Chunk.key_at(self, offset: Int) -> u64 { key_in(@sketch, offset) }

// Fills `chunk` from the part of `text` that begins at `start`. A word that began before that may
// get through as if it began there.
pub fn Prefilter.scan(self, text: [u8], start: Size, edit chunk: Chunk) {
  require start < text.size
  spec view = text[start..]
  spec end = min(view.size, chunk_size)
  claim every at in 0..end + block_size { chunk.sketch[at] == sketch.mark_at(view, at) }

  // No offset comes twice, out of order, or from outside the text.
  claim is_rising(chunk.passed[..chunk.count])
  claim every offset in chunk.passed[..chunk.count] { offset < end }

  // The vectors drop only what the tables rule out.
  claim every at in 0..end {
    if sketch.is_token(view, at) and @has_start(view, at) and @has_key(chunk.key_at(at)) {
      chunk.passed[..chunk.count].has(u16(at))
    }
  }

  rest = text[start..]
  size = min(rest.size, chunk_size)
  block_count = size.ceil_div(block_size) + 1
  var count: Size = 0
  if rest.size >= max_sketch_size + prefix_size {
    count = @find_starts(rest, proof_only(rest), block_count, edit chunk)
  } else {
    var padded = [u8(0); max_sketch_size + prefix_size]
    padded[..rest.size].copy_from(rest)
    count = @find_starts(padded, proof_only(rest), block_count, edit chunk)
  }

  spec all = chunk.starts[..count]
  proof lanes.filter_rises(numbers_below(block_count * block_size), at => is_start(self, rest, at))
  prove is_rising(all)
  prove every at in 0..size {
    if is_start(self, rest, at) { all.has(u16(at)) }
  } by {
    prove numbers_below(block_count * block_size)[at] == at
  }

  while count > 0 and chunk.starts[count - 1] >= size {
    invariant count <= all.size and every i in count..all.size { all[i] >= size }

    count -= 1
  }

  spec starts = chunk.starts[..count]
  spec marks = chunk.sketch
  prove is_rising(starts) and every offset in starts { offset < size }
  prove every at in 0..size {
    if is_start(self, rest, at) { starts.has(u16(at)) }
  }

  @keep_known_keys(count, edit chunk)
  proof lanes.filter_rises(starts, at => @has_key(key_in(marks, at)))
}

inline fn is_set(mask: u64, k: masks.Lane64) -> Bool { ((mask >> k) & 1) != 0 }

// Writes the sketch and the starts that pass the first round, and returns how many those are.
simd fn Prefilter.find_starts(
  self,
  bytes: [u8],
  text: ProofOnly<List<u8>>,
  block_count: Size,
  edit chunk: Chunk,
) -> Size {
  require block_count <= max_blocks, bytes.size >= max_sketch_size + prefix_size
  proved require every at in 0..max_sketch_size + prefix_size {
    bytes[at] == sketch.byte_at(text, at)
  }

  claim every at in 0..block_count * block_size { chunk.sketch[at] == sketch.mark_at(text, at) }
  claim result <= block_count * block_size
  claim chunk.starts[..result]
    == numbers_below(block_count * block_size).filter(at => is_start(self, text, at))

  spec all = numbers_below(block_count * block_size)
  var count: Size = 0, last_ends_letter: u64 = 0, last_starts_letter: u64 = 0
  var offsets = [u16(0); 32]
  for k in 0..32 { offsets[k] = u16(k) }
  for block in 0..block_count {
    invariant count <= block * block_size
      and chunk.starts[..count] == all[..block * block_size].filter(i => is_start(self, text, i))

    at = block * block_size
    ascii = masks.bitmask_x64(k => letters.is_ascii_alphanumeric(bytes[at + k]))
    inner = masks.bitmask_x64(k => chars.is_continuation_byte(bytes[at + k]))
    leads = masks.bitmask_x64(k => (bytes[at + k] & 0xe0) == 0xc0)

    // Most blocks have no characters of two bytes, and so get a copy of the code that's simpler.
    var starts: u64 = 0
    if (leads | last_starts_letter) == 0 {
      tokens = ~(inner | (ascii & ((ascii <<% 1) | last_ends_letter)))
      prove every k in 0..64 { not sketch.is_first_of_two(text, at + k) }

      proof masks_mark(text, at, ascii, inner, 0, 0, last_ends_letter)
      last_ends_letter = ascii >> 63
      write_sketch(bytes[at..], tokens, 0, 0, edit chunk.sketch[at..])
      prove every k in 0..64 { chunk.sketch[at + k] == sketch.mark_at(text, at + k) }
      starts = tokens & @look_up(bytes[at..], ascii, proof_only(text), proof_only(at))
      prove every k in 0..64 { has_bit(starts, k) == is_start(self, text, at + k) }
    } else {
      firsts = masks.bitmask_x64(k => sketch.is_two_byte_letter(bytes[at + k], bytes[at + k + 1]))
      seconds = (firsts <<% 1) | last_starts_letter
      after_letters = ((ascii | seconds) <<% 1) | last_ends_letter
      tokens = ~(inner | ((ascii | firsts) & after_letters))
      proof masks_mark(text, at, ascii, inner, firsts, last_starts_letter, last_ends_letter)
      prove are_masks_at(text, at, tokens, firsts, seconds, ascii | firsts)
      last_starts_letter = firsts >> 63
      last_ends_letter = (ascii | seconds) >> 63
      write_sketch(bytes[at..], tokens, firsts, seconds, edit chunk.sketch[at..])
      prove every k in 0..64 { chunk.sketch[at + k] == sketch.mark_at(text, at + k) }
      starts = tokens & @look_up(bytes[at..], ascii | firsts, proof_only(text), proof_only(at))
      prove every k in 0..64 { has_bit(starts, k) == is_start(self, text, at + k) }
    }

    for half in 0..2 {
      invariant every k in 0..32 { offsets[k] == at + 32 * half + k }
      invariant count <= at + 32 * half
        and chunk.starts[..count] == all[..at + 32 * half].filter(i => is_start(self, text, i))

      prove every k in 0..32 {
        has_bit(starts >> (32 * half), k) == has_bit(starts, 32 * half + k)
      }

      proof lanes.batch_filters(
        all,
        i => is_start(self, text, i),
        at + 32 * half,
        offsets,
        starts >> (32 * half),
      )
      count = filters.append_selected_u16(offsets, starts >> (32 * half), edit chunk.starts, count)
      for k in 0..32 { offsets[k] +%= 32 }
    }
  }

  count
}

// The masks have the starts of tokens, and the first and second bytes of letters that have two.
inline fn write_sketch(bytes: [u8], tokens: u64, firsts: u64, seconds: u64, edit out: [u8]) {
  require bytes.size >= block_size, out.size >= block_size
  claim every k in 0..block_size {
    out[k] == sketch.of_byte(bytes[k], has_bit(tokens, k), has_bit(firsts, k), has_bit(seconds, k))
  }

  claim out[block_size..] == (old out)[block_size..]

  var row = [u8(0); block_size]
  for k in 0..block_size {
    row[k] = sketch.of_byte(bytes[k], is_set(tokens, k), is_set(firsts, k), is_set(seconds, k))
  }

  for k in 0..block_size { out[k] = row[k] }
}

// Returns a bit for each position of a block that some group has in all its tables.
inline fn Prefilter.look_up(
  self,
  bytes: [u8],
  common_letters: u64,
  text: ProofOnly<List<u8>>,
  at: ProofOnly<Int>,
) -> u64 {
  require bytes.size >= block_size + prefix_size
  proved require every k in 0..block_size + prefix_size { bytes[k] == sketch.byte_at(text, at + k) }
  proved require every k in 0..block_size {
    has_bit(common_letters, k) == sketch.starts_letter(text, at + k)
  }

  claim every k in 0..block_size { has_bit(result, k) == @has_start(text, at + k) }

  var groups = [u8(0); block_size]
  for k in 0..block_size {
    groups[k] = if is_set(common_letters, k) { letter_groups } else { ~letter_groups }
  }

  for i in 0..probes.size {
    invariant every k in 0..block_size { groups[k] == groups_after(self, text, at + k, i) }

    lookup = copy @tables[probes[i]]
    for k in 0..block_size { groups[k] &= lookup[Int(bytes[probes[i] + k] & 31)] }
  }

  masks.bitmask_x64(k => groups[k] != 0)
}

simd fn Prefilter.keep_known_keys(self, start_count: Size, edit chunk: Chunk) {
  require start_count <= chunk_size
  proved require every offset in chunk.starts[..start_count] { offset < chunk_size }
  spec starts = (old chunk).starts[..start_count]
  spec marks = (old chunk).sketch
  claim chunk.sketch == marks
  claim chunk.passed[..chunk.count] == starts.filter(at => @has_key(key_in(marks, at)))

  simd.enable_gathers()
  simd512.enable()

  // The last batch is filled up with offset 0, and what's found there is dropped.
  chunk.starts[start_count..start_count + batch_size].fill(0)
  shift = @key_shift
  for at in 0..start_count by 16 {
    invariant every i in 0..min(at, start_count) {
      chunk.hashes[i] == sketch.hash(key_in(marks, starts[i])) >> shift
    }

    var offsets = [u32(0); 16], keys = [u64(0); 16]
    for k in 0..16 { offsets[k] = u32(chunk.starts[at + k]) % chunk_size }
    for k in 0..16 { keys[k] = chunk.sketch.load_le64(Int(offsets[k])) }
    for k in 0..16 {
      chunk.hashes[at + k] = u32.wrap(sketch.hash(sketch.key_of(keys[k])) >> shift)
    }
  }

  words = @key_bits[..]
  var count: Size = 0
  for at in 0..start_count by batch_size {
    invariant count <= at
      and chunk.passed[..count]
        == starts[..min(at, start_count)].filter(i => @has_key(key_in(marks, i)))

    var bits = [u32(0); batch_size], found = [u32(0); batch_size], offsets = [u16(0); batch_size]
    for k in 0..batch_size { bits[k] = chunk.hashes[at + k] }
    for k in 0..batch_size {
      invariant every j in 0..k { words.get(Int(bits[j] / 32)) == found[j] }

      found[k] = words[Int(bits[k] / 32)]
    }

    for k in 0..batch_size { found[k] = (found[k] >> Int(bits[k] % 32)) <<% 31 }
    for k in 0..batch_size { offsets[k] = chunk.starts[at + k] }
    known = masks.bitmask_x32(k => found[k] != 0)
    wanted = (u64(1) << min(start_count - at, batch_size)) - 1
    prove every k in 0..32 { has_bit(wanted, k) == (at + k < start_count) }
    prove every k in 0..32 { has_bit(known, k) == has_key_bit(@key_bits, bits[k]) }
    proof lanes.batch_filters(
      starts,
      i => @has_key(key_in(marks, i)),
      at,
      offsets,
      u64(known) & wanted,
    )
    count = filters.append_selected_u16(offsets, u64(known) & wanted, edit chunk.passed, count)
  }

  chunk.count = count
}
