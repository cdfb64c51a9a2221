// Rules out most positions of a text with vector lookups, 64 positions at a time.
//
// The phrases are split into 32 groups. For each of a position's first four bytes, a table gives
// the groups that have a phrase with such a byte there. A phrase can only start at a position if
// its group is in all four answers. The tables may let through too much, but never too little.
import masks
import ./letters
import ./phrase { Phrase }

pub const group_count = 32
pub const prefix_size = 4
pub const chunk_size = 4096

// How many bytes can be read from any position of a chunk.
pub const lookahead = 16

// A vector's lanes are bytes, so the groups are looked up in banks of eight.
const bank_count = group_count / 8
const block_size = 64

pub type Group = Int where 0 <= it < group_count
pub type Offset = u16 where it < chunk_size

// A table is indexed by a byte's low five bits. That's few enough for a shuffle, tells the ASCII
// letters apart, and is the same for both of a letter's cases.
type Table = [u8; 32]

pub type Prefilter { tables: [[Table; prefix_size]; bank_count] }

// A piece of a text, and the positions in it that got through. It's small enough to stay in the
// nearest cache. The bytes are a copy, padded with zeros, so a text's ends need no special code.
pub type Chunk {
  bytes: [u8; 1 + chunk_size + lookahead],  // The first is the byte before the chunk.
  banks: [[u8; chunk_size]; bank_count],
  offsets: [u16; chunk_size + block_size],
  count: Size,
}

pub fn Prefilter.new() -> Prefilter { Prefilter { tables: [[[0; 32]; prefix_size]; bank_count] } }

pub fn Prefilter.add(edit self, phrase: Phrase, group: Group) {
  edit tables = @tables[group / 8]
  bit = u8(1) << (group % 8)

  // The cases of a letter can differ in size, so the next one can be at any of several offsets.
  var offsets: List<Int> = [0]
  for c in phrase.folded.chars {
    if phrase.is_gap(c) { break }
    var next_offsets = List<Int>()
    for spelling in letters.cases_of(c).map(form => "{form}") {
      for offset in offsets {
        for i, byte in spelling.bytes.first_items(prefix_size - offset) {
          tables[offset + i][byte & 31] |= bit
        }

        if offset + spelling.size < prefix_size { next_offsets.push_unique(offset + spelling.size) }
      }
    }

    offsets = next_offsets
    if offsets.is_empty() { return }
  }

  // Any bytes may follow a short phrase.
  for offset in (offsets.min() else panic("the loop leaves an offset"))..prefix_size {
    for edit groups in tables[offset] { groups |= bit }
  }
}

pub fn Chunk.new() -> Chunk {
  Chunk {
    bytes: [0; 1 + chunk_size + lookahead],
    banks: [[0; chunk_size]; bank_count],
    offsets: [0; chunk_size + block_size],
    count: 0,
  }
}

// The offsets at which a phrase may start, in order. Each is the start of a character.
pub fn Chunk.candidates(self) -> [u16] { @offsets[..@count] }

// Returns a bit for each group that may have a phrase at this offset.
pub inline fn Chunk.groups_at(self, offset: Offset) -> u32 {
  var groups: u32 = 0
  for bank in 0..bank_count { groups |= u32(@banks[bank][offset]) << (8 * bank) }
  groups
}

// Returns the first or the second eight bytes from this offset.
pub inline fn Chunk.bytes_at(self, offset: Offset, half: Int) -> u64 {
  require 0 <= half < lookahead / 8

  @bytes.load_le64(1 + Int(offset) + 8 * half)
}

// Fills `chunk` from the part of `text` that begins at `start`.
pub fn Prefilter.scan(self, text: [u8], start: Size, edit chunk: Chunk) {
  require start < text.size

  piece = text[start..].first_items(chunk_size + lookahead)
  chunk.bytes[0] = if start == 0 { 0 } else { text[start - 1] }
  chunk.bytes[1..1 + piece.size].copy_from(piece)
  chunk.bytes[1 + piece.size..].fill(0)

  size = min(piece.size, chunk_size)
  @scan_blocks(edit chunk, size.ceil_div(block_size))

  // The last block may reach into the padding.
  while chunk.count > 0 and chunk.offsets[chunk.count - 1] >= size { chunk.count -= 1 }
}

simd fn Prefilter.scan_blocks(self, edit chunk: Chunk, block_count: Size) {
  require block_count <= chunk_size / block_size

  var count: Size = 0
  for block in 0..block_count {
    at = block * block_size
    var any_groups = [u8(0); block_size]
    for bank in 0..bank_count {
      var groups = [u8(255); block_size]
      for i in 0..prefix_size {
        lookup = copy @tables[bank][i]
        for k in 0..block_size { groups[k] &= lookup[Int(chunk.bytes[1 + at + i + k] & 31)] }
      }

      for k in 0..block_size { chunk.banks[bank][at + k] = groups[k] }
      for k in 0..block_size { any_groups[k] |= groups[k] }
    }

    passed = masks.bitmask_x64(
      k => (any_groups[k] != 0) & may_be_edge(chunk.bytes[at + k], chunk.bytes[1 + at + k])
    )
    count += write_offsets(passed, at, edit chunk.offsets[count..count + block_size])
  }

  chunk.count = count
}

// Returns false inside a character, and inside a word of ASCII.
inline fn may_be_edge(before: u8, after: u8) -> Bool {
  is_in_word = letters.is_ascii_word_byte(before) & letters.is_ascii_word_byte(after)
  (not is_in_word) & (not letters.is_continuation_byte(after))
}

// Writes the offset of each set bit, and returns how many there are. It writes them eight at a
// time, even past the last, since a loop that stopped exactly would be mispredicted in each block.
inline fn write_offsets(passed: u64, at: Size, edit out: [u16]) -> Size {
  require out.size == block_size, at < chunk_size

  var left = passed
  for first in 0..block_size by 8 {
    for i in 0..8 {
      out[first + i] = u16(at + masks.first_set_bit(left))
      left = masks.clear_first_set_bit(left)
    }

    if left == 0 { break }
  }

  passed.count_ones()
}
