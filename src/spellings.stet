// The usual ways to spell each old term, with the replacement for each worked out in advance. Most
// matches then take one comparison of bytes, and no thought about case.
import masks
import unicode
import ./casing { Style }
import ./glossary { Pair }
import ./letters

// A spelling is compared in one vector of this size. A longer one isn't listed.
pub const max_size = 64

// In the pool, a pair has its number, and then its spellings, with the most common first. Each is
// its size, its replacement's size, its bytes and its replacement's. A size of 0 ends the list.
const number_size = 4
const header_size = 2

// The sizes of a spelling that was found, and where its replacement is in the pool.
pub data Spelling { size: u8, new_size: u8, replacement: Size }

// A pair's old term, and its new term in each of `Style.all`.
type Replacement { old_term: Text, styled: List<Text> }

pub type Spellings {
  replacements: List<Replacement>,
  pub readonly tags: List<u32>,  // where each pair is in the pool
  pool: List<u8>,  // It ends in padding, so that a whole vector can be read from anywhere.
}

pub fn Spellings.new(pairs: [Pair]) -> Spellings {
  replacements = pairs.map(pair => Replacement {
    old_term: pair.old_term,
    styled: Style.all.map(style => casing.apply(style, pair.new_term)),
  })

  // The pool begins with an empty list, for any pairs that a tag is too small for.
  var tags = List.filled(pairs.size, u32(0)), pool = List.filled(number_size + 1, u8(0))
  for number, pair in replacements {
    tags[number] = u32.of(pool.size) else break
    pool.put_le32(u32(number))
    for found in usual_spellings(pair.old_term) {
      replacement = pair.for_spelling(found)
      if found.size > max_size or replacement.size > max_size { continue }
      pool.extend([u8(found.size), u8(replacement.size)])
      pool.extend(found)
      pool.extend(replacement)
    }

    pool.push(0)
  }

  pool.grow_by(header_size + max_size, 0)
  Spellings { replacements, tags, pool }
}

fn usual_spellings(term: Str) -> List<Text> {
  lower = unicode.lower(term)
  var all: List<Text> = [term]
  for style in [Style.lower, :sentence, :title, :upper] {
    all.push_unique(casing.apply(style, lower))
  }

  // A change of case may spell another word, as "STRASSE" does for "straße".
  folded = letters.fold_text(term)
  all.retain(spelling => letters.fold_text(spelling) == folded)
  all
}

fn Replacement.for_spelling(self, found: Str) -> Str {
  @styled[Int(casing.style_of(found, @old_term))]
}

// Returns the replacement for any spelling of the pair's old term.
pub fn Spellings.replacement_for(self, pair: Size, found: Str) -> Str {
  @replacements[pair].for_spelling(found)
}

pub inline fn Spellings.prefetch(self, tag: u32) {
  @pool.prefetch(tag)
  @pool.prefetch(Int(tag) + max_size)
}

pub inline fn Spellings.pair_of(self, tag: u32) -> Size { @pool.load_le32(tag) }

// Returns the pair's listed spelling that's at `start`, if there is one.
pub inline fn Spellings.find_at(self, tag: u32, text: [u8], start: Size) -> Spelling? {
  require start + max_size <= text.size

  var at = Int(tag) + number_size
  loop {
    entry = @pool[at..at + header_size + max_size]
    (size, new_size) = (entry[0], entry[1])
    if size == 0 { return none }
    differences = masks.bitmask_x64(k => text[start + k] != entry[header_size + k])
    at += header_size + size
    if masks.first_set_bit(differences) >= size {
      return Spelling { size, new_size, replacement: at }
    }

    at += new_size
  }
}

// Returns `max_size` bytes that begin with the replacement.
pub inline fn Spellings.padded_replacement(self, spelling: Spelling) -> [u8] {
  @pool[spelling.replacement..spelling.replacement + max_size]
}
