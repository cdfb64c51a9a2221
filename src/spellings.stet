// The usual ways to spell each old term, with the replacement for each worked out in advance. Most
// matches then take one comparison of bytes, and no thought about case.
import masks
import unicode
import ./casing { Style }
import ./glossary { Pair }
import ./letters

// A spelling is compared in one vector of this size. A longer one isn't listed.
pub const max_size = 64

// The spellings that are tried for each pair, most common first. Any other takes the slow way.
const spellings_per_pair = 5

// Where a spelling is in the pool. Its replacement comes right after it.
pub data Spelling { start: u32, size: u16, new_size: u16 }

// A size of 0 ends a pair's spellings early.
const no_spelling = Spelling { start: 0, size: 0, new_size: 0 }

// A pair's old term, and its new term in each of `Style.all`.
type Replacement { old_term: Text, styled: List<Text> }

pub type Spellings {
  replacements: List<Replacement>,
  by_pair: List<[Spelling; spellings_per_pair]>,
  pool: List<u8>,  // It ends in padding, so that a whole vector can be read from anywhere.
}

pub fn Spellings.new(pairs: [Pair]) -> Spellings {
  replacements = pairs.map(pair => Replacement {
    old_term: pair.old_term,
    styled: Style.all.map(style => casing.apply(style, pair.new_term)),
  })

  var by_pair = List<[Spelling; spellings_per_pair]>(), pool = List<u8>()
  for pair in replacements {
    var listed = [no_spelling; spellings_per_pair], count = 0
    for found in usual_spellings(pair.old_term) {
      replacement = pair.for_spelling(found)
      start = u32.of(pool.size) else break
      if found.size > max_size or replacement.size > max_size { continue }
      listed[count] = Spelling { start, size: u16(found.size), new_size: u16(replacement.size) }
      count += 1
      pool.extend(found)
      pool.extend(replacement)
    }

    by_pair.push(listed)
  }

  pool.grow_by(max_size, 0)
  Spellings { replacements, by_pair, pool }
}

fn usual_spellings(term: Str) -> List<Text> {
  lower = unicode.lower(term)
  var all: List<Text> = [term]
  for style in [Style.lower, :sentence, :title, :upper] {
    all.push_unique(casing.apply(style, lower))
  }

  // A change of case may spell another word, as "STRASSE" does for "straße".
  folded = letters.fold_text(term)
  all.retain(spelling => letters.fold_text(spelling) == folded)
  all
}

fn Replacement.for_spelling(self, found: Str) -> Str {
  @styled[Int(casing.style_of(found, @old_term))]
}

// Returns the replacement for any spelling of the pair's old term.
pub fn Spellings.replacement_for(self, pair: Size, found: Str) -> Str {
  @replacements[pair].for_spelling(found)
}

// Returns the pair's listed spelling that's at `start`, if there is one.
pub inline fn Spellings.find_at(self, pair: Size, text: [u8], start: Size) -> Spelling? {
  require start + max_size <= text.size

  for spelling in @by_pair[pair] {
    if spelling.size == 0 { break }
    expected = @pool[Int(spelling.start)..Int(spelling.start) + max_size]
    differences = masks.bitmask_x64(k => text[start + k] != expected[k])
    if masks.first_set_bit(differences) >= spelling.size { return spelling }
  }

  none
}

// Returns `max_size` bytes that begin with the replacement.
pub inline fn Spellings.padded_replacement(self, spelling: Spelling) -> [u8] {
  start = Int(spelling.start) + Int(spelling.size)
  @pool[start..start + max_size]
}
