// The usual ways to spell each old term, with the replacement for each worked out in advance. Most
// matches then take one comparison of bytes, and no thought about case.
part proofs/spellings

import masks
import unicode
import ./casing { Style }
import ./glossary { Pair, Term }
import ./letters
import ./rules

// A spelling is compared in one vector of this size. A longer one isn't listed.
pub const max_size = 64

// In the pool, a pair has its number, and then its spellings, with the most common first. Each is
// its size, its replacement's size, its bytes and its replacement's. A size of 0 ends the list.
const number_size = 4
const header_size = 2

// The sizes of a spelling that was found, where its replacement is in the pool, and its pair's
// number.
pub data Spelling { size: u8, new_size: u8, replacement: Size, pair: Size }

// A pair, and its new term in each of `Style.all`.
type Replacement { pair: Pair, styled: List<Term> }
  claim every style: Style {
    @styled.get(Int(style)) is some(term) and casing.styled_term(style, @pair.new_term) == term
  }

pub type Spellings {
  replacements: List<Replacement>,
  pub readonly tags: List<u32>,  // where each pair is in the pool
  pool: List<u8>,  // It ends in padding, so that a whole vector can be read from anywhere.
  pub readonly pairs: ProofOnly<List<Pair>>,
}
  claim @replacements.size == @pairs.size and @tags.size == @pairs.size
  claim every number, pair in @pairs {
    @replacements[number].pair == pair and is_record(@pool, @tags[number], number, pair)
  }

fn Replacement.new(pair: Pair) -> Replacement {
  claim result.pair == pair

  styled = Style.all.map(
    style => casing.styled_term(style, pair.new_term) else panic("a term keeps its letters")
  )
  Replacement { pair, styled }
}

pub fn Spellings.new(pairs: [Pair]) -> Spellings {
  claim result.pairs == pairs

  // The pool begins with an empty list, for any pairs that a tag is too small for.
  var replacements = List<Replacement>()
  var tags = List<u32>()
  var pool = List.filled(number_size + 1, u8(0))
  for number, pair in pairs {
    invariant replacements.size == number and tags.size == number and pool.get(number_size) == 0
    invariant every i in 0..number {
      replacements[i].pair == pairs[i] and is_record(pool, tags[i], i, pairs[i])
    }

    spec before = pool
    replacement = Replacement(pair)
    tag = u32.of(pool.size) else 0
    if tag > 0 { add_record(edit pool, number, replacement) }
    prove every i in 0..number { is_record(pool, tags[i], i, pairs[i]) } by {
      record_stays(before, pool, tags[i], i, pairs[i])
    }

    tags.push(tag)
    replacements.push(replacement)
  }

  pool.grow_by(header_size + max_size, 0)

  Spellings { replacements, tags, pool, pairs: proof_only(pairs) }
}

fn add_record(edit pool: List<u8>, number: Size, replacement: Replacement) {
  claim (old pool).is_prefix_of(pool) and is_record(pool, old pool.size, number, replacement.pair)

  pool.put_le32(u32(number))
  spec numbered = pool
  for found in usual_spellings(replacement.pair.old_term) {
    new_term = replacement.for_spelling(found)
    if found.size > max_size or new_term.size > max_size { continue }
    spec before = pool
    pool.extend([u8(found.size), u8(new_term.size)])
    pool.extend(found)
    pool.extend(new_term)
    proof run_stays(before, pool, numbered.size, before.size, replacement.pair)
    proof run_grows(pool, numbered.size, before.size, replacement.pair)
  }

  spec listed = pool
  pool.push(0)
  proof run_stays(listed, pool, numbered.size, listed.size, replacement.pair)
  prove pool.le32(old pool.size) == numbered.le32(old pool.size)
}

fn usual_spellings(term: Str) -> List<Text> {
  claim every spelling in result {
    letters.folded_from(spelling, 0) == letters.folded_from(term, 0)
  }

  lower = unicode.lower(term)
  var all: List<Text> = [term]
  for style in [Style.lower, :sentence, :title, :upper] {
    all.push_unique(casing.apply(style, lower))
  }

  // A change of case may spell another word, as "STRASSE" does for "straße".
  folded = letters.fold_text(term)
  all.retain(spelling => letters.fold_text(spelling) == folded)
  all
}

fn Replacement.for_spelling(self, found: Str) -> Str {
  claim result.bytes == rules.wording(@pair, found)

  @styled[Int(casing.style_of(found, @pair.old_term))]
}

// Returns the replacement for any spelling of the pair's old term.
pub fn Spellings.replacement_for(self, pair: Size, found: Str) -> Str {
  claim @pairs.get(pair) is some(terms) and result.bytes == rules.wording(terms, found)

  @replacements[pair].for_spelling(found)
}

pub fn Spellings.pair_at(self, number: Size) -> read Pair {
  claim @pairs.get(number) == result

  @replacements[number].pair
}

pub inline fn Spellings.prefetch(self, tag: u32) {
  @pool.prefetch(tag)
  @pool.prefetch(Int(tag) + max_size)
}

// Returns the pair's listed spelling that's at `start`, if there is one.
pub inline fn Spellings.find_at(
  self,
  tag: u32,
  number: ProofOnly<Int>,
  text: [u8],
  start: Size,
) -> Spelling? {
  require start + max_size <= text.size
  proved require @tags.get(number) == tag
  claim if result is some(spelling) { spelling.pair == number and @is_at(spelling, text, start) }

  spec pair = @pairs[number]
  var at = Int(tag) + number_size
  loop {
    entry = @pool[at..at + header_size + max_size]
    (size, new_size) = (entry[0], entry[1])
    if size == 0 { return none }
    proof list_goes_on(@pool, at, pair)
    differences = masks.bitmask_x64(k => text[start + k] != entry[header_size + k])
    at += header_size + size
    if masks.first_set_bit(differences) >= size {
      prove text[start..start + size] == @pool[at - size..at]

      spec found = text[start..start + size]
      proof rules.folding_alike_matches(rules.term_pattern(pair, false), 0, found, 0, text, start)
      proof rules.folding_alike_matches(rules.term_pattern(pair, true), 0, found, 0, text, start)
      return Spelling { size, new_size, replacement: at, pair: @pool.load_le32(tag) }
    }

    at += new_size
  }
}

// The text spells the pair's old term here, and the pool has the right wording for that spelling.
pub spec fn Spellings.is_at(self, spelling: Spelling, text: [u8], start: Int) -> Bool {
  end = start + spelling.size
  0 < spelling.size <= max_size
    and spelling.new_size <= max_size
    and @pairs.get(spelling.pair) is some(pair)
    and (every is_markdown: Bool {
      pattern = rules.term_pattern(pair, is_markdown)
      pattern.rest_end(0, text, start) == end or not pattern.may_end(text, end)
    })
    and rules.between(@pool, spelling.replacement, spelling.replacement + spelling.new_size)
      == rules.wording(pair, rules.between(text, start, end))
    and spelling.replacement + spelling.new_size <= @pool.size
}

// Returns `max_size` bytes that begin with the replacement.
pub inline fn Spellings.padded_replacement(self, spelling: Spelling) -> [u8] {
  @pool[spelling.replacement..spelling.replacement + max_size]
}
