part of prefilter

// The groups that are left at a position, after this many of the probes.
spec fn groups_after(filter: Prefilter, text: [u8], at: Int, count: Int) -> u8 {
  if count <= 0 or count > probes.size {
    return if sketch.starts_letter(text, at) { letter_groups } else { ~letter_groups }
  }

  probe = probes[count - 1]
  groups_after(filter, text, at, count - 1)
    & filter.tables[probe][sketch.byte_at(text, at + probe) & 31]
}

spec fn is_start(filter: Prefilter, text: [u8], at: Int) -> Bool {
  sketch.is_token(text, at) and filter.has_start(text, at)
}

spec fn has_key_bit(words: [u32], bit: Int) -> Bool {
  bit >= 0 and words.get(bit / 32) is some(word) and has_bit(word, bit % 32)
}

spec fn key_in(marks: [u8], at: Int) -> u64 {
  if 0 <= at <= marks.size - 8 { sketch.key_of(marks.load_le64(at)) } else { 0 }
}

spec fn are_masks_at(
  text: [u8],
  at: Int,
  tokens: u64,
  firsts: u64,
  seconds: u64,
  common: u64,
) -> Bool {
  every k in 0..64 {
    has_bit(tokens, k) == sketch.is_token(text, at + k)
      and has_bit(firsts, k) == sketch.is_first_of_two(text, at + k)
      and has_bit(seconds, k) == sketch.is_first_of_two(text, at + k - 1)
      and has_bit(common, k) == sketch.starts_letter(text, at + k)
  }
}

proof fn masks_mark(
  text: [u8],
  at: Int,
  ascii: u64,
  inner: u64,
  firsts: u64,
  last_starts: u64,
  last_ends: u64,
) {
  require every k in 0..64 {
    has_bit(ascii, k) == letters.is_ascii_alphanumeric(sketch.byte_at(text, at + k))
      and has_bit(inner, k) == chars.is_continuation_byte(sketch.byte_at(text, at + k))
      and has_bit(firsts, k) == sketch.is_first_of_two(text, at + k)
  }

  require last_starts == u64(Int(sketch.is_first_of_two(text, at - 1)))
  require last_ends == u64(Int(sketch.ends_letter(text, at - 1)))

  spec seconds = (firsts <<% 1) | last_starts
  spec after_letters = ((ascii | seconds) <<% 1) | last_ends
  spec tokens = ~(inner | ((ascii | firsts) & after_letters))
  claim are_masks_at(text, at, tokens, firsts, seconds, ascii | firsts)
  claim firsts >> 63 == u64(Int(sketch.is_first_of_two(text, at + 63)))
  claim (ascii | seconds) >> 63 == u64(Int(sketch.ends_letter(text, at + 63)))
}

spec fn has_more(tables: Tables, before: Tables) -> Bool {
  every offset in 0..prefix_size {
    every byte in 0..32 {
      every group in 0..group_count {
        if has_bit(before[offset][byte], group) { has_bit(tables[offset][byte], group) }
      }
    }
  }
}

spec fn is_full(tables: Tables, group: Int, from: Int, to: Int) -> Bool {
  every offset in max(from, 0)..min(to, prefix_size) {
    every byte in 0..32 { has_bit(tables[offset][byte], group) }
  }
}

// The group has the first `size` bytes from `start` in its tables.
spec fn passes(tables: Tables, group: Int, text: [u8], start: Int, size: Int) -> Bool {
  every offset in 0..min(size, prefix_size) {
    has_bit(tables[offset][sketch.byte_at(text, start + offset) & 31], group)
  }
}

spec fn is_in_group(tables: Tables, pattern: Pattern, group: Int) -> Bool {
  opaque

  every text: List<u8> {
    every start in 0..text.size {
      if pattern.rest_end(0, text, start) is not none {
        passes(tables, group, text, start, prefix_size)
      }
    }
  }
}

// Some spelling of the pattern begins with a common letter, or with something else.
spec fn may_begin(pattern: Pattern, is_letter: Bool) -> Bool {
  any c: Char {
    pattern.accepts(chars.char_in(pattern.folded, 0), c) and sketch.is_common_char(c) == is_letter
  }
}

spec fn has_a_group(tables: Tables, pattern: Pattern, is_letter: Bool) -> Bool {
  not may_begin(pattern, is_letter) or any group in 0..group_count {
    (group < letter_group_count) == is_letter and is_in_group(tables, pattern, group)
  }
}

proof fn group_stays(tables: Tables, before: Tables, pattern: Pattern, is_letter: Bool) {
  require has_more(tables, before), has_a_group(before, pattern, is_letter)
  claim has_a_group(tables, pattern, is_letter)

  prove every group in 0..group_count {
    if is_in_group(before, pattern, group) { is_in_group(tables, pattern, group) }
  }
}

proof fn groups_let_through(filter: Prefilter, pattern: Pattern) {
  require pattern.begins_with_char(),
    has_a_group(filter.tables, pattern, true),
    has_a_group(filter.tables, pattern, false)
  claim filter.lets_through(pattern)
}

spec fn has_form(tables: Tables, group: Int, form: Char, offset: Int, next: [Offset]) -> Bool {
  spelling = chars.bytes_of(form)
  offset >= 0
    and (every i in 0..min(spelling.size, prefix_size - offset) {
      has_bit(tables[offset + i][spelling[i] & 31], group)
    })
    and (offset + spelling.size >= prefix_size or any end in next { end == offset + spelling.size })
}

// The spelling at `start` has passed, or has so far, and its byte `done` is at one of the offsets.
spec fn is_tracked(
  tables: Tables,
  pattern: Pattern,
  group: Int,
  done: Int,
  offsets: [Offset],
  text: [u8],
  start: Int,
) -> Bool {
  passes(tables, group, text, start, prefix_size) or any offset in offsets {
    passes(tables, group, text, start, offset)
      and pattern.rest_end(done, text, start + offset) is not none
  }
}

spec fn is_on_track(
  tables: Tables,
  pattern: Pattern,
  group: Int,
  done: Int,
  offsets: [Offset],
) -> Bool {
  opaque

  every text: List<u8> {
    every start in 0..text.size {
      if pattern.rest_end(0, text, start) is not none {
        is_tracked(tables, pattern, group, done, offsets, text, start)
      }
    }
  }
}

proof fn track_goes_on(
  tables: Tables,
  before: Tables,
  pattern: Pattern,
  group: Group,
  done: Int,
  offsets: [Offset],
  next: [Offset],
) {
  require has_more(tables, before), is_on_track(before, pattern, group, done, offsets)
  require chars.is_char_at(pattern.folded, done), not pattern.is_gap_at(done)
  require every form: Char {
    if pattern.accepts(chars.char_in(pattern.folded, done), form) {
      every offset in offsets { has_form(tables, group, form, offset, next) }
    }
  }

  spec later = done + chars.size_at(pattern.folded, done)
  claim is_on_track(tables, pattern, group, later, next)

  prove every text: List<u8> {
    every start in 0..text.size {
      if pattern.rest_end(0, text, start) is not none {
        is_tracked(tables, pattern, group, later, next, text, start)
      }
    }
  } by {
    prove every offset in offsets {
      if passes(before, group, text, start, offset)
          and pattern.rest_end(done, text, start + offset) is not none {
        is_tracked(tables, pattern, group, later, next, text, start)
      }
    } by {
      (form, end) =
        (chars.char_in(text, start + offset), offset + chars.size_at(text, start + offset))
      chars.char_has_bytes(text, start + offset)
      prove has_form(tables, group, form, offset, next)
    }
  }
}

proof fn track_ends(
  tables: Tables,
  before: Tables,
  pattern: Pattern,
  group: Group,
  done: Int,
  offsets: [Offset],
  first: Int,
) {
  require has_more(tables, before), is_on_track(before, pattern, group, done, offsets)
  require is_full(tables, group, first, prefix_size), every offset in offsets { first <= offset }
  claim is_in_group(tables, pattern, group)
}

// The first round looks only forward, so it doesn't matter where a chunk begins.
pub proof fn pattern_passes(filter: Prefilter, pattern: Pattern, text: [u8], base: Int, at: Int) {
  require text.size <= 1 << 48, 0 <= base <= at < text.size
  require filter.lets_through(pattern), pattern.rest_end(0, text, at) is not none
  claim filter.has_start(text[base..], at - base)
}
