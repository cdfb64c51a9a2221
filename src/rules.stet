// What it means to apply a glossary. These definitions never run. The claims about the command's
// rewriter, and about the reference, are in their terms.
import ./letters { char_in, fold, is_char_at, is_edge, size_at }

pub spec fn after_spaces(text: [u8], at: Int) -> Int {
  claim at <= result <= max(at, text.size)
  decreases text.size - at

  if not (is_char_at(text, at) and char_in(text, at).is_space()) { return at }
  after_spaces(text, at + size_at(text, at))
}

// A phrase whose letters are folded. If it has gaps, each space stands for any run of white space.
pub spec data Pattern { folded: [u8], has_gaps: Bool }

// Returns where the pattern's bytes from `done` on end, if they're spelled at `at` in any case.
pub spec fn Pattern.rest_end(self, done: Int, text: [u8], at: Int) -> Int? {
  claim if result is some(end) and done < @folded.size { 0 <= at < end <= text.size }
  decreases @folded.size - done

  if done >= @folded.size { return at }
  if not (is_char_at(@folded, done) and is_char_at(text, at)) { return none }
  (wanted, found, next) = (char_in(@folded, done), char_in(text, at), done + size_at(@folded, done))
  if @has_gaps and wanted == ' ' {
    if found.is_space() { @rest_end(next, text, after_spaces(text, at)) } else { none }
  } else {
    if fold(found) == wanted { @rest_end(next, text, at + size_at(text, at)) } else { none }
  }
}

// Returns where the pattern ends, if it's spelled at `start`, with a word's edge at both ends.
pub spec fn Pattern.end_from(self, text: [u8], start: Int) -> Int? {
  end = try @rest_end(0, text, start)
  if start < end and is_edge(text, start) and is_edge(text, end) { end } else { none }
}
