// Proves that rewriting a file's pieces one by one gives a rewrite of the whole. Nothing here runs.
part proofs/seams

import ./articles
import ./chars { char_in, is_char_at, size_at }
import ./cuts { Cuts, keeps_article, nothing_spans, stops_at_cut }
import ./edges { is_word_edge_spec }
import ./entities
import ./glossary { Glossary }
import ./markdown { Open }
import ./overlaps { Match, Span }
import ./pieces { Source }
import ./rules { Gap, Pattern, between }

// Each piece begins with the markup that the one before it left open.
spec fn open_before(source: Source, cuts: Cuts, text: [u8], number: Int) -> Open {
  if number <= 0 { return :nothing }
  earlier = open_before(source, cuts, text, number - 1)
  rules.left_open(cuts.terms, source.piece(cuts, text, number - 1), earlier)
}

// `choices` has the matches that were replaced in each of the first pieces. This lists them all,
// with their positions in the file.
spec fn joined_choice(source: Source, cuts: Cuts, text: [u8], choices: [List<Match>]) -> [Match] {
  last = choices.last() else return []
  joined_choice(source, cuts, text, choices[..choices.size - 1])
    + all_moved(last, source.piece_start(cuts, text, choices.size - 1))
}

// The new pieces, end to end.
spec fn joined_output(source: Source, cuts: Cuts, text: [u8], choices: [List<Match>]) -> [u8] {
  last = choices.last() else return []
  open = open_before(source, cuts, text, choices.size - 1)
  joined_output(source, cuts, text, choices[..choices.size - 1])
    + rules.replaced(cuts.terms, source.piece(cuts, text, choices.size - 1), open, last)
}

pub proof fn pieces_rewrite_the_whole(
  source: Source,
  cuts: Cuts,
  text: [u8],
  choices: [List<Match>],
) {
  require is_utf8(text), text.size == source.size, choices.size == source.piece_count()
  require every number, chosen in choices {
    open = open_before(source, cuts, text, number)
    rules.is_choice(cuts.terms, source.piece(cuts, text, number), open, chosen)
  }

  spec whole = joined_choice(source, cuts, text, choices)
  claim rules.is_choice(cuts.terms, text, :nothing, whole)
  claim joined_output(source, cuts, text, choices)
    == rules.replaced(cuts.terms, text, :nothing, whole)
  claim every pair: Size {
    rules.count_of(whole, pair) == choices.sum(chosen => rules.count_of(chosen, pair))
  }

  first_pieces_join(source, cuts, text, choices)
}
