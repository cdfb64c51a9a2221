import random

// Returns how many rows were read for the text's first position, and how many phrases fit there.
fn Index.work_at_start(self, text: Str) -> (Int, Int) {
  var hits = Hits(), rows = 1
  @find_hits(text, edit hits)
  while @table.rows[hits.probes.rows[0] + u32(rows - 1)].tails[phrases_per_row] == 0 { rows += 1 }
  (
    rows,
    (hits.terms + hits.protected).filter(hit => hit.start == 0).sum(hit => hit.lanes.count_ones()),
  )
}

const parts: List<Text> = ["a", "option", "Документ", "設定", "-", "_", "://", " x", "> ", "'s"]

fn any_parts(edit rng: random.Rng, count: Int) -> Text {
  List.filled_by(count, _ => copy parts[rng.below(parts.size)]).join("")
}

test "however many phrases begin alike, a position is compared with few of them" (
  seed: u64,
  are_protected: Bool,
) {
  set_time_limit(120s)
  var rng = random.new(seed)
  (start_size, end_size) = (1 + rng.below(12), rng.below(3))
  start = any_parts(edit rng, start_size)
  end = any_parts(edit rng, end_size)
  phrases = List.filled_by(400, number => glossary.Term("{start.trim_start()}{number}{end}."))
  pairs = phrases.map(old_term => glossary.Pair { old_term, new_term: "new" })
  terms = if are_protected {
    Glossary { pairs: [], protected: phrases }
  } else {
    Glossary { pairs }
  }

  index = Index(terms, List.filled(terms.pairs.size, u32(0)))
  for _ in 0..10 {
    (rows, fitting) = index.work_at_start(phrases[rng.below(phrases.size)])
    expect rows <= 20 and 1 <= fitting <= 20
  }
}
