// Applies a whole glossary to one text.
//
// The search lists the places where a phrase may stand. The protected phrases among those are
// found first, with any markup. Then one pass checks each term, settles its overlaps, and writes
// the new text, with any article before the term put right.
part proofs/rewrite

import cpu/simd512
import ./articles
import ./casing
import ./edges
import ./entities
import ./glossary { Glossary }
import ./letters
import ./markdown { Open }
import ./markup
import ./overlaps { Match, Span }
import ./rules
import ./search { Hit, Hits, Index }
import ./spellings { Spellings, max_size }

// The text between two replacements is copied this many bytes at a time, even past its end, since a
// copy that stopped exactly would be mispredicted.
const stride = 192

// A hit's spellings are fetched this many hits early.
const lookahead = 4

pub type Rewriter {
  index: Index,
  spellings: Spellings,
  pub readonly pair_count: Size,
  pub readonly is_markdown: Bool,
  has_articles: Bool,
}
  claim @spellings.pairs == @index.terms.pairs and @spellings.tags == @index.tags
  claim @pair_count == @index.terms.pairs.size and @is_markdown == @index.terms.is_markdown
  claim @has_articles == @index.terms.has_articles()

pub spec fn Rewriter.terms(self) -> Glossary { @index.terms }

// The memory for rewriting one text after another.
pub type Workspace {
  hits: Hits = Hits(),
  off_limits: List<Span> = [],  // protected phrases and markup
  bytes: List<u8> = [],         // The new text is at the start, and the rest is room.
  size: Size = 0,
  pub readonly left_open: Open = :nothing,                       // at the end of the last text
  pub readonly chosen: ProofOnly<List<Match>> = proof_only([]),  // the matches that were replaced
}
  claim @size <= @bytes.size

pub fn Workspace.new() -> Workspace { Workspace {} }

// The last text that was rewritten, in its new form.
pub fn Workspace.output(self) -> [u8] { @bytes[..@size] }

// How far a rewrite has come: the text before `copied` is now the output before `written`.
data Progress {
  copied: Size = 0,
  written: Size = 0,
  chosen: ProofOnly<List<Match>> = proof_only([]),
}

pub fn Rewriter.new(glossary: Glossary) -> Rewriter {
  claim identical(result.terms(), glossary)

  spellings = Spellings(glossary.pairs)
  Rewriter {
    index: Index(glossary, spellings.tags),
    spellings,
    pair_count: glossary.pairs.size,
    is_markdown: glossary.is_markdown,
    has_articles: glossary.has_articles(),
  }
}

// Adds the number of replacements for each pair to `counts`. Every match is chosen in the original
// text, so no replacement is ever searched. The text has to be UTF-8, and `open` is the markup
// that's open where it begins.
pub fn Rewriter.rewrite_into(
  self,
  text: [u8],
  open: Open,
  edit space: Workspace,
  edit counts: [Int],
) {
  proved require is_utf8(text)

  // Of all the terms in the text that touch no protected phrase and no markup, the earliest and
  // then the longest are replaced. Nothing else changes but their articles, and nothing that
  // `space` held before matters.
  claim rules.is_choice(@terms(), text, open, space.chosen)
  claim space.left_open == rules.left_open(@terms(), text, open)
  claim space.output() == rules.replaced(@terms(), text, open, space.chosen)
  claim every pair, count in counts {
    count == (old counts)[pair] + rules.count_of(space.chosen, pair)
  }

  @index.find_hits(text, edit space.hits)
  @index.find_protected(text, space.hits, edit space.off_limits)
  space.left_open = if @is_markdown { markup.find(text, open, edit space.off_limits) } else { open }
  space.bytes.grow_to(text.size + text.size / 16 + stride + max_size, 0)

  var progress = Progress {}, hits = space.hits.terms[..], off_limits = space.off_limits[..]
  var limit = off_limits.first()?.start else text.size
  spec all = space.off_limits
  spec room = space.bytes.size
  spec var passed = 0
  proof search.terms_are_hit(@index, text, space.hits)
  loop {
    // The rules hold but for the hits that are left, and the output is right up to the last match.
    invariant @is_settled_but(hits, text, open, progress.chosen)
      and @is_written(text, open, progress, space.bytes)
    invariant are_counted(counts, progress.chosen, old counts, []) and space.bytes.size >= room
    invariant 0 <= passed <= all.size
      and off_limits == all[passed..]
      and limit == limit_at(all, passed, text)
    invariant hits.is_empty() or every i in 0..passed { all[i].end <= hits[0].start }

    hits = hits[
      @replace_usual(
        text,
        proof_only(open),
        hits,
        limit,
        edit progress,
        edit space.bytes,
        edit counts,
      )..
    ]
    hit = hits.first() else break

    // A match that starts here or later, and ends by `limit`, touches nothing that's off limits.
    if off_limits.first() is some(next) and next.end <= hit.start {
      off_limits = off_limits[1..]
      limit = off_limits.first()?.start else text.size
      spec passed += 1
    } else {
      proof limit_is_clear(self, text, open, all, passed, hit.start)
      @replace_any(
        text,
        proof_only(open),
        hits,
        space.off_limits[..space.off_limits.size - off_limits.size],
        limit,
        edit progress,
        edit space.bytes,
        edit counts,
      )
      hits = hits[1..]
    }
  }

  append(text[progress.copied..], edit progress.written, edit space.bytes)
  (space.size, space.chosen) = (progress.written, progress.chosen)
}

fn append(part: [u8], edit written: Size, edit out: List<u8>) {
  proved require written <= out.size
  claim written <= out.size and out[..written] == (old out)[..old written] + part
  claim out.size >= old out.size

  end = written + part.size
  if out.size < end + stride + max_size { out.grow_to(end + end / 4 + stride + max_size, 0) }
  out[written..end].copy_from(part)
  written = end
}

// Replaces the first hit's longest term that matches and ends by `limit`, unless it's inside the
// last match. `passed` has the spans before the hit that are off limits.
fn Rewriter.replace_any(
  self,
  text: [u8],
  open: ProofOnly<Open>,
  hits: [Hit],
  passed: [Span],
  limit: Size,
  edit progress: Progress,
  edit out: List<u8>,
  edit counts: [Int],
) {
  require hits.size > 0
  proved require @is_settled_but(hits, text, open, progress.chosen)
    and @is_written(text, open, progress, out)
  proved require @is_clear(text, open, hits[0].start, limit)
    and @is_blocked(text, open, hits[0].start, limit)
  proved require @are_passed(passed, text, open, min(hits[0].start, limit))
  claim @is_settled_but(hits[1..], text, open, progress.chosen)
    and @is_written(text, open, progress, out)
  claim are_counted(counts, progress.chosen, old counts, (old progress).chosen)
    and out.size >= old out.size

  hit = hits[0]
  if hit.start < progress.copied or hit.start >= limit { return }

  found = @index.longest_term(text, hit, limit) else return

  proof hit_is_taken(self, hits, text, open, progress.chosen, found, limit)
  spelling = text[hit.start..found.span.end].utf8() else panic("a match is whole characters")
  proof article_is_checked(self, hits, text, open, progress.chosen, passed, found)
  spec done = out[..progress.written]
  var from = progress.copied
  pair = @spellings.pair_at(found.pair)
  if pair.article is some(wanted)
      and articles.find(text, from, hit.start) is some(article)
      and not overlaps.touches_since(article, passed, from) {
    is_upper = casing.style_of(spelling, pair.old_term) is :upper
    new_article = articles.respell(text[article.start..article.end], wanted, is_upper)
    append(text[from..article.start], edit progress.written, edit out)
    append(new_article, edit progress.written, edit out)
    from = article.end
  }

  append(text[from..hit.start], edit progress.written, edit out)
  prove out[..progress.written]
    == done + rules.lead_up(@terms(), text, open, progress.copied, found)
  append(@spellings.replacement_for(found.pair, spelling), edit progress.written, edit out)
  (progress.copied, progress.chosen) = (found.span.end, proof_only(progress.chosen + [found]))
  counts[found.pair] += 1
}

// Does what `replace_any` would for each hit, and returns how many it has dealt with. It stops at
// the first whose longest term isn't there in a usual spelling, that has an article to look at, or
// that's too near `limit` or the end of the text or of `out`.
simd fn Rewriter.replace_usual(
  self,
  text: [u8],
  open: ProofOnly<Open>,
  hits: [Hit],
  limit: Size,
  edit progress: Progress,
  edit out: [u8],
  edit counts: [Int],
) -> Size {
  proved require @is_settled_but(hits, text, open, progress.chosen)
    and @is_written(text, open, progress, out)
  proved require hits.is_empty() or @is_clear(text, open, hits[0].start, limit)
  claim result <= hits.size and @is_settled_but(hits[result..], text, open, progress.chosen)
  claim @is_written(text, open, progress, out)
  claim are_counted(counts, progress.chosen, old counts, (old progress).chosen)

  simd512.enable()
  var copied = progress.copied, written = progress.written, chosen = progress.chosen, done: Size = 0
  prove @index.are_ranked(hits, text)
  while done < hits.size {
    // Each hit is passed over, or its match is chosen, just as in `replace_any`.
    invariant done <= hits.size and @is_settled_but(hits[done..], text, open, chosen)
    invariant @is_written(text, open, Progress { copied, written, chosen }, out)
    invariant are_counted(counts, chosen, old counts, progress.chosen)

    if hits.get(done + lookahead) is some(later) { @spellings.prefetch(later.tag) }
    hit = hits[done]
    start = hit.start
    if start < copied {
      done += 1
      continue
    }

    if start == 0 or start >= limit or start + stride > text.size { break }
    proof search.tag_is_first(@index, hit)
    spelling = @spellings.find_at(hit.tag, proof_only(@index.first_in(hit)), text, start) else break
    end = start + spelling.size
    new_start = written + (start - copied)
    if end > limit or new_start + stride > out.size { break }
    if not edges.are_term_edges(text, start, end) { break }
    if @is_markdown and (entities.splits_one(text, start) or entities.splits_one(text, end)) {
      break
    }

    if @has_articles and articles.find(text, copied, start) is not none { break }

    spec found = Match { span: Span { start, end }, pair: spelling.pair }
    proof search.first_is_longest(@index, text, hit, found)
    proof hit_is_taken(self, hits[done..], text, open, chosen, found, limit)
    prove rules.lead_up(@terms(), text, open, copied, found) == text[copied..start]

    copy_with_excess(text, copied, start, edit out, written)
    replacement = @spellings.padded_replacement(spelling)
    copy_vectors<max_size>(replacement, 0, edit out, new_start)
    (copied, written) = (end, new_start + spelling.new_size)
    chosen = proof_only(chosen + [found])
    counts[spelling.pair] += 1
    done += 1
  }

  progress = Progress { copied, written, chosen }
  done
}

// Copies the text from `start` up to `end`, and up to `stride` bytes more.
inline fn copy_with_excess(text: [u8], start: Size, end: Size, edit out: [u8], to: Size) {
  proved require start <= end and to <= out.size
  claim to + (end - start) <= out.size and end <= text.size
  claim out[..to + (end - start)] == (old out)[..to] + text[start..end]

  var at: Size = 0
  loop {
    invariant to + at <= out.size and out[..to] == (old out)[..to]
    invariant every i in 0..at { out[to + i] == text[start + i] }

    copy_vectors<stride>(text, start + at, edit out, to + at)
    at += stride
    if start + at >= end { break }
  }
}

inline fn copy_vectors<n>(from: [u8], start: Size, edit out: [u8], to: Size) {
  require start + n <= from.size, to + n <= out.size, n % 64 == 0
  claim out[..to] == (old out)[..to] and every i in 0..n { out[to + i] == from[start + i] }

  for first in 0..n by 64 {
    var row = [u8(0); 64]
    for k in 0..64 { row[k] = from[start + first + k] }
    for k in 0..64 { out[to + first + k] = row[k] }
  }
}
