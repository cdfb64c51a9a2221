// Applies a whole glossary to one text.
//
// The search lists the places where a phrase may stand. The protected phrases among those are
// found first. Then one pass checks each term, settles its overlaps, and writes the new text.
import cpu/simd512
import ./glossary { Glossary }
import ./letters
import ./overlaps { Match, Span }
import ./reference { Rewritten }
import ./search { Hit, Hits, Index }
import ./spellings { Spellings, max_size }

// The text between two replacements is copied this many bytes at a time, even past its end, since a
// copy that stopped exactly would be mispredicted.
const stride = 192

// A hit's spellings are fetched this many hits early.
const lookahead = 4

pub type Rewriter { index: Index, spellings: Spellings, pub readonly pair_count: Size }

// The memory for rewriting one text after another.
pub type Workspace {
  hits: Hits = Hits(),
  protected: List<Span> = [],
  bytes: List<u8> = [],  // The new text is at the start, and the rest is room.
  size: Size = 0,
}

pub fn Workspace.new() -> Workspace { Workspace {} }

// The last text that was rewritten, in its new form.
pub fn Workspace.output(self) -> [u8] { @bytes[..@size] }

// How far a rewrite has come: the text before `copied` is now the output before `written`.
data Progress { copied: Size = 0, written: Size = 0 }

pub fn Rewriter.new(glossary: Glossary) -> Rewriter {
  spellings = Spellings(glossary.pairs)
  Rewriter { index: Index(glossary, spellings.tags), spellings, pair_count: glossary.pairs.size }
}

pub fn rewrite(glossary: Glossary, text: Str) -> Rewritten {
  tested claim same as reference.rewrite

  var space = Workspace(), counts = List.filled(glossary.pairs.size, 0)
  Rewriter(glossary).rewrite_into(text, edit space, edit counts)
  Rewritten { bytes: space.output(), counts }
}

// Adds the number of replacements for each pair to `counts`. Every match is chosen in the original
// text, so no replacement is ever searched. The text has to be UTF-8.
pub fn Rewriter.rewrite_into(self, text: [u8], edit space: Workspace, edit counts: [Int]) {
  proved require is_utf8(text)

  @index.find_hits(text, edit space.hits)
  @index.find_protected(text, space.hits, edit space.protected)
  space.bytes.grow_to(text.size + text.size / 16 + stride + max_size, 0)

  var progress = Progress {}, hits = space.hits.terms[..], protected = space.protected[..]
  var limit = protected.first()?.start else text.size
  loop {
    hits = hits[@replace_usual(text, hits, limit, edit progress, edit space.bytes, edit counts)..]
    hit = hits.first() else break

    // A match that starts here or later, and ends by `limit`, touches no protected phrase.
    if protected.first() is some(next) and next.end <= hit.start {
      protected = protected[1..]
      limit = protected.first()?.start else text.size
    } else {
      @replace_any(text, hit, limit, edit progress, edit space.bytes, edit counts)
      hits = hits[1..]
    }
  }

  append(text[progress.copied..], edit progress, edit space.bytes)
  space.size = progress.written
}

fn append(part: [u8], edit progress: Progress, edit out: List<u8>) {
  end = progress.written + part.size
  if out.size < end + stride + max_size { out.grow_to(end + end / 4 + stride + max_size, 0) }
  out[progress.written..end].copy_from(part)
  progress.written = end
}

// Replaces the hit's longest term that matches and ends by `limit`, unless it's inside the last
// match.
fn Rewriter.replace_any(
  self,
  text: [u8],
  hit: Hit,
  limit: Size,
  edit progress: Progress,
  edit out: List<u8>,
  edit counts: [Int],
) {
  if hit.start < progress.copied or hit.start >= limit { return }
  Match { span, pair } = @index.longest_term(text, hit, limit) else return
  end = span.end
  found = text[hit.start..end].utf8() else panic("a match is whole characters")
  append(text[progress.copied..hit.start], edit progress, edit out)
  append(@spellings.replacement_for(pair, found), edit progress, edit out)
  progress.copied = end
  counts[pair] += 1
}

// Does what `replace_any` would for each hit, and returns how many it has dealt with. It stops at
// the first whose longest term isn't there in a usual spelling, or that's too near `limit` or the
// end of the text or of `out`.
simd fn Rewriter.replace_usual(
  self,
  text: [u8],
  hits: [Hit],
  limit: Size,
  edit progress: Progress,
  edit out: [u8],
  edit counts: [Int],
) -> Size {
  simd512.enable()
  var copied = progress.copied, written = progress.written, done: Size = 0
  while done < hits.size {
    if hits.get(done + lookahead) is some(later) { @spellings.prefetch(later.tag) }
    hit = hits[done]
    start = hit.start
    if start < copied {
      done += 1
      continue
    }

    if start == 0 or start >= limit or start + stride > text.size { break }
    spelling = @spellings.find_at(hit.tag, proof_only(@index.first_in(hit)), text, start) else break
    end = start + spelling.size
    new_start = written + (start - copied)
    if end > limit or new_start + stride > out.size { break }
    if not letters.are_word_edges(text, start, end) { break }

    var at = 0
    loop {
      copy_vectors<stride>(text[copied + at..], edit out[written + at..])
      at += stride
      if copied + at >= start { break }
    }

    copy_vectors<max_size>(@spellings.padded_replacement(spelling), edit out[new_start..])
    (copied, written) = (end, new_start + spelling.new_size)
    counts[spelling.pair] += 1
    done += 1
  }

  progress = Progress { copied, written }
  done
}

inline fn copy_vectors<n>(from: [u8], edit to: [u8]) {
  require from.size >= n, to.size >= n

  for first in 0..n by 64 {
    var row = [u8(0); 64]
    for k in 0..64 { row[k] = from[first + k] }
    for k in 0..64 { to[first + k] = row[k] }
  }
}
