// Finds the markup in a Markdown text, in one pass.
part proofs/markup

import ./closers { Closers }
import ./lines { Line }
import ./markdown { Open, Stretch }
import ./overlaps { Span }

// In the middle of a line, only these bytes can open or close anything.
const prose_stops = ascii_set("\\`<]h")
const comment_stops = ascii_set("-")

// The bytes up to `end` are all markup or all prose, and `open` is what's open after them.
data Step { end: Size, is_markup: Bool, open: Open }

// Adds the text's markup to the spans, which end up in order of their starts, and returns what's
// left open. `first` is what's open where the text begins.
pub fn find(text: [u8], first: Open, edit spans: List<Span>) -> Open {
  claim result == markdown.left_open(text, first) and overlaps.are_in_order(spans)
  claim every span: Span {
    overlaps.touches(span, spans)
      == (overlaps.touches(span, old spans) or markdown.has_markup(text, first, span))
  }

  var at = lines.text_start(text), open = first, line = Line.at(text, at)
  var ahead = Closers(text)
  while at < text.size {
    invariant at <= text.size and ahead.text == text and line.is_at(text, min(at, line.feed))

    // The text has been read as the definitions read it, and the spans have its markup so far.
    invariant is_read_to(text, first, at, open) and are_found(spans, old spans, text, first, at)

    if at > line.feed { line = Line.at(text, at) }
    step = step_from(text, line, open, at, edit ahead) else pass_over(text, line, open, at)
    proof step_is_read(text, first, at, open, step)
    if step.is_markup { spans.push(Span { start: at, end: step.end }) }
    (at, open) = (step.end, step.open)
  }

  prove every span: Span {
    overlaps.touches(span, spans)
      == (overlaps.touches(span, old spans) or markdown.has_markup(text, first, span))
  } by {
    all_is_found(spans, old spans, text, first, span)
  }

  spans.sort_by_int(span => span.start)
  open
}

// Returns none unless something opens, closes or is escaped at `at`.
fn step_from(text: [u8], line: Line, open: Open, at: Size, edit ahead: Closers) -> Step? {
  proved require at < text.size and line.is_at(text, at) and ahead.text == text
  claim ahead.text == text
  claim if result is some(step) { step.follows(text, open, at) } else { is_quiet(text, open, at) }

  match open {
    :block(fence) => if at == line.start and lines.closes(line.of(text), fence) {
      return markup_to(line.end)
    }
    :comment => if text[at..].starts_with("-->") { return markup_to(at + 3) }
    :nothing => {
      if at == line.start and lines.fence_of(line.of(text)) is some(fence) {
        return Step { end: line.end, is_markup: true, open: :block(fence) }
      }

      if text[at..].starts_with("<!--") {
        return Step { end: at + 4, is_markup: true, open: :comment }
      }

      return inline_step(text, line, at, edit ahead)
    }
  }

  none
}

fn inline_step(text: [u8], line: Line, at: Size, edit ahead: Closers) -> Step? {
  proved require at < text.size and line.is_at(text, at) and ahead.text == text
  claim ahead.text == text
  claim if markdown.inline_end(text, at) is some(end) {
    result is some(step) and step.is_markup and step.end == end
  } else {
    (result?.end else at + 1) == markdown.prose_end(text, at) and result?.is_markup != true
  }

  claim if result is some(step) { at < step.end <= text.size and step.open is :nothing }

  match text[at..] {
    ['\\', '\\' | '`' | '<' | ']', ..] => prose_to(at + 2)
    ['`', ..] => {
      from = lines.run_end(text, at, '`')
      end = ahead.code_end(from, from - at) else return prose_to(from)
      markup_to(end)
    }
    ['<', 'a'..='z' | 'A'..='Z' | '/', ..] => markup_to(try ahead.tag_end(at))
    [']', '(', ..] => markup_to(try ahead.target_end(at + 1))
    [']', ':', ..] if line.may_define =>
      markup_to(closers.word_end(text, text.skip(at + 2, lines.space_or_tab), ""))
    ['h', 't', 't', 'p', ':', '/', '/', ..] | ['h', 't', 't', 'p', 's', ':', '/', '/', ..] =>
      markup_to(closers.word_end(text, at, "<`"))
    else => none
  }
}

fn prose_to(end: Size) -> Step { Step { end, is_markup: false, open: :nothing } }
fn markup_to(end: Size) -> Step { Step { end, is_markup: true, open: :nothing } }

// Passes the byte at `at`, and as much more of its line as can't open or close anything.
fn pass_over(text: [u8], line: Line, open: Open, at: Size) -> Step {
  proved require markdown.text_start(text) <= at < text.size and line.is_at(text, at)
  proved require is_quiet(text, open, at)
  claim result.follows(text, open, at)

  rest = text[at + 1..min(line.feed + 1, text.size)]
  stop = match open {
    :nothing => rest.find_in(prose_stops)
    :comment => rest.find_in(comment_stops)
    :block(_) => none
  }

  Step { end: at + 1 + (stop else rest.size), is_markup: open is not :nothing, open }
}
