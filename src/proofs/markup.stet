part of markup

spec fn Step.equals(self, stretch: Stretch) -> Bool {
  @end == stretch.end and @is_markup == stretch.is_markup and @open == stretch.open
}

// Nothing opens, closes or is escaped here.
spec fn is_quiet(text: [u8], open: Open, at: Int) -> Bool {
  markdown.stretch_from(text, open, at)
    == Stretch { end: at + 1, is_markup: open is not :nothing, open }
}

// The step is one stretch, or else a run of quiet bytes.
spec fn Step.follows(self, text: [u8], open: Open, at: Int) -> Bool {
  at < @end <= text.size
    and (@equals(markdown.stretch_from(text, open, at))
      or (@is_markup == (open is not :nothing)
        and @open == open
        and every i in at..@end { is_quiet(text, open, i) }))
}

// A stretch begins at `at`, with this open.
spec fn is_read_to(text: [u8], first: Open, at: Int, open: Open) -> Bool {
  last = markdown.stretch_over(text, first, at - 1)
  at >= markdown.text_start(text) and last.end == at and last.open == open
}

spec fn has_byte(spans: [Span], at: Int) -> Bool {
  any span in spans { span.start <= at < span.end }
}

// The spans have the earlier ones' bytes, and the markup before `end`.
spec fn are_found(spans: [Span], earlier: [Span], text: [u8], first: Open, end: Int) -> Bool {
  every at: Size {
    has_byte(spans, at)
      == (has_byte(earlier, at) or (at < end and markdown.is_markup(text, first, at)))
  }
}

proof fn byte_is_read(text: [u8], first: Open, at: Int, open: Open, step: Step, i: Int) {
  require is_read_to(text, first, at, open), step.follows(text, open, at), at <= i < step.end

  spec stretch = markdown.stretch_over(text, first, i)
  claim stretch.is_markup == step.is_markup and stretch.open == step.open
  claim stretch.end
    == if step.equals(markdown.stretch_from(text, open, at)) { step.end } else { i + 1 }

  decreases i - at

  if i > at { byte_is_read(text, first, at, open, step, i - 1) }
}

proof fn step_is_read(text: [u8], first: Open, at: Int, open: Open, step: Step) {
  require is_read_to(text, first, at, open), step.follows(text, open, at)
  claim is_read_to(text, first, step.end, step.open)
  claim every i in at..step.end { markdown.is_markup(text, first, i) == step.is_markup } by {
    byte_is_read(text, first, at, open, step, i)
  }

  byte_is_read(text, first, at, open, step, step.end - 1)
}

proof fn all_is_found(spans: [Span], earlier: [Span], text: [u8], first: Open, span: Span) {
  require are_found(spans, earlier, text, first, text.size)
  claim overlaps.touches(span, spans)
    == (overlaps.touches(span, earlier) or markdown.has_markup(text, first, span))
}
