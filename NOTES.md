# Notes

## Open questions
SPEC.md is silent on these. Each says what the program does today.

- **Should a term match when it's wrapped over two lines?** It doesn't: a space in an old term
  matches one space. Otherwise a heading's last word could be joined to the line below it. A
  protected phrase does match across a line break, since that only leaves more text alone.
- **Should protected phrases ignore case?** They do, so protecting "Windows" protects "windows" too.
- **Is `_` part of a word?** It is, which keeps `widget_id` safe but misses Markdown's `_widget_`.
- **Is the capital in a pair such as `Widget` to `gadget` meant?** It's taken to be, so "Widget"
  becomes "gadget" even at the start of a sentence. With `widget` to `gadget`, it becomes "Gadget".

## Rules that must always hold
1. My protected phrases are never touched, even by a term that only overlaps one.
2. Replacement text is never replaced again, so two terms can swap.
3. Where terms overlap, the earliest wins, and then the longest.
4. No term is missed or found inside a word: the output is that of a plain search for every term.
5. Everything but the replaced terms comes through byte for byte.
6. Each pair's count is the number of times that it was replaced in the files that were written.
7. None of my files is ever overwritten, and no new file is left half written.

## Other rules
