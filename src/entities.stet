// Markdown's entities, such as `&copy;` and `&#169;`.
import ./overlaps { Span }

// The span has `&`, then 2 to 31 ASCII letters, digits or `#`, and then `;`.
pub spec fn is_entity(text: [u8], span: Span) -> Bool {
  (first, last) = (span.start + 1, span.end - 1)
  text.get(span.start) == '&'
    and text.get(last) == ';'
    and 2 <= last - first <= 31
    and every at in first..last {
      text.get(at) is some('a'..='z' | 'A'..='Z' | '0'..='9' | '#')
    }
}
