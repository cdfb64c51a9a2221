# Notes

## Rules that must always hold
1. My protected phrases are never touched, even by a term that only overlaps one. No invisible
   character beside a phrase's words exposes it.
2. Replacement text is never replaced again, so two terms can swap.
3. Where terms overlap, the earliest wins, and then the longest.
4. No term is missed or found inside a word: the output and counts are those of a plain search of
   the whole file for every term. With `--markdown` that's every term in prose, and the underscores
   of emphasis aren't part of a word.
5. Everything but the replaced terms comes through byte for byte, except that a pair's third column
   may add or drop the n of an article just before its term. That column never changes which terms
   are replaced, or their counts, and a glossary without one pays nothing in speed for articles.
6. Each pair's count is the number of times that it was replaced in the files that were written.
7. None of my files is ever overwritten, and no new file is left half written.
8. A new file gives its group and others no permission that its input denies them, and they can't
   read it while it's being written. The exception is a disk that can't change permissions, where
   they may be able to write or run it, but still not to read it. Users and groups that an output
   folder's default ACL names count as the file's group.
9. With `--markdown`, all markup comes through byte for byte, wherever it falls and however long it
   is, in a file of any size.

The rest of this page has the rules that neither SPEC.md nor README.md gives.

## Terms
- Word characters are letters, digits, accents, `_`, soft hyphens and the joiners U+200C and U+200D.
  A hyphen, a dot or an apostrophe ends a word, so "widget's" and "widget-based" match `widget`.
  But `widget_id` doesn't, and without `--markdown` nor does `_widget_`.
- A term never begins or ends beside a `'` or `’` between n and t, in any case, or beside a dot
  between two of the digits 0 to 9. So `version 2` misses "version 2.5". A term may contain either,
  as `won't` does, and neither limits a protected phrase.
- Only the text on both sides makes an edge, so `.NET` matches in "ASP.NET".
- In Chinese, Japanese, Thai, Lao, Khmer and Burmese, which have no spaces, a term may start or end
  at any character, but doesn't part one from its marks.
- Case is compared a letter at a time, so "ß" matches "ẞ" but not "SS". Turkish "İ" and "ı" match
  only themselves, and so do the Kelvin sign and the long s. Text isn't normalized: "é" doesn't match
  "e" followed by an accent.
- No language's own rules are known. Turkish "iptal" is capitalized as "IPTAL", Greek "οδός" misses
  "ΟΔΟΣ", and Korean "위젯" misses "위젯을", whose particle is part of the word.
- If the longest term at a place is ruled out, by its end, a protected phrase or markup, a shorter
  one there still applies.

## Protected phrases
- A protected phrase begins at a word's edge or just after an underscore, and ends at a word's edge
  or just before one. A space in it matches any run of white space, and `'` and `’` match each
  other. In a term they don't.
- Once the white space between two of a protected phrase's words has had a line break (LF or CR),
  `>` marks may count as more of it. They may also be the phrase's own, as in "File > Save", and
  every reading is protected.
- The invisible characters are U+00AD, U+200B to U+200D, U+FE00 to U+FE0F, and U+E0100 to U+E01EF.
  They're trimmed from both ends of each word of a listed phrase, and a line that's then blank is
  skipped. A line that begins or ends with some is protected with those too. Terms keep theirs.
- In the text, any invisible characters beside a gap's white space or `>` marks are part of the gap.
  Each end of a protected phrase needs its edge either as the text stands, or with all the invisible
  characters there left out. Inside a word they count, so "Widget Pro" isn't found in "Widget
  Process" with a soft hyphen after "Pro".
- A protected phrase is only found across a line break where it has a space, so a Japanese one
  isn't. No warning says that a phrase was never found.

## Capitals
- Text that's spelled just as the glossary's old term gets the new term just as written.
- So does a name, even at a sentence's start. That's text with a capital directly after a letter,
  before its first space. All capitals are still carried over, and so is a title with more
  capitalized later words than the glossary's old term has, as in "API Key" for `api key`.
- In any other mix of cases that fits no row of README.md's table, only the words' first letters
  count. If those fit no row either, just the first word's capital is carried over. If it has none,
  as in "sign In", the new term is as written.
- The glossary's own capitals are meant. With `Widget` to `gadget`, "Widget" becomes "gadget" even
  at a sentence's start. Its later capitals stay unless the text has none at all, so with `Sign In`
  to `Log On`, "Sign in" becomes "Log On".
- Only a space begins a word for capitals, so with `sign-up` to `opt-in`, "Sign-Up" gives "Opt-in".
- A new word with capitals of its own, such as iPhone or API, keeps them, unless the text found is
  all capitals. One capital letter alone counts as capitalized, and not as all capitals.

## The glossary and the lists of phrases
- Terms and phrases are trimmed of white space and byte-order marks, blank lines are skipped, and
  there are no comments. A phrase's line may end in a CR alone, but a glossary like that is refused.
- A glossary with a blank term, or the same old term twice in any case, is refused.
- A glossary's third column is `a` or `an`, in any case, trimmed like a term. An empty one is the
  same as none. Anything else there is refused, and so is a fourth column, even an empty one.

## Files
- A new file has its input's path inside the output folder, less a leading `/` and anything up to
  the last `..`. If two inputs would get one path, the run is refused.
- A new file has the usual permissions, less any that its input denies the group or others. With
  umask 022, 0600 and 0640 stay, and 0444 and 0755 give 0644. A file that's already there keeps its
  own. Only the input's own permissions count, and not its folders'. A shell's pipe usually has
  0600. New folders have the usual permissions.
- A new file gets the usual group, and not its input's. If those differ, or the input has an ACL,
  the new file's group and others get only what the input denies nobody. So 0644 stays 0644, but
  0640 gives 0600.
- On a disk that can't change permissions, such as exFAT, a file fails if anyone could read it whom
  its input doesn't allow. Any other is saved.
- If a file already has a new file's name and exactly its bytes, that input counts as written. So a
  run can be repeated.
- An input that isn't UTF-8 fails, but the run goes on.
- Its size and time tell whether an input has changed mid-run, and then it's read again. So one
  that's overwritten by a tool that keeps both may come out as a mix of two versions.
- New files get their names together, near the end of a run. Until then they're in a hidden folder
  inside the output folder, named as README.md says, in small letters. A killed run leaves it
  behind, and that user's next run that saves a file beside it removes it, unless the disk has no
  locks.
- Folders that are already there share one hidden folder, in the first of them that will take it, if
  they have the same disk, owner, group, mode and ACLs. So a new file gets the group and the ACL
  that it would get if it were made in place. If the disk won't move a file from there to its own
  folder, as between two quotas, it's written again in that folder. A pipe can't be, and fails.
- Saving into folders that share a hidden folder takes no more syncs or file descriptors than saving
  into fresh ones. Folders that differ may each take their own syncs, about three.
- A large run syncs the output's whole disk, so it may wait for other programs' writes too. If a
  sync fails, so do all the files that may have shared it, even in other folders. If it's the last
  one, they have their names by then, and are whole. The same command, run again, counts them.
- If a file can't be given its name, and its input has changed or gone by then, no counts are
  printed, since they'd be wrong. The run says so, and exits with 1.

## Articles
- An article is "a" or "an", in any case, in the original text. It follows the file's start, a
  byte-order mark (anywhere in the file), any of Unicode's white space, or one of `(`, `[`, `"`,
  `“`, `*` and `>`.
- Between it and the term is a run of spaces, tabs and at most one line break (LF or CRLF), then any
  number of `*`, `_` and `[`. That gap stays as it is. The run can't be empty, so `a[socket]` and
  `a*socket` keep their "a".
- Articles aren't counted. A term whose article has to stay is still replaced and counted.
- An added n is a capital only after "A", and only if all capitals were carried over to the term. So
  with `CPU` to `engine`, "A CPU" gives "An engine". An n that's already there keeps its case.
- An article belongs to the first term that's replaced after it. So if `*` is an old term too, the
  "a" of `a *socket` goes by that pair.

## With `--markdown`
- A protected phrase is found even across markup.
- An entity is `&`, then 2 to 31 ASCII letters, digits or `#`, then `;`, even after a backslash. A
  term may contain a whole one, and a protected phrase may begin or end inside one.
- Markup is found in the original text, from its start, after any byte-order mark there. What opens
  first wins, and nothing opens inside it. Lines end in LF or CRLF, so a CR alone ends none.
- A line's margin is its leading spaces, tabs and `>` marks. A paragraph ends before a line that's
  only margin, or that could open a code block.
- A line opens a **code block** if its margin is followed by three or more tildes, or three or more
  backticks with no later backtick on the line. That margin may also hold list marks: `-`, `*`, `+`,
  or digits with `.` or `)`, each followed by a space or a tab. The block runs from that line's
  start through the next line that has just a margin with equally many `>`, at least as many of the
  same fence character, and perhaps spaces or tabs. That margin can't hold list marks, so a line
  such as `- ~~~` inside a block is more code.
- So is a fence that starts four or more columns further in than the one that opened its block.
  Columns count from the line's start, with a tab stop at every fourth.
- **Inline code** is a run of backticks, through the next run of exactly that length in its
  paragraph.
- A **comment** is `<!--` through the next `-->` after it. So `<!-->` isn't a whole one, and runs
  on to the next `-->`, or the file's end.
- A **tag** is `<` and an ASCII letter or `/`, through the next `>` in its paragraph, even if that's
  a quotation's mark.
- A **link target** is `](` through its matching `)` on that line, counting nested parentheses.
- A **link definition** is `]:`, any spaces or tabs, and what follows up to white space. That's any
  `]:` in prose, on a line that begins, after its margin, with `[` but not `[^`.
- An **address** is `http://` or `https://`, in small letters, up to white space, `<` or a backtick.
- The white space that ends a definition or an address is any of Unicode's, such as a no-break or an
  ideographic space.
- An unclosed opener is prose, unless it opens a block or a comment. For inline code that's the
  whole run of backticks.
- In prose only, a backslash makes a following backslash, backtick, `<` or `]` an ordinary
  character. A run of backticks may begin right after one that's been made ordinary.
- A term may also begin just after a run of underscores that has no word character before it, and
  end just before one that has none after it. That's the whole run, so `_id` misses `__id`. The
  scripts that have no spaces don't count as word characters here.
