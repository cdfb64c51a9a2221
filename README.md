# reterm

Replaces a whole glossary of terms across a manual in one pass, respecting word edges,
capitalization and protected phrases. It writes new files, and prints a count for each pair.

    stet build -o tmp/reterm

    cd tmp
    printf 'sign in\tlog on\nmaster\tmain\nleft\tright\nright\tleft\n' > terms.tsv
    printf 'Master Card\n' > keep.txt
    printf 'Sign In: master is LEFT, Master Card is right.\n' > intro.md
    ./reterm intro.md --glossary terms.tsv --protect keep.txt --out new

This prints the counts, and new/intro.md reads `Log On: main is RIGHT, Master Card is left.`

    1	sign in	log on
    1	master	main
    1	left	right
    1	right	left

Each line of the glossary has an old term, a tab and a new term, and perhaps a tab and `a` or `an`.
Each line of a `--protect` file has a phrase. Give one glossary, and as many input and `--protect`
files as you like. All are UTF-8.

A new file is no more open than its input, so a page with mode 0600 gets a new file with 0600. The
exception is an output folder's default ACL: a user whom that names may do what the new file's group
may, and so can read the new file of a page with 0640.

The exit code is 0 if all went well, and 1 if a file failed, in which case the others are still
written and counted. It's 2 if the run couldn't start, as with a bad glossary.

## What gets replaced
Terms match in any case, but never start or end inside a word, at the apostrophe of n't, as in
"can't", or at a dot between digits, as in "2.5". Other contractions and numbers can be split: `he`
matches in "he's", and `500` in "1,500". A match that overlaps a protected phrase is ignored. Of the
rest, the earliest wins, and then the longest. Replacement text is never searched, so two terms can
swap. With the pair `sign in` and `log on`:

| Found | Written |
|-|-|
| sign in | log on |
| Sign in | Log on |
| Sign In | Log On |
| SIGN IN | LOG ON |

A name such as "WiFi" or "API key" doesn't pass on its capital, and gets the new term as written. A
title with a small word passes on just its first capital: with `terms of use` and `terms of
service`, "Terms of Use" gives "Terms of service".

A protected phrase is found in any case, with `'` or `’`, inside `_…_`, and wrapped over lines, even
in a `>` quotation. An invisible character beside its words, such as the U+FE0F that an emoji picker
puts after ®, doesn't expose it. Plurals and forms with `&nbsp;` must still be listed: "Visa Master
Card" protects neither "Visa Master Cards" nor `Visa&nbsp;Master Card`.

## "A" or "an"
A third column says which article goes before the new term. Where that pair is replaced, an "a" or
"an" just before the term becomes that one. With `socket`, `endpoint` and `an`:

    A socket, a **socket**, a [socket](socket.md), A SOCKET.
    An endpoint, an **endpoint**, an [endpoint](socket.md), AN ENDPOINT.

That's with `--markdown`, and without it only the link's target would differ. Spaces, tabs and one
line break may stand between the article and the term, and then any `*`, `_` and `[`. Articles
aren't counted. These are the limits:
- "a new socket" is left to you: only an article just before the term changes.
- A variable named a is taken for an article, so "give a socket 5" becomes "give an endpoint 5". So
  is the letter in "Plan A socket", unless you protect "Plan A".
- An article stays if it's in a protected phrase or in markup. If it's part of an old term that's
  replaced, that pair's new term stands as it is.
- An article is missed just after `_` or `'`, as in `_a socket_`, or if a quotation's `>` comes
  between it and the term.

## Markdown
With `--markdown` (`-m`), every input is read as Markdown, and terms are only replaced and counted
in its prose. Fenced code blocks, inline code, comments, tags, link targets, link definitions and
`http://` or `https://` addresses stay as they are. With the pair `master` and `main`:

    Master: run `git push master`, see [master](master.md) and _master_.
    Main: run `git push master`, see [main](master.md) and _main_.

A term is also found inside `_…_` and `__…__`, though still not in `master_id`. It never begins or
ends inside an entity, so `copy` leaves `&copy;` alone. Link text and labels are prose, so
`[event loop][]` and its definition change together. These are the limits:
- Indented code, front matter and text between tags are prose, even in `<code>` or `<script>`.
- A link's `#anchor` doesn't follow a renamed heading.
- An unclosed code block or comment runs to the file's end, with no warning.
- A lone backtick pairs with the next one before an empty line, even in another list item, heading
  or table cell. The inline code that this one should have opened is then replaced as prose.

[NOTES.md](NOTES.md) has the finer rules, and the open questions.

## Speed
Vector lookups on a few of each position's first bytes, and then on its first word, leave a small
group of terms to compare (src/prefilter.stet, src/search.stet). The cores share the files in pieces
of about 256 KB (src/workers.stet). New files are written in a hidden folder, synced together, and
only then given their names (src/batch.stet).

Saving into folders that are already there takes about as long as into fresh ones, and no more file
descriptors. That's if they're alike (src/homes.stet). Each other disk, owner, group, mode or ACL
among them takes its own syncs, so 1,000 folders that all differ take some 3,000.

bench/make_load.py writes 2 GB of manuals in four languages, with 800 pairs and 100 protected
phrases. These times are for four cores of a Xeon, with the input cached. They include writing and
syncing the new files, so they vary with the disk.

| The manuals as | AVX-512 | AVX2 | Memory |
|-|-:|-:|-:|
| 5 files of 300 to 500 MB | 1.4 s | 1.6 s | 9 MB |
| 30,000 pages | 2.0 s | 2.1 s | 37 MB |

With a third column on every pair, those manuals take about a tenth longer.

A piece ends at white space that no phrase could span, with no invisible character beside it, and
with a third column, not after "a" or "an". A file that has none, a file that changes while it's
read, or a pipe is held in memory whole. That takes about twice its size, and some 20 bytes for each
possible match. A protected phrase that begins with `>` takes time by the square of the number of
empty quoted lines in a row.

Where many terms or protected phrases begin alike, a tree tells them apart (src/tree.stet). On
500,000 short lines with a term on each, they take at most about twice the time and the memory of
terms that differ in their first word. The tree doesn't look at white space, `>` or invisible
characters, so phrases that differ only in those are still compared one by one.

| Terms | Time | With the number in the first word |
|-|-:|-:|
| 20,000 like `https://docs.example.com/guide/page-123` | 0.29 s | 0.20 s |
| 100,000 like `PN-123456` | 0.6 s | 0.6 s |
| 1,000 like `config_option_123` | 0.04 s | 0.035 s |

With `--markdown`, 350 MB of those manuals in one file take 0.45 s and 13 MB, against 0.25 s
without. A piece then also has to end before an empty line, after one that doesn't end in white
space. So a stretch that has no such place, as in one huge table, is held in memory whole.

## What's proved and what's tested
The proofs are about the code that the command runs, vector search included. They hold for every
glossary and UTF-8 text, with `--markdown` and without, unless the run panics or never ends, which
only the tests rule out.

**Rewriting a text** (`Rewriter.rewrite_into`, and the plain version in src/reference.stet):
- Only old terms are replaced, and only with a word's edge at both ends, or with `--markdown` the
  underscores of emphasis. Neither end is beside the apostrophe of n't, or a dot between digits.
- A protected phrase comes through byte for byte, wherever each of its ends has a word's edge, or an
  underscore just outside it. That's with either apostrophe, and however the `>` marks between its
  lines are read. It's also so with any invisible characters beside the white space between its
  words, and where an end would have its edge if those outside it weren't there.
- With `--markdown`, the markup that NOTES.md lists comes through byte for byte. That isn't all that
  a renderer would take for markup. No match has only part of an entity.
- No term is missed that has such edges, outside Markdown's entities, and, case aside, the
  glossary's exact spelling. One that's wrapped over two lines doesn't have that spelling. A match
  is left only if it overlaps a protected phrase, markup, or an earlier or longer match that's
  replaced. Just one choice of places fits these rules.
- Each match gets its own pair's new term. If the pair has a third column, the article before the
  match becomes that one, unless it's protected, in markup, or in or before the previous match.
- All else is the original, so no replacement is replaced again, and the new text is UTF-8. The text
  between two matches can only gain or lose one n, after an a, and only by a third column.
- A third column never changes which terms are replaced.
- A pair's count is the number of its matches that were replaced.
- None of that depends on what a core rewrote before.

The proofs take a match, markup, an entity and an article to be what src/rules.stet,
src/markdown.stet, src/entities.stet and src/articles.stet define. That those say what NOTES.md does
is only tested, against a plain search that shares no code with the program. So are four things that
the proofs take from the code:
- Which characters are cases of one letter.
- Which are part of a word, accents, apostrophes, line breaks or invisible.
- How capitals are carried over, and that this changes nothing in a new term but its case.
- How a protected phrase is split into words, and trimmed of invisible characters.

**A file in pieces,** as long as the file doesn't change while it's read:
- The pieces hold each of its bytes once, and no term or protected phrase spans a cut.
- The pieces' rewrites, end to end, are a rewrite of the whole file by the rules above, and their
  counts add up to its counts (src/seams.stet).
- That holds with `--markdown` too, however many pieces a comment or a code block spans, if each
  piece begins with the markup that the one before it left open.
- A piece is refused as not UTF-8 just if it isn't, and a file is UTF-8 just if all its pieces are.
- Each piece's rewrite is passed on to be written once. A file's pieces are given their places end
  to end in order, and each one's counts are added to the file's once.

What joins these steps is only tested, with the cores in many orders: that every file and piece is
handed to a core, that the core gets the right file, place and open markup, that the bytes are
written there, and that a file fails if one of its pieces does.

**Your files** (the claims above `main`, and in src/stage.stet and src/privacy.stet). A stage is a
folder with the hidden name in NOTES.md.
- A file is only ever created, or opened for writing, inside a stage. So no other is written to.
- Only what's in a stage is moved, only after that stage has been synced, and never over a name
  that's taken. Once a stage's sync has failed, nothing more is moved from any that were open.
- A stage is created with mode 0700, and only a file in a stage has its permissions changed.
- The mode that's worked out for a new file gives its group and others nothing that the input's mode
  denies them, whichever groups they're in. If the two files have one group and the input has no
  ACL, nothing else is taken away.
- Only stages are removed. A folder of yours with exactly such a name would count as one.

These rely on the system. A disk that has neither hard links nor a rename that refuses a taken name
could lose a file that arrives just as its name is given. And a large run may not hear of a lost
write that was first reported to another program's sync.

**Checked as it runs,** with a panic if not: that an old term doesn't end in white space or begin
with a space or a line break, that a protected phrase has single spaces between its words, and that
no more pieces are finished than were placed.

**Only tested:**
- Reading the options and the glossary, naming the new files, and noticing that an input has
  changed.
- Adding up the files' counts, taking off those of a file that fails late, and printing them.
- Saving a file that's read whole, such as a pipe, and comparing a file whose name is taken.
- That a new file is whole or missing after a kill, a power loss, or a failed write or sync, early
  ones included.
- Reading an input's permissions and ACL, and giving its new file the mode that was worked out, even
  if the input changes mid-run.
- That a new file gets its own folder's group and default ACL, wherever its stage is, and that
  existing folders take no more syncs or locks than fresh ones.
- That a file that fails stays in its stage, even on a disk that ignores case.
- That two runs at once don't write over each other, or remove each other's stages.
- That the command's text and counts are the very same as the plain version's, and the built
  program's as those of a separate search on 100 MB.
- That `--markdown` takes seconds and little memory on 350 MB, and that a paragraph of openers that
  are never closed doesn't slow it down.
- That a third column takes seconds and little memory on 200 MB, and that a long gap or run of marks
  doesn't slow it down.
- That terms which begin alike take about the time and the memory of others.
