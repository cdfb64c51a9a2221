# reterm

When a product's vocabulary changes, reterm brings its manual up to date. You give it the pages, a
glossary of old and new terms, and any phrases that must stay as they are. It writes a new copy of
each page, and prints how often each term was replaced. It never overwrites a file.

**If your manual is in Markdown, pass `--markdown`.** Without it, terms are also replaced in code
and in the addresses of links.

## Running it
Run these commands in the project's top folder.

    stet build -o tmp/reterm
    cd tmp
    printf 'sign in\tlog on\nmaster\tmain\nsocket\tendpoint\tan\n' > terms.tsv
    printf 'Master Card\n' > keep.txt
    printf 'Sign In to a socket on MASTER, run `git push master`, pay by Master Card.\n' > intro.md
    ./reterm intro.md --markdown --glossary terms.tsv --protect keep.txt --out new
    cat new/intro.md

You'll see a count for each pair of terms, and then the new page.

    1	sign in	log on
    1	master	main
    1	socket	endpoint
    Log On to an endpoint on MAIN, run `git push master`, pay by Master Card.

Each line of the glossary has an old term, a tab and a new term. It may go on with another tab and
`a` or `an`, and then an article just before the term is changed to that one. Each line of a
`--protect` file has a phrase to leave alone. Give one glossary, and as many pages and `--protect`
files as you like. They all have to be UTF-8.

The exit code is 0 if all went well. It's 1 if a page failed, and then the others are still written
and counted. It's 2 if the run couldn't start, as with a mistake in the glossary. A page fails if a
different file already has its new name, so use a fresh folder after you change the glossary.

## What gets replaced
A term matches in any case, but never inside a word or a protected phrase. Where two terms overlap,
the earlier one wins, and then the longer. New text is never replaced again, so two terms can swap.
Capitals are carried over like this:

| Found | Written |
|-|-|
| sign in | log on |
| Sign in | Log on |
| Sign In | Log On |
| SIGN IN | LOG ON |

With `--markdown`, only prose changes, and that includes the text and labels of links. Fenced code
blocks, inline code, comments, tags, link targets and web addresses stay as they are.

## What could surprise you
None of these gives a warning. [NOTES.md](NOTES.md) has the finer rules.

**Terms and capitals**
- A term is missed where it's wrapped over two lines, since a space in it matches just one space.
- "can't" and "2.5" are never split, but `he` matches in "he's", and `500` matches in "1,500".
- A name such as "WiFi" or "API key" doesn't pass on its capital. A title with a small word passes
  on only its first, so "Terms of Use" can become "Terms of service".

**Protected phrases**
- A phrase is protected in any case and across line breaks, so "Windows" also protects "windows".
- You have to list its other forms. "Master Card" protects neither "Master Cards" nor
  `Master&nbsp;Card`.

**"A" and "an"**
- Only an article just before the term changes, so "a new socket" is left for you to check. It's
  also missed in `_a socket_`, after `'`, and where a quotation's `>` comes before the term.
- A letter that's a name is taken for an article too. "Plan A socket" becomes "Plan An endpoint",
  unless you protect "Plan A".

**Markdown**
- Indented code, front matter and the text between tags count as prose, even in `<code>`.
- A link's `#anchor` doesn't follow a heading that's renamed.
- A code block or comment that's never closed runs to the end of the page.
- A lone backtick pairs with the next one before an empty line, even in another list item, heading
  or table cell. The inline code that the second one should have opened is then treated as prose.

**Permissions**
- A new file is no more open than its page, with one exception. A user whom the output folder's
  default ACL names may do what the file's group may, and so can read the copy of a 0640 page.

## Speed and memory
On four cores, 2 GB of manuals with 800 pairs take about 1.5 seconds and 9 MB as five files, or 2
seconds and 37 MB as 30,000 pages. bench/make_load.py writes those manuals. `--markdown` takes
nearly twice as long.

Large files are read in pieces. A pipe, a file that changes while it's read, and a long stretch with
no white space are held in memory whole, which takes at least twice their size. With `--markdown`,
so is a stretch with no empty line, such as one huge table.

Two kinds of protected phrase can be slow: many that differ only in white space, `>` or invisible
characters, and one that begins with `>`, in a page with thousands of empty quoted lines in a row.

## What is proved
Stet's prover checks these statements against the code that the command runs, for every glossary
and every UTF-8 text.

- Only the glossary's terms are replaced, and only where each end is at the edge of a word or, with
  `--markdown`, at the underscores of emphasis. Neither end splits "n't" or a number such as "2.5".
  With `--markdown`, neither is inside an entity such as `&copy;`.
- No term is missed that has such ends and, case aside, the glossary's exact spelling. It's left
  only if it overlaps a protected phrase, markup, or an earlier or longer term that's replaced.
- A protected phrase comes through byte for byte, wherever each of its ends is at the edge of a word
  or beside an underscore. Line breaks, either apostrophe and invisible characters beside its words
  don't expose it.
- With `--markdown`, the markup that NOTES.md lists comes through byte for byte. That isn't all that
  a Markdown renderer would take for markup.
- Each term gets its own pair's new term. The article just before it becomes the pair's, if it has
  one, unless that article is protected, in markup, or in or before the previous replaced term.
- An article only gains or loses an n, and never affects which terms are replaced. The rest of the
  text stays as it was, and the result is UTF-8.
- A text's count for a pair is the number of times that the pair was replaced in it.
- The pieces of a large file, put end to end, follow these same rules, and their counts add up to
  the file's.
- Files are only written in a private hidden folder. They leave it only after it's been synced to
  the disk, and never for a name that's taken. Nothing but such folders is ever removed.
- The mode that's worked out for a new file gives its group and others nothing that the page's mode
  denies them.

The proofs assume the following.

- The run ends, and doesn't crash. Only tests check that. The program also checks a few things as it
  runs, such as that no term ends in white space, and stops if one is false.
- The proofs' own definitions of a match, markup, an entity and an article say what this page and
  NOTES.md do. That's tested against a plain search that shares no logic with the program.
- The program is right about which characters are cases of one letter, and which are parts of words,
  accents, apostrophes, line breaks or invisible. It's also right about how capitals are carried
  over, and how a protected phrase is trimmed and split into words. These are only tested too.
- A file that's read in pieces doesn't change meanwhile, and each piece begins with the markup that
  the one before it left open.
- No folder of yours is named exactly like the hidden ones, `.reterm-unfinished-` and 16 hex digits.
  It would be removed with all that's in it.
- The system does its part. A disk with neither hard links nor a rename that refuses a taken name
  could lose a file that arrives just as that name is given. A large run may not hear of a lost
  write that was first reported to another program.

## What is only tested
- The options and the glossary are read correctly, and each new file gets the right name.
- Every piece of every page is handed out, begins with the right markup open, and is written in the
  right place, in whatever order the cores work. A page that's read whole, such as a pipe, is saved.
- The printed counts add up just the pages that were saved, and a page that fails gets no new file.
- A new file is whole or missing after a kill, a power loss or a failing disk.
- A page that changes mid-run is noticed, and two runs at once don't harm each other's files.
- A new file really gets the mode that was worked out, and its own folder's group and default ACL.
- Large and awkward inputs take seconds and little memory, and so do terms that begin alike.

To check all of this, run `stet prove --thorough` and then `stet test --thorough --scripts`.
[AGENTS.md](AGENTS.md) is a map of the code.
