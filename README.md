# reterm

Replaces a whole glossary of terms across a manual in one pass, respecting word edges,
capitalization and protected phrases. It writes new files, and prints a count for each pair.

    stet build -o tmp/reterm

    cd tmp
    printf 'sign in\tlog on\nmaster\tmain\nleft\tright\nright\tleft\n' > terms.tsv
    printf 'Master Card\n' > keep.txt
    printf 'Sign In: master is LEFT, Master Card is right.\n' > intro.md
    ./reterm intro.md --glossary terms.tsv --protect keep.txt --out new

This prints the counts, and new/intro.md reads `Log On: main is RIGHT, Master Card is left.`

    1	sign in	log on
    1	master	main
    1	left	right
    1	right	left

Each line of the glossary has an old term, a tab and a new term. Each line of a `--protect` file has
a phrase. Give as many input files as you like. All files are UTF-8.

The exit code is 0 if all went well, and 1 if a file failed, in which case the others are still
written and counted. It's 2 if the run couldn't start, as with a bad glossary.

## What gets replaced
Terms match in any case, but never start or end inside a word. A match that overlaps a protected
phrase is ignored. Of the rest, the earliest wins, and then the longest. Replacement text is never
searched, so two terms can swap. With the pair `sign in` and `log on`:

| Found | Written |
|-|-|
| sign in | log on |
| Sign in | Log on |
| Sign In | Log On |
| SIGN IN | LOG ON |

[NOTES.md](NOTES.md) has the finer rules, and the open questions.

## Speed
Vector lookups on a few of each position's first bytes, and then on its first word, leave a small
group of terms to compare (src/prefilter.stet, src/search.stet). The cores share the files in pieces
of about 256 KB (src/workers.stet). New files are written in a hidden folder, synced together, and
only then given their names (src/batch.stet).

bench/make_load.py writes 2 GB of manuals in four languages, with 800 pairs and 100 protected
phrases. These times are for four cores of a Xeon, with the input cached. They include writing and
syncing the new files, so they vary with the disk.

| The manuals as | AVX-512 | AVX2 | Memory |
|-|-:|-:|-:|
| 5 files of 300 to 500 MB | 1.4 s | 1.6 s | 9 MB |
| 30,000 pages | 2.0 s | 2.1 s | 37 MB |

A piece ends at white space that no phrase could span. A file that has none, or a pipe, is held in
memory whole. That takes about twice its size, and some 20 bytes for each possible match.

## What's proved and what's tested
**The code that the command rewrites text with is only tested.** The proofs are about a plain
version, src/reference.stet, which the command doesn't run. For that version, unless it panics:
- Of the matches that were found, the ones replaced don't overlap each other, or a protected phrase
  that was found. One is left out only for such a phrase, or for an earlier or longer match that's
  replaced.
- The new text is the original, byte for byte, with a replacement in place of each of those matches
  and nothing else changed. So no replacement is replaced again.
- A pair's count is the number of that pair's matches that were replaced.

The compiler checks that the program has no call that moves a file over another, and that just one
function removes files and one opens an existing file to write it. That those two stay inside the
program's hidden folders is checked on every call.

Only tested:
- That the command's text and counts equal the plain version's, on generated glossaries and texts,
  whole and in pieces.
- Finding the terms and protected phrases, with their word edges and case. The whole output is
  compared with a separate plain search on generated glossaries, and on 100 MB through the built
  program.
- Each replacement's wording and capitalization, checking UTF-8, reading the glossary, and adding up
  the files' counts.
- That a new file is whole or missing after a kill, a power loss or a failing disk, and that two runs
  at once don't write over each other.
