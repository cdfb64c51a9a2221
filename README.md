# reterm

Replaces a whole glossary of terms across a manual in one pass, respecting word edges,
capitalization and protected phrases. It writes new files, and prints a count for each pair.

    stet build -o tmp/reterm

    cd tmp
    printf 'sign in\tlog on\nmaster\tmain\nleft\tright\nright\tleft\n' > terms.tsv
    printf 'Master Card\n' > keep.txt
    printf 'Sign In: master is LEFT, Master Card is right.\n' > intro.md
    ./reterm intro.md --glossary terms.tsv --protect keep.txt --out new

This prints the counts, and new/intro.md reads `Log On: main is RIGHT, Master Card is left.`

    1	sign in	log on
    1	master	main
    1	left	right
    1	right	left

Each line of the glossary has an old term, a tab and a new term. Each line of a `--protect` file has
a phrase. Give as many input files as you like. All files are UTF-8.

The exit code is 0 if all went well, and 1 if a file failed, in which case the others are still
written and counted. It's 2 if the run couldn't start, as with a bad glossary.

## What gets replaced
Terms match in any case, but never start or end inside a word. A match that overlaps a protected
phrase is ignored. Of the rest, the earliest wins, and then the longest. Replacement text is never
searched, so two terms can swap. With the pair `sign in` and `log on`:

| Found | Written |
|-|-|
| sign in | log on |
| Sign in | Log on |
| Sign In | Log On |
| SIGN IN | LOG ON |

[NOTES.md](NOTES.md) has the finer rules, and the open questions.

## Speed
Vector lookups on the first four bytes of each position say which of 32 groups of terms could start
there, and the position's first word picks the few to compare (src/prefilter.stet, src/search.stet).
Files are spread over the cores. These times are for one 100 MB file on a Xeon with AVX-512, and
include reading, writing and syncing it.

| Text | Terms | Time |
|-|-:|-:|
| English | 20 | 0.2 s |
| English | 500 | 0.3 s, or 0.4 s with AVX2 |
| English | 5,000 | 0.7 s |
| Cyrillic | 500 | 0.7 s |
| Mixed scripts, where most terms begin with one of 60 common words (test/large.py) | 500 | 2 s |

A file is held in memory while it's rewritten. That takes about twice its size, and up to 100 bytes
for each match.

## What's proved and what's tested
Proved, for runs that don't panic:
- Of the matches that were found, the ones replaced don't overlap each other, or a protected phrase
  that was found. One is left out only for such a phrase, or for an earlier or longer match that's
  replaced.
- A file's new text is the original, byte for byte, with a replacement in place of each of those
  matches and nothing else changed. So no replacement is replaced again.
- A file's count for a pair is the number of that pair's matches that were replaced.

The compiler checks that the program writes only by making folders and by the library's call that
saves a file under an unused name. That the matches reach the overlap rule in order is checked on
every call.

Only tested:
- Finding the terms and protected phrases, with their word edges and case. The whole output is
  compared with a plain search on generated glossaries, and on 100 MB through the built program.
- Each replacement's wording and capitalization, reading the glossary, and adding up the files' counts.
- That a new file is whole or missing after a kill, a power loss or a failing disk, and that two runs
  at once don't write over each other.
