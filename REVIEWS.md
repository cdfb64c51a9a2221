# Reviews
Both reviews' bugs have been fixed, and so have the fences, the entities, the invisible characters
and the terms that begin alike. The owner has settled their other questions as the program was.

## 2027-01-07, at 175e399
One bug was found, and it's a narrow one.

### Bug: a protected phrase is changed if an invisible variation selector follows it
An emoji picker writes ® and ™ with U+FE0F after them, as "®️" and "™️".

    printf 'Acme Widget\302\256\357\270\217 and Acme Widget\302\256\n' > a.md
    printf 'widget\tgadget\n' > terms.tsv
    printf 'Acme Widget\302\256\n' > keep.txt
    reterm a.md -g terms.tsv -p keep.txt -o new

- **Right:** new/a.md is the same as a.md, and the count is 0. SPEC.md and rule 1 of NOTES.md say
  that a protected phrase is never touched. "Acme Widget®" is there twice, byte for byte, and no
  word goes on after the ®. Neither README.md nor NOTES.md warned of this, and the writer can't see
  the difference between the two.
- **Seen:** `Acme Gadget®️ and Acme Widget®`, a count of 1, exit 0 and no warning.
- It's the same with ™, with U+FE0E, and with `--markdown`. It's also the same after a kanji: with
  `マスター` to `メイン`, and "マスター辻" protected, the text "マスター辻" + U+E0100 becomes "メイン辻" + U+E0100.

### What was tried, and held
- A separate model of the rules in NOTES.md, against the built program: 2,000 drawn glossaries on
  50,000 small texts, and 40 on texts of several pieces. They mixed scripts, cases, protected
  phrases, articles and markup. All the files and counts agreed, over 2.4 million replacements. That
  model, like the code, had no edge before a mark, so it didn't show the bug.
- Some 140,000 of Unicode's characters, each in an old term, a new term and a protected phrase. None
  gave a panic or a wrong count.
- Time: 24 texts that repeat an opener, a mark or an article thousands to millions of times each
  took under a second, with `--markdown` and without. Nearly 300,000 pairs on 75 MB took 2 s. A
  4.5 GB file came out right.
- Files: links, pipes and folders in the way, odd names, the same input twice, an input inside the
  output folder, and the counts piped back in as a glossary. Also 9,000 files with 128 descriptors,
  a limit on file size, a kill and a second run, and three runs at once.
- An input that's cut short, added to, replaced, removed or written to without a pause, mid-run. It
  gave one whole version, or failed with a message.
- Not tried: other users' access, ACLs, a real power loss, and a processor without AVX-512.

### For the owner to decide
Each of these was seen, and follows the rules as they're written. Each gives exit 0 and no warning.
The pairs are `master` to `main`, and `socket` to `endpoint` with `an`, unless others are given.

**Should `--markdown` know more of Markdown?** These change code or break a link:
- Markdown shown inside Markdown. An indented fence inside a block closes that block, though a
  renderer takes it for more code. So `git push master` after that fence becomes `git push main`,
  and prose after the block can be missed.
- A lone backtick in one list item pairs with the first backtick of the next item, whose code is
  then replaced.
- Entities are prose: with `copy` to `duplicate`, `&copy;` becomes `&duplicate;`. So are
  `[!WARNING]`, `{{ site.master }}`, `master@example.com`, `www.example.com/master` and `ftp://`.
- The file's name changes in `[y]: <my master.md>`, in `- [z]: master.md`, in a definition whose
  address is on the next line, and in `<a title="a>b" href="master.md">`.
- If `[master]:` and `[main]:` are both defined, they become one label with two addresses.
- As README.md says, indented code, front matter and `<code>` are replaced, and `#master` doesn't
  follow its heading.

These leave prose as it was: all that follows an unclosed `<!--`, even in indented code, or a block
that only its quotation's end closes. So does the rest of a Japanese line after an address.

**Should a protected phrase be found more loosely, or a warning say that one was never found?**
- With "Master Card" protected, "Master" still changes in "Master Cards", `Master **Card**`,
  `Master&nbsp;Card`, `Master<br>Card`, and where "Card" has a soft hyphen.
- So it does in "Master Café" with a separate accent, in a Japanese phrase that's wrapped, and in a
  Korean one with a particle.
- A list of ASCII phrases that's saved as UTF-16 with no byte-order mark is accepted, and protects
  nothing.

**Should a letter that's a name be taken for an article?** Beside README.md's cases, "a 13 A socket"
gives "a 13 An endpoint". The heading "## Appendix A" becomes "## Appendix An" if the very next line
begins with "Socket". The other way round, the article stays in `a "socket"`, `|a socket|`,
`—a socket`, `_a socket_` and `a <b>socket</b>`.

**Should more names keep their capital to themselves?** "WiFi" does, but with small letters in the
glossary, "the Wi-Fi network" gives "the Wireless network", and "my S3 bucket" gives "my Object
store". And with `Widget` to `gadget`, a sentence loses its first capital.

**Should a term match across a line break?** `sign in` misses it there, and with two spaces or a
no-break space. A manual that's wrapped by hand will keep some old terms.

**Should a glossary from a spreadsheet lose its quotes?** A field that's saved as `"12"" pipe"` is
written just so, and `"master, slave"` is looked for with its quotes.

**Are these risks to files acceptable?**
- A page with mode 0644 in a folder with 0700 gets a new file that all can read, in a 0755 folder.
- An input inside a folder that's named exactly like a stage is deleted. This one exits with 1.
- An input that's overwritten mid-run, with its size and time kept, came out as a mix of both.

The two slow cases in README.md are as it says. A protected phrase that begins with `>` took 21 s on
32,000 empty quoted lines, and 1,000 terms that begin `config_option_` took 2.3 s on 10 MB.

## 2027-01-07, a second look, at 0a2f4c0
This looked where the review above didn't. It found one slow case, and no lost data, wrong count or
panic. The bug above is still there.

### Bug: minutes on a disk with slow syncs, if the output's folders are already there
Take a manual with a folder for each page, whose pictures were copied to the output first. Here
strace adds 10 ms to each sync, to stand in for a hard disk. No real one was tried.

    printf 'master\tmain\n' > terms.tsv
    seq 5000 | sed 's|.*|doc/& ready/doc/&|' | xargs mkdir -p
    for n in $(seq 5000); do echo master > doc/$n/index.md; done
    slow='strace --seccomp-bpf -f -o /dev/null -e fsync,syncfs -e inject=all:delay_exit=10ms'
    time $slow reterm doc/*/index.md -g terms.tsv -o fresh
    time $slow reterm doc/*/index.md -g terms.tsv -o ready

- **Right:** both take seconds, as they write the same files. README.md says that new files are
  "synced together", and its slow cases don't include this.
- **Seen:** under 1 s into `fresh`, and 110 s into `ready`. For 1,000 pages, that's 3 syncs against
  2,017. With no delay, on a fast disk, 20,000 pages took 1.1 s against 5.1 s. The counts are right.

### What was tried, and held
- 1,200 runs in which system calls were made to fail, with five kinds of error: opening, reading,
  writing, syncing, renaming, locking and changing modes. No file was half written or too open, and
  the counts were always those of the files that hadn't failed.
- A build without AVX-512 against the usual one, and a pipe against a file, on 400 drawn glossaries.
  They agreed on 4.5 million replacements.
- Inputs with ACLs or another group, a setgid output folder, and four umasks. Only modes and ACLs
  were read: nothing was opened as another user.
- A pipe of 4.8 GB, 5 GB with no white space, 100,000 files, and 1 to 256 cores.
- A pipe that's silent for 130 s, 40 pipes filled in turn, a sync of 70 s, Ctrl-C, and a run that's
  stopped and resumed. Also closed or full standard streams, and names that aren't UTF-8.
- Still not tried: other users' access, a real power loss, and a network or exFAT disk.

### For the owner to decide
Each was seen, and gives exit 0 and no warning.

**Should small letters in the text take a name's capitals away?** With `Widget` to `Acme Cloud`,
"widget" gives "acme cloud". So "S3" and "Node.js" become "s3" and "node.js". No term can be limited
to one case, so with `US` to `United States`, "Tell us" gives "Tell united states".

**Should a title with a small word stay a title?** With `terms of use` to `terms of service`, "Terms
of Use" gives "Terms of service". NOTES.md reads as if it would give "terms of service", so one of
them should change. And "STRAßE" isn't taken for all capitals: with `straße` to `weg`, it's "weg".

**Should more contractions and numbers be kept whole?** README.md says that a term never starts or
ends inside one, but as NOTES.md says, that's only n't and a dot. With `he` to `they`, "he's" gives
"they's", and with `500` to `600`, "1,500" gives "1,600". A term that starts or ends in punctuation
can join a word: with `.NET` to `dotnet`, "example.net" gives "exampledotnet".

**Should invisible characters undo a protection?** This is close to the first review's bug. With
"Widget Pro" protected and `widget` to `gadget`, "Widget Pro" + U+200D or U+200C gives "Gadget Pro",
though no letter follows. A line of the `--protect` file that ends in a pasted U+200B, or has a note
after a tab, doesn't protect its phrase.

**More for `--markdown`,** with `master` to `main`:
- A fence after a list mark and a tab, as in `1.<tab>`, opens no block, and its closing fence opens
  one. So its code is replaced, the prose after it is missed, and the next block's code is replaced.
- A lone backtick in a heading, a table's cell or `<code>` exposes the inline code after it.
- The address changes in `[a](foo\)master.md)`, `![[master.png]]`, `HTTPS://x.com/master` and
  `{% include master.md %}`, and where a line breaks after `](`. So does `$$x_{master}$$`.

**Should an output folder's default ACL open a private page?** If it names a user, a page with 0640
gets a new file which that user may read. NOTES.md allows this, but README.md says that a new file
is no more open than its input. A page with 0600 stays private.

**Do very large glossaries matter?** Terms that share only a first word are slow too, which
README.md doesn't say. 100,000 like `PN-123456` took 13 s on 82 MB, and 0.3 s without the hyphen.
Its own slow case takes in any list of one site's addresses: 20,000 took 18 s and 430 MB on 46 MB.
