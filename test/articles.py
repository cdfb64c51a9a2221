#!/usr/bin/env python3
# Runs the built program on large files that are full of articles, and whose new forms are known.
from pathlib import Path

from helpers import check_copies

Path("pairs").write_text("socket\tendpoint\tan\naction\thandler\ta\n*\t+\tan\n")
Path("keep").write_text("Grade A\n[\n")


def check(name, part, new_part, copies=1, options=()):
    counts = [part.lower().count(term) * copies for term in (b"socket", b"action", b"*")]
    table = "{}\tsocket\tendpoint\n{}\taction\thandler\n{}\t*\t+\n".format(*counts)
    return check_copies(name, part, new_part, copies, table, ["-p", "keep", *options])


# Most of this page's white space follows an article, so most pieces would end at one if they could.
page = b"A SOCKET, an action (a\r\n  socket), a [socket], AN\naction, Grade A socket.\n\n" * 999
new = b"AN ENDPOINT, a handler (an\r\n  endpoint), an [endpoint], A\nhandler, Grade A endpoint.\n\n"
for options in [], ["-m"]:
    megabytes = check("export", page, new * 999, 200_000_000 // len(page), options)
    assert megabytes < 100, "the export was held in memory"

# A word that only ends like an article leaves a place to cut.
assert check("words", b"action " * 999, b"handler " * 999, 20_000) < 100, "the words were all held"

gap = b" " * 1_000_000 + b"\r\n" + b"\t" * 1_000_000 + b"_[" * 1_000_000
check("gap", b"a" + gap + b"socket", b"an" + gap + b"endpoint")

# A search back from each of these terms, for an article or what protects one, would take hours.
check("marks", b"a " + b"*" * 2_000_000, b"an " + b"+" * 2_000_000)
check("protected", b"[a\tsocket" * 1_000_000, b"[an\tendpoint" * 1_000_000)
