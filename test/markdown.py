#!/usr/bin/env python3
# Runs the built program with --markdown on large files. Their prose says "cat", and their markup
# says "CAT", so what must come out is known without a search.
from pathlib import Path

from helpers import check_copies

Path("pairs").write_text("cat\tlion\n")


def check(name, part, copies=1):
    table = f"{part.count(b'cat') * copies}\tcat\tlion\n"
    return check_copies(name, part, part.replace(b"cat", b"lion"), copies, table, ["-m"])


page = b"""# The cat

Feed _the cat_ with `feed CAT`, as [the cat's page](CAT/(CAT).md) and
https://example.com/CAT both say. A lone ` leaves the <b class="CAT">cat</b> in prose.

<!-- CAT

CAT -->

1. ```sh
   feed CAT

   pet CAT
   ```

[cat]: CAT.md

"""
part = (page + page.replace(b"\n", b"\r\n")) * 100
assert check("export", part, 350_000_000 // len(part)) < 100, "the export was held in memory"

# Each of these is many pieces long.
lines, paragraphs, words = b"CAT and\n" * 500_000, b"CAT and\n\n" * 500_000, b"CAT and " * 500_000
check("block", b"cat\n~~~\n" + paragraphs + b"~~~\ncat\n```\n" + paragraphs)
check("comment", b"cat <!--" + paragraphs + b"--> cat <!--" + paragraphs)
check("code", b"cat `" + lines + b"` cat `" + lines.lower() + b"\n` cat")
check("tag", b"cat <a " + lines + b"a> cat <a " + lines.lower() + b"\ncat>")
check("target", b"[cat](" + words + b") [cat](" + words.lower() + b"\ncat)")
check("address", b"cat http://" + b"CAT/" * 1_000_000 + b" cat")

# A search from each of these openers to the paragraph's end would take hours.
check("open-tags", b"<a cat\n" * 1_000_000)
check("open-targets", b"](cat " * 1_000_000 + b"](CAT)")
check("open-code", b"\\`` cat\n" * 1_000_000)
check("runs", b"".join(b"cat " + b"`" * size for size in range(1, 9000)))
check("definitions", b" " * 2_000_000 + b"[cat]: CAT " * 500_000)
check("underscores", b"_" * 2_000_000 + b"cat" + b"_" * 2_000_000)
