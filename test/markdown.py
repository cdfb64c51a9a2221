#!/usr/bin/env python3
# Runs the built program with --markdown on large files. Their prose says "cat", and their markup
# says "CAT", so what must come out is known without a search.
import os
import subprocess
import time
from pathlib import Path

Path("pairs").write_text("cat\tlion\n")


def check(name, part, copies=1):
    """Returns the run's peak memory, in megabytes."""
    with open(name, "wb") as file:
        for _ in range(copies):
            file.write(part)

    started = time.monotonic()
    command = ["timeout", "30", os.environ["PROGRAM"], name, "-m", "-g", "pairs", "-o", "new"]
    run = subprocess.Popen(command, stdout=subprocess.PIPE)
    table = run.stdout.read().decode()
    _, status, usage = os.wait4(run.pid, 0)
    print(f"{name}: {time.monotonic() - started:.2f} s")

    assert status == 0, f"{name} failed, or took too long"
    assert table == f"{part.count(b'cat') * copies}\tcat\tlion\n", f"{name} has the count {table}"
    expected = part.replace(b"cat", b"lion")
    with open(f"new/{name}", "rb") as file:
        assert all(file.read(len(expected)) == expected for _ in range(copies)), f"{name} differs"
        assert file.read() == b"", f"{name} is too long"

    os.remove(name)
    os.remove(f"new/{name}")
    return usage.ru_maxrss // 1024


page = b"""# The cat

Feed _the cat_ with `feed CAT`, as [the cat's page](CAT/(CAT).md) and
https://example.com/CAT both say. A lone ` leaves the <b class="CAT">cat</b> in prose.

<!-- CAT

CAT -->

1. ```sh
   feed CAT

   pet CAT
   ```

[cat]: CAT.md

"""
part = (page + page.replace(b"\n", b"\r\n")) * 100
assert check("export", part, 350_000_000 // len(part)) < 100, "the export was held in memory"

# Each of these is many pieces long.
lines, paragraphs, words = b"CAT and\n" * 500_000, b"CAT and\n\n" * 500_000, b"CAT and " * 500_000
check("block", b"cat\n~~~\n" + paragraphs + b"~~~\ncat\n```\n" + paragraphs)
check("comment", b"cat <!--" + paragraphs + b"--> cat <!--" + paragraphs)
check("code", b"cat `" + lines + b"` cat `" + lines.lower() + b"\n` cat")
check("tag", b"cat <a " + lines + b"a> cat <a " + lines.lower() + b"\ncat>")
check("target", b"[cat](" + words + b") [cat](" + words.lower() + b"\ncat)")
check("address", b"cat http://" + b"CAT/" * 1_000_000 + b" cat")

# A search from each of these openers to the paragraph's end would take hours.
check("open-tags", b"<a cat\n" * 1_000_000)
check("open-targets", b"](cat " * 1_000_000 + b"](CAT)")
check("open-code", b"\\`` cat\n" * 1_000_000)
check("runs", b"".join(b"cat " + b"`" * size for size in range(1, 9000)))
check("definitions", b" " * 2_000_000 + b"[cat]: CAT " * 500_000)
check("underscores", b"_" * 2_000_000 + b"cat" + b"_" * 2_000_000)
