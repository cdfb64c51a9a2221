#!/usr/bin/env python3
# Runs the built program on a manual of 100 MB with 500 terms, as one file and as 100. This checks
# the real vector instructions and several cores against a plain search, written here.
import os
import random
import re
import subprocess
import time
from pathlib import Path

COPIES = 100
rng = random.Random(1)
ALPHABETS = ["etaoinshrdlcu"] * 8 + ["eéaàncç", "оеаинтср"]


def any_word():
    return "".join(rng.choices(rng.choice(ALPHABETS), k=rng.randint(2, 10)))


vocabulary = sorted({any_word() for _ in range(5000)})
common = rng.sample(vocabulary, 60)


def any_phrase(fewest_words):
    size = rng.randint(fewest_words, 3)
    return rng.choice(vocabulary) if size == 1 else " ".join(rng.choices(common, k=size))


# Each new term is an old term too, so replacing anything twice would show.
old_terms = list(dict.fromkeys(any_phrase(1) for _ in range(600)))[:500]
pairs = {term: rng.choice(old_terms) for term in old_terms}
protected = {any_phrase(2) for _ in range(50)}

sources = [vocabulary] * 6 + [common, common, old_terms, sorted(protected)]
cases = [str.lower] * 6 + [str.capitalize, str.title, str.upper]
separators = [" "] * 12 + [", ", ".\n", "—", "_", "\n> ", " > "]
page = "".join(
    rng.choice(cases)(rng.choice(rng.choice(sources))) + rng.choice(separators)
    for _ in range(100_000)
) + "\n"


def in_case_of(found, new):
    if found.isupper():
        return new.upper()
    if " " in found and all(word[0].isupper() for word in found.split()):
        return new.title()
    if any(c.isupper() for c in found.split()[0][1:]):
        return new
    return new.capitalize() if found[0].isupper() else new


def plain_rewrite(text):
    lower = text.lower()
    is_protected = bytearray(len(text))
    for phrase in protected:
        words = phrase.replace(" ", r"(?:\s+|\s*\n[\s>]*)")
        for found in re.finditer(rf"(?<![^\W_])(?=({words})(?![^\W_]))", lower):
            is_protected[found.start(1):found.end(1)] = b"\1" * len(found[1])

    words = [word.span() for word in re.finditer(r"\w+", text)]
    out, counts, copied = [], dict.fromkeys(pairs, 0), 0
    for i, (start, _) in enumerate(words):
        for _, end in reversed(words[i:i + 3]):
            term = lower[start:end]
            if start >= copied and term in pairs and not any(is_protected[start:end]):
                out += [text[copied:start], in_case_of(text[start:end], pairs[term])]
                counts[term] += 1
                copied = end

    return "".join(out) + text[copied:], counts


expected, counts = plain_rewrite(page)
expected_table = "".join(f"{counts[old] * COPIES}\t{old}\t{new}\n" for old, new in pairs.items())
Path("pairs").write_bytes("".join(f"{old}\t{new}\n" for old, new in pairs.items()).encode())
Path("keep").write_bytes("\n".join(protected).encode())

for file_count in [1, COPIES]:
    names = [f"part{i}.md" for i in range(file_count)]
    for name in names:
        Path(name).write_bytes(page.encode() * (COPIES // file_count))

    started = time.monotonic()
    command = [os.environ["PROGRAM"], *names, "-g", "pairs", "-p", "keep", "-o", "new"]
    table = subprocess.run(command, check=True, stdout=subprocess.PIPE).stdout.decode()
    print(f"{file_count} files: {time.monotonic() - started:.2f} s")

    assert table == expected_table, "the counts differ"
    for name in names:
        new_file = Path("new", name)
        assert new_file.read_bytes() == expected.encode() * (COPIES // file_count), f"{name} differs"
        new_file.unlink()
