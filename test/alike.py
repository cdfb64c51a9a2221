#!/usr/bin/env python3
# Runs the built program on glossaries whose terms begin alike. Each is held to the processor time
# and the memory of a twin, whose terms are as long, and differ in their first word.
import random
import shutil
from pathlib import Path

from helpers import measure

ARGUMENTS = ["a.md", "-g", "pairs", "-o", "new"]
LINES = 500_000
rng = random.Random(1)


def run(shape, count):
    """Returns the seconds and the megabytes that a text with one term on each line takes."""
    terms = [shape.format(number) for number in range(count)]
    picks = rng.choices(range(count), k=LINES)
    Path("pairs").write_text("".join(f"{term}\tnew{i}\n" for i, term in enumerate(terms)))
    Path("a.md").write_text("".join(f"See {terms[i]} now.\n" for i in picks))
    measured = measure(ARGUMENTS, time_limit=20)

    counts = [0] * count
    for i in picks:
        counts[i] += 1
    table = "".join(f"{counts[i]}\t{term}\tnew{i}\n" for i, term in enumerate(terms))
    assert measured.table == table, f"{shape} has other counts"
    assert Path("new/a.md").read_text() == "".join(f"See new{i} now.\n" for i in picks), shape
    shutil.rmtree("new")
    return measured.seconds, measured.megabytes


def check(shape, twin, count):
    seconds, megabytes = run(shape, count)
    twin_seconds, twin_megabytes = run(twin, count)
    print(f"{count} like {shape}: {seconds:.2f} s and {megabytes:.0f} MB,", end=" ")
    print(f"against {twin_seconds:.2f} s and {twin_megabytes:.0f} MB")
    assert seconds < 4 * twin_seconds + 0.3, f"{shape} is slow"
    assert megabytes < 3 * twin_megabytes, f"{shape} takes too much memory"


check("config_option_{}", "option{}_config", 1000)
check("PN-{:06}", "PN{:06}", 100_000)
check("https://docs.example.com/guide/page-{}", "p{}://docs.example.com/guide/page-https", 20_000)
check("the {} project", "p{} the project", 20_000)
check("Документация-{}", "д{}-окументация", 5000)
check("設定の項目{}", "{}設定の項目", 5000)
check("x" * 100 + "{}", "{}" + "x" * 100, 2000)

# A walk from each of these marks to the next letter would take hours.
Path("pairs").write_text("".join(f">{number}\tnew\n" for number in range(200)))
Path("a.md").write_text(">" * 2_000_000 + " >7")
measure(ARGUMENTS, time_limit=20)
assert Path("new/a.md").read_text() == ">" * 2_000_000 + " new"
