#!/usr/bin/env python3
# Saves 1,000 pages into folders that are already there, with few file descriptors to do it.
import os
import resource
import subprocess
import time
from pathlib import Path

Path("pairs").write_text("master\tmain\n")
pages = [Path(f"doc/{number}/index.md") for number in range(1000)]
for page in pages:
    page.parent.mkdir(parents=True)
    page.write_text(f"master of {page}\n")


def check(out, prepare=None):
    for number, page in enumerate(pages if prepare else []):
        (out / page.parent).mkdir(parents=True)
        prepare(out / page.parent, number)

    started = time.monotonic()
    run = subprocess.run(
        [os.environ["PROGRAM"], *pages, "-g", "pairs", "-o", out],
        stdout=subprocess.PIPE,
        env={**os.environ, "STET_CORES": "4"},
        preexec_fn=lambda: resource.setrlimit(resource.RLIMIT_NOFILE, (64, 64)),
    )
    print(f"{out}: {time.monotonic() - started:.2f} s")

    assert (run.returncode, run.stdout) == (0, b"1000\tmaster\tmain\n"), f"{out}: {run.returncode}"
    assert all((out / page).read_text() == f"main of {page}\n" for page in pages), f"{out} differs"
    assert not list(out.rglob(".*")), f"{out} has hidden folders"


check(Path("fresh"))
check(Path("ready"), lambda folder, number: None)
