#!/usr/bin/env python3
# Saves a large input twice while the built program reads it. The simulated disk can't show this,
# since it reads a whole file in one step. If a save comes too late, the test still passes.
import os
import signal
import subprocess
import time
from pathlib import Path

body = (b"x" * 99 + b"\n") * 2_000_000
Path("pairs").write_text("cat\tdog\n")
Path("a.md").write_bytes(b"one cat\n" + body)
run = subprocess.Popen([os.environ["PROGRAM"], "a.md", "-g", "pairs", "-o", "new"])


def pause_when(is_time, save):
    while run.poll() is None and not is_time():
        time.sleep(0.001)
    run.send_signal(signal.SIGSTOP)
    save()
    run.send_signal(signal.SIGCONT)


def is_writing():
    try:
        return any(staged.stat().st_size > 0 for staged in Path("new").glob(".*/*"))
    except FileNotFoundError:
        return False


def is_reading_it_whole():
    pages = int(Path(f"/proc/{run.pid}/statm").read_text().split()[1])
    return pages * os.sysconf("SC_PAGE_SIZE") > len(body) // 4


def save_longer_version():
    with open("a.md", "r+b") as file:
        file.write(b"two")
        file.seek(0, os.SEEK_END)
        file.write(b"last cat\n")


pause_when(is_writing, lambda: os.utime("a.md", (1, 1)))
pause_when(is_reading_it_whole, save_longer_version)
assert run.wait() == 0
new = Path("new/a.md").read_bytes()
versions = [b"one dog\n" + body, b"two dog\n" + body + b"last dog\n"]
assert new in versions, f"it's neither version: {new[:8]} ... {new[-9:]}"
