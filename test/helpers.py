# What the scripts share. This has no #! line, so it isn't run as one of them.
import os
import struct
import subprocess
import sys
import time
from collections import namedtuple

# `table` is what the run printed, `seconds` its processor time, and `megabytes` its peak memory.
Run = namedtuple("Run", "table seconds megabytes")

# A child's peak memory starts at its parent's, so a small process runs the program.
MEASURE = """import resource, subprocess, sys
subprocess.run(sys.argv[1:], check=True)
used = resource.getrusage(resource.RUSAGE_CHILDREN)
print(used.ru_utime, used.ru_maxrss / 1024)"""


def measure(arguments, time_limit):
    """Runs the built program, which has to succeed within `time_limit` seconds."""
    command = ["timeout", str(time_limit), os.environ["PROGRAM"], *arguments]
    run = subprocess.run([sys.executable, "-c", MEASURE, *command], stdout=subprocess.PIPE)
    assert run.returncode == 0, f"{arguments[0]} failed, or took too long"
    *table, used = run.stdout.decode().splitlines(keepends=True)
    return Run("".join(table), *map(float, used.split()))


def check_copies(name, part, new_part, copies, table, options):
    """Rewrites a file of `copies` parts by the glossary "pairs", and returns the peak megabytes."""
    with open(name, "wb") as file:
        for _ in range(copies):
            file.write(part)

    started = time.monotonic()
    run = measure([name, "-g", "pairs", "-o", "new", *options], time_limit=30)
    print(f"{name}: {time.monotonic() - started:.2f} s")

    assert run.table == table, f"{name} has the counts {run.table}"
    with open(f"new/{name}", "rb") as file:
        assert all(file.read(len(new_part)) == new_part for _ in range(copies)), f"{name} differs"
        assert file.read() == b"", f"{name} is too long"

    os.remove(name)
    os.remove(f"new/{name}")
    return run.megabytes


def pack_acl(owner, user, group, mask, others, user_id):
    """Returns the attribute for an ACL with these rights, which names one more user."""
    entries = [(1, owner), (2, user), (4, group), (16, mask), (32, others)]
    packed = [struct.pack("<HHI", tag, rights, user_id) for tag, rights in entries]
    return struct.pack("<I", 2) + b"".join(packed)
