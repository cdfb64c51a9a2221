#!/usr/bin/env python3
# Saves 1,000 pages into folders that are already there, with few file descriptors to do it.
# Each must get the group and the ACL that a file made in its own folder gets.
import errno
import os
import resource
import subprocess
import time
from pathlib import Path

from helpers import pack_acl

os.umask(0o022)
Path("pairs").write_text("master\tmain\n")
pages = [Path(f"doc/{number}/index.md") for number in range(1000)]
for page in pages:
    page.parent.mkdir(parents=True)
    page.write_text(f"master of {page}\n")


def access_of(path):
    acls = [os.getxattr(path, name) for name in os.listxattr(path) if "acl" in name]
    return path.stat().st_mode, path.stat().st_gid, acls


def check(out, prepare=None):
    for number, page in enumerate(pages if prepare else []):
        (out / page.parent).mkdir(parents=True)
        prepare(out / page.parent, number)

    started = time.monotonic()
    run = subprocess.run(
        [os.environ["PROGRAM"], *pages, "-g", "pairs", "-o", out],
        stdout=subprocess.PIPE,
        env={**os.environ, "STET_CORES": "4"},
        preexec_fn=lambda: resource.setrlimit(resource.RLIMIT_NOFILE, (64, 64)),
    )
    print(f"{out}: {time.monotonic() - started:.2f} s")

    assert (run.returncode, run.stdout) == (0, b"1000\tmaster\tmain\n"), f"{out}: {run.returncode}"
    assert all((out / page).read_text() == f"main of {page}\n" for page in pages), f"{out} differs"
    assert not list(out.rglob(".*")), f"{out} has hidden folders"
    for page in pages:
        in_place = (out / page).with_name("in-place.md")
        in_place.touch()
        assert access_of(out / page) == access_of(in_place), f"{out / page} has other permissions"


check(Path("fresh"))
check(Path("ready"), lambda folder, number: None)


def set_group(folder, number):
    os.chown(folder, -1, groups[number % len(groups)])
    folder.chmod(0o2755 if number % 3 else 0o755)


def set_default_acl(folder, number):
    others = 5 * (number % 2)
    acl = pack_acl(owner=7, user=5, group=5, mask=5, others=others, user_id=1000 + number % 100)
    if number % 7:
        os.setxattr(folder, "system.posix_acl_default", acl)


groups = [0, 12345] if os.getuid() == 0 else [os.getgid(), *os.getgroups()]
check(Path("groups"), set_group)
try:
    check(Path("acls"), set_default_acl)
except OSError as error:
    if error.errno != errno.ENOTSUP:
        raise
    print("this disk has no ACLs, so they weren't tried")
