#!/usr/bin/env python3
# Checks the built program's permissions on a real disk, with a real umask, links, pipes and ACLs.
import errno
import os
import subprocess
from pathlib import Path

from helpers import pack_acl

os.umask(0o022)
Path("pairs").write_text("cat\tdog\n")


def page(name, mode):
    Path(name).write_text("cat")
    os.chmod(name, mode)
    return name


def new_mode(name, umask=0o022, **options):
    command = [os.environ["PROGRAM"], name, "-g", "pairs", "-o", "new"]
    subprocess.run(command, check=True, stdout=subprocess.PIPE, umask=umask, **options)
    new_file = Path("new", name.lstrip("/"))
    assert new_file.read_text() == "dog"
    return new_file.stat().st_mode & 0o7777


for mode, wanted in [(0o600, 0o600), (0o640, 0o640), (0o444, 0o644), (0o755, 0o644)]:
    assert new_mode(page(f"{mode:o}.md", mode)) == wanted, f"mode {mode:o}"

assert new_mode(page("shared.md", 0o664), umask=0o002) == 0o664
assert new_mode(page("unshared.md", 0o644), umask=0o002) == 0o644
assert new_mode(page("masked.md", 0o644), umask=0o077) == 0o600

os.symlink("600.md", "link.md")
assert new_mode("link.md") == 0o600

os.mkfifo("pipe", 0o640)
with subprocess.Popen(["sh", "-c", "printf cat > pipe"]):
    assert new_mode("pipe") == 0o640


def page_with_acl(name, user, group, others):
    acl = pack_acl(owner=6, user=user, group=group, mask=user | group, others=others, user_id=12345)
    os.setxattr(page(name, 0o600), "system.posix_acl_access", acl)
    return name


try:
    assert new_mode(page_with_acl("one-reader.md", user=4, group=0, others=0)) == 0o600
    assert new_mode(page_with_acl("all-but-one.md", user=0, group=4, others=4)) == 0o600
    assert new_mode(page_with_acl("one-writer.md", user=6, group=4, others=4)) == 0o644

    # A user whom the folder's default ACL names gets no more than the group's bits.
    acl = os.getxattr("one-reader.md", "system.posix_acl_access")
    os.setxattr("new", "system.posix_acl_default", acl)
    assert new_mode(page("for-group.md", 0o640)) == 0o640
    assert "system.posix_acl_access" in os.listxattr("new/for-group.md")
    assert new_mode(page("for-owner.md", 0o600)) == 0o600
except OSError as error:
    if error.errno != errno.ENOTSUP:
        raise
    print("this disk has no ACLs, so they weren't tried")
