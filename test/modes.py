#!/usr/bin/env python3
"""An output is as private as its input, in the cases that only a real system has."""
import errno
import os
import subprocess
from pathlib import Path

import make_crown
from make_access_list import ACCESS, DEFAULT, NAMED_USER, access_list

PROGRAM = os.environ["PROGRAM"]


def mode(path):
    return os.stat(path).st_mode & 0o7777


def run(verb, *arguments, **streams):
    subprocess.run([PROGRAM, verb, "--force", *arguments], check=True, **streams)


def old_output(folder="."):
    path = Path(folder, "output")
    path.unlink(missing_ok=True)
    path.write_bytes(b"old")
    path.chmod(0o664)
    return path


def with_a_user(mask, others, group=4):
    """Lets user 77 read and write, as far as the mask allows."""
    return access_list((NAMED_USER, 6, 77), owner=6, group=group, mask=mask, others=others)


def check_streams(verb, given, expected):
    print("  a pipe withholds nothing, but a file on standard input does", flush=True)
    run(verb, "/dev/stdin", old_output(), input=given.read_bytes())
    assert mode("output") == 0o664
    with open(given) as file:
        run(verb, "/dev/stdin", old_output(), stdin=file)
    assert mode("output") == 0o640

    print("  a device keeps its mode, but a file on standard output doesn't", flush=True)
    before = mode("/dev/null")
    run(verb, given, "/dev/null")
    assert mode("/dev/null") == before
    with open(old_output(), "ab") as file:
        run(verb, given, "/dev/stdout", stdout=file)
    assert mode("output") == 0o640 and Path("output").read_bytes() == b"old" + expected

    print("  that file is left alone if the run is refused", flush=True)
    with open(old_output(), "ab") as file:
        assert subprocess.run([PROGRAM, verb, given, "/dev/stdout"], stdout=file).returncode == 2
    assert mode("output") == 0o664 and Path("output").read_bytes() == b"old"


def check_attributes(verb, given):
    print("  a narrowed output keeps its attributes and its access list", flush=True)
    os.setxattr(old_output(), "user.patient", b"1234")
    os.setxattr("output", ACCESS, with_a_user(6, 4))
    run(verb, given, "output")
    assert mode("output") == 0o640 and os.getxattr("output", "user.patient") == b"1234"
    assert os.getxattr("output", ACCESS) == with_a_user(4, 0)

    print("  a folder's default list, which overrides the umask, doesn't widen it", flush=True)
    os.makedirs("shared", exist_ok=True)
    os.setxattr("shared", DEFAULT, with_a_user(7, 7))
    Path("shared/new").unlink(missing_ok=True)
    run(verb, given, "shared/new")
    assert mode("shared/new") == 0o640
    os.removexattr(old_output("shared"), ACCESS)
    run(verb, given, "shared/output")
    assert mode("shared/output") == 0o640 and ACCESS not in os.listxattr("shared/output")


def check_listed_input(verb, given):
    print("  an input's access list may shut out its group", flush=True)
    os.setxattr(given, ACCESS, with_a_user(4, 0, group=0))
    assert mode(given) == 0o640
    run(verb, given, old_output())
    os.removexattr(given, ACCESS)
    given.chmod(0o640)
    assert mode("output") == 0o600


os.umask(0o022)
crown, packed = Path("crown"), Path("packed")
for count in 100, 9000:
    make_crown.main(crown, count)
    crown.chmod(0o640)
    run("pack", crown, packed)
    for verb, given, result in ("pack", crown, packed), ("unpack", packed, crown):
        print(verb, count, flush=True)
        check_streams(verb, given, result.read_bytes())
        try:
            check_attributes(verb, given)
            check_listed_input(verb, given)
        except OSError as error:
            if error.errno != errno.EOPNOTSUPP:
                raise
            Path(os.environ["SKIP_FILE"]).write_text("this disk has no attributes or access lists")
