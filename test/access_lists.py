#!/usr/bin/env python3
"""No access list, the input's or the output's, lets a group in that the input's mode doesn't."""
import errno
import itertools
import os
import shutil
import subprocess
import sys
from pathlib import Path

import make_crown
from make_access_list import ACCESS, DEFAULT, NAMED_GROUP, NAMED_USER, access_list

PROGRAM = os.environ["PROGRAM"]

# Each is a list that gives everything to all, and whether its one more entry lets another group in.
A_USER = access_list((NAMED_USER, 7, 77))
LISTS = [
    (None, False),
    (A_USER, False),
    (access_list((NAMED_GROUP, 7, os.getegid())), False),
    (access_list((NAMED_GROUP, 4, 77)), True),
]


def give(path, mode, its_list):
    if its_list:
        os.setxattr(path, ACCESS, its_list)
    os.chmod(path, mode)


def mode_of(path):
    return os.stat(path).st_mode & 0o777


def run(*arguments):
    subprocess.run([PROGRAM, *arguments], check=True, stdout=subprocess.DEVNULL)


os.umask(0)
make_crown.main("crown", 100)
try:
    give("crown", 0o666, A_USER)
except OSError as error:
    if error.errno != errno.EOPNOTSUPP:
        raise
    Path(os.environ["SKIP_FILE"]).write_text("this disk has no access lists")
    sys.exit()

MODES = {0o640: 0o600, 0o664: 0o644, 0o644: 0o644, 0o750: 0o700, 0o775: 0o755, 0o755: 0o755}
OUTPUTS = {"a.stl": "a.stl.trp", "b.xml": "b.xml"}
for (file_mode, folder_mode), input_list, (output_list, lets_in), existing in itertools.product(
    [(0o640, 0o750), (0o664, 0o775), (0o644, 0o755)], [None, A_USER], LISTS, ["nothing", "different", "alike"]
):
    for top in "lab", "disk":
        shutil.rmtree(top, ignore_errors=True)
    os.makedirs("lab/case")
    os.mkdir("disk")
    for name in OUTPUTS:
        shutil.copyfile("crown", f"lab/case/{name}")
    if existing == "nothing":
        if output_list:
            os.setxattr("disk", DEFAULT, output_list)
    else:
        run("pack-all", "--copy-others", "lab", "disk/store")
        for name in OUTPUTS.values():
            if existing == "different":
                Path("disk/store/case", name).write_text("old")
            give(f"disk/store/case/{name}", 0o666, output_list)
    for path in "lab", "lab/case":
        give(path, folder_mode, input_list)
    for name in OUTPUTS:
        give(f"lab/case/{name}", file_mode, input_list)

    run("pack-all", "--copy-others", "--force", "lab", "disk/store/")
    expected = {f"disk/store/case/{name}": file_mode for name in OUTPUTS.values()}
    if existing == "nothing":
        expected |= {"disk/store": folder_mode, "disk/store/case": folder_mode}
    for path, mode in expected.items():
        wanted = MODES[mode] if input_list or lets_in else mode
        assert mode_of(path) == wanted, (path, oct(mode_of(path)), oct(wanted), input_list, output_list, existing)
    assert os.listdir("disk") == ["store"] and os.listdir("disk/store") == ["case"]

print("a file that's its own copy keeps its mode", flush=True)
give("lab/case/b.xml", 0o640, A_USER)
run("pack-all", "--copy-others", "lab", "lab")
assert mode_of("lab/case/b.xml") == 0o640
