#!/usr/bin/env python3
"""However the output is spelled, the input survives, and a scan is treated as any other file is.

A scan is written to its draft in pieces, and any other file all at once.
"""
import itertools
import os
import shutil
import subprocess
from pathlib import Path

import make_crown

PROGRAM = os.environ["PROGRAM"]
NAMES = ["input", "hard_link", "link", "other", "link_to_other", "broken_link", "folder", "new"]
STARTS = ["", "./", "folder/../", "link_to_here/", "new/../", "input/../"]
ENDS = ["", "/", "//", "/.", "/..", "/new"]


def outcome(command, given, expected, output):
    """Runs a command in a fresh folder. Returns how it ended, and what each name then holds."""
    here = Path("here")
    shutil.rmtree(here, ignore_errors=True)
    here.mkdir()
    (here / "input").write_bytes(given)
    (here / "other").write_bytes(b"old")
    (here / "folder").mkdir()
    os.link(here / "input", here / "hard_link")
    links = {"link": "input", "link_to_other": "other", "broken_link": "gone", "link_to_here": "."}
    for name, target in links.items():
        (here / name).symlink_to(target)

    run = subprocess.run([PROGRAM, *command, "input", output], cwd=here, capture_output=True)
    assert (here / "input").read_bytes() == given, (command, output)
    labels = {given: "the input", expected: "the output", b"old": "as it was"}
    files = {
        path.name: os.readlink(path) if path.is_symlink() else labels[path.read_bytes()]
        for path in [*here.iterdir(), *(here / "folder").iterdir()] if path != here / "folder"
    }
    if run.returncode == 0:
        assert Path(f"{here}/{output}").read_bytes() == expected, (command, output)
    else:
        assert run.returncode == 2 and "the output" not in files.values(), (command, output)
    return run.returncode, run.stderr, files


def sample(version, count):
    make_crown.main("crown", count)
    subprocess.run([PROGRAM, "pack", "--force", "crown", "packed"], check=True)
    original, packed = Path("crown").read_bytes(), Path("packed").read_bytes()
    assert packed[4] == version
    return original, packed


samples = [sample(1, 100), sample(2, 9000)]
for parts, options in itertools.product(itertools.product(STARTS, NAMES, ENDS), [[], ["--force"]]):
    output = "".join(parts)
    plain, scan = (outcome(["unpack", *options], packed, crown, output) for crown, packed in samples)
    assert plain == scan, (options, output, plain, scan)
    assert outcome(["pack", *options], *samples[1], output)[0] == plain[0], (options, output)
