#!/usr/bin/env python3
"""FROM or TO may not be named through a link that leads out of the other. Only the built program
has the runtime's own check of that, whose advice is meant for programmers."""
import os
import subprocess

PROGRAM = os.environ["PROGRAM"]


def expect_refusal(arguments, named):
    run = subprocess.run([PROGRAM, *arguments], capture_output=True, text=True)
    advice = f'tripack: "{named}": a link leads it out of the other folder, so name the real folder\n'
    assert (run.returncode, run.stdout, run.stderr) == (2, "", advice), run


os.makedirs("top/lab/sub")
os.makedirs("top/out/old")
os.chdir("top/lab")
os.symlink("../out", "archive")
expect_refusal(["pack-all", ".", "archive"], "archive")
