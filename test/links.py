#!/usr/bin/env python3
"""FROM or TO may not be named through a link that leads out of the other. Only the built program
has the runtime's own check of that, whose advice is meant for programmers."""
import os
import subprocess

PROGRAM = os.environ["PROGRAM"]


def expect_refusal(arguments, named):
    run = subprocess.run([PROGRAM, *arguments], capture_output=True, text=True)
    shown = named.replace("/./", "/")
    advice = f'tripack: "{shown}": a link leads it out of the other folder, so name the real folder\n'
    assert (run.returncode, run.stdout, run.stderr) == (2, "", advice), run


os.makedirs("top/lab/sub")
os.makedirs("top/out/old")
os.chdir("top/lab")
os.symlink("../out", "archive")
expect_refusal(["pack-all", ".", "archive"], "archive")

TOP = os.path.dirname(os.getcwd())
for link, target in {
    "absolute": f"{TOP}/out",
    "chained": "archive",
    "broken": "../gone",
    "sub/deep": "../../out",
    "inner": "sub",
    "absolute_inner": f"{TOP}/lab/sub",
    "out_and_in": "../lab/sub",
    "../source": "lab",
    "../shortcut": "lab/archive",
    "../store": "out",
}.items():
    os.symlink(target, link)

LEAVING = ["archive", "archive/", "archive/.", "archive/old", "archive/new", "absolute", "absolute/old", "chained",
           "chained/old", "broken", "sub/deep", "sub/deep/old", "inner/deep", "./sub//deep/old/"]
STAYING = ["sub", "inner", "inner/", "absolute_inner", "out_and_in", "archive/../lab/sub", "../out", "../store", "../store/old"]
for here, ways_to_lab in {
    f"{TOP}/lab": [".", "../lab", f"{TOP}/lab", f"{TOP}/source"],
    f"{TOP}/lab/sub": ["..", f"{TOP}/lab/"],
    TOP: ["lab", "./lab/", "source", f"{TOP}/lab"],
}.items():
    os.chdir(here)
    for lab in ways_to_lab:
        print(f"lab is {lab}", flush=True)
        leaving = [f"{way}/{name}".removeprefix("./") for way in ways_to_lab for name in LEAVING] + [f"{TOP}/shortcut"]
        for named in leaving:
            expect_refusal(["pack-all", lab, named], named)
            expect_refusal(["unpack-all", named, lab], named)
        for named in [f"{way}/{name}" for way in ways_to_lab for name in STAYING]:
            for operands in [lab, named], [named, lab]:
                run = subprocess.run([PROGRAM, "pack-all", *operands], capture_output=True, text=True)
                assert (run.returncode, run.stderr) == (0, ""), run
assert os.listdir(f"{TOP}/out") == ["old"]
