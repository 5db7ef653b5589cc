#!/usr/bin/env python3
"""The commands on folders, in the cases that only a real system has."""
import mmap
import os
import shutil
import subprocess
import tempfile
import time
from pathlib import Path

import make_crown

PROGRAM = os.environ["PROGRAM"]
HOME = os.getcwd()


def sample(count):
    make_crown.main("crown", count)
    return Path("crown").read_bytes()


SMALL, SCAN = sample(100), sample(9000)


def begin(title, files):
    print(title, flush=True)
    os.chdir(tempfile.mkdtemp(dir=HOME))
    put(files)


def put(files):
    for name, contents in files.items():
        os.makedirs(os.path.dirname(name), exist_ok=True)
        with open(name, "wb") as file:
            file.write(contents)


def expect(command, code, *lines):
    run = subprocess.run([PROGRAM, *command.split()], capture_output=True)
    assert (run.returncode, run.stdout.decode()) == (code, "".join(f"{line}\n" for line in lines)), run
    assert code or not run.stderr, run
    return run.stderr.decode()


def total(done, same=0, failed=0, ignored=0):
    return f"{done} done, {same} same, {failed} failed, {ignored} ignored"


names = {
    b"a\nb\\": r"a\x0ab\x5c",
    b"n" * 247: "n" * 247,
    b"\x80/\xff": r"\x80/\xff",
    "é".encode(): "é",
    "\U0010feff".encode(): "\U0010feff",
}
begin("any name comes back, with its date", {b"lab/%s.stl" % name: SCAN for name in names})
for name in names:
    os.utime(b"lab/%s.stl" % name, ns=(0, 1_000_000_000_123_456_789))
expect("pack-all --remove lab store", 0, *(f"removed {name}.stl" for name in names.values()), total(5))
expect("verify store", 0, *(f"ok {name}.stl.trp" for name in names.values()), total(5))
expect("unpack-all store lab", 0, *(f"unpacked {name}.stl.trp" for name in names.values()), total(5))
for name in names:
    path = Path(os.fsdecode(b"lab/%s.stl" % name))
    assert path.read_bytes() == SCAN and path.stat().st_mtime_ns == 1_000_000_000_123_456_789

begin("a path may be longer than the system takes at once", {})
here = os.getcwd()
for name in ["lab"] + ["d" * 100] * 50:
    os.mkdir(name)
    os.chdir(name)
Path("a.stl").write_bytes(SMALL)
os.chdir(here)
deep = ("d" * 100 + "/") * 50 + "a.stl"
expect("pack-all --remove lab store", 0, f"removed {deep}", total(1))
expect("unpack-all store lab", 0, f"unpacked {deep}.trp", total(1))
expect("pack-all lab store", 0, f"same {deep}", total(0, same=1))
shutil.rmtree("lab")
shutil.rmtree("store")

for to in ["new/", "./new", "old", "old/.", "old/../new", "link", "link/", "link/new", ".", "lab/..", "lab/new", "{}/new"]:
    begin(f"TO may be {to}", {"lab/a/b.stl": SMALL, "old/c": b""})
    os.symlink("old", "link")
    os.symlink("lab", "source")
    expect(f"pack-all --remove source {to.format(os.getcwd())}", 0, "removed a/b.stl", total(1))
    assert Path(to.format(os.getcwd()), "a/b.stl.trp").is_file()

begin("but not these", {"lab/a.stl": SMALL, "old/file": b""})
os.symlink("gone", "link")
for to in ["old/file", "old/file/", "new/.", "new/deeper", "link", "link/", "/dev/null", "/proc/new", "n" * 256]:
    expect(f"pack-all lab {to}", 2)
expect("unpack-all lab new/", 0, total(0, ignored=1))
assert sorted(os.listdir()) == ["lab", "link", "old"]

begin("an original stays while it's open or mapped for writing", {f"lab/{name}.stl": SCAN for name in "abc"})
with open("lab/b.stl", "r+b") as file:
    mapping = mmap.mmap(file.fileno(), 0)
with open("lab/a.stl", "ab"), open("lab/c.stl", "rb"), mapping:
    lines = "failed a.stl", "failed b.stl", "removed c.stl", total(1, failed=2)
    assert "open for writing" in expect("pack-all --remove lab store", 2, *lines)
expect("pack-all --remove lab store", 0, "removed a.stl", "removed b.stl", total(2))

begin("a file that's too large for memory doesn't stop the rest", {"lab/a.stl": SMALL, "store/huge.trp": b""})
expect("pack-all lab store", 0, "packed a.stl", total(1))
os.truncate("store/huge.trp", 1 << 42)
expect("verify store", 2, "ok a.stl.trp", "failed huge.trp", total(1, failed=1))
os.remove("store/huge.trp")

others = {"lab/" + "n" * 255: b"order", "lab/a/empty": b"", "lab/a/photo.jpg": os.urandom(3_000_001), "lab/b.stl.trp": b"x"}
begin("other files come back, with their dates", others)
for name in others:
    os.utime(name, ns=(0, 1_000_000_000_123_456_789))
paths = sorted(name[4:] for name in others)
expect("pack-all --copy-others lab lab", 0, *(f"same {path}" for path in paths), total(0, same=4))
expect("pack-all --copy-others --remove lab ./lab/", 2, *(f"failed {path}" for path in paths), total(0, failed=4))
os.remove("lab/b.stl.trp")
paths.remove("b.stl.trp")
expect("pack-all --copy-others --remove lab lab/store", 0, *(f"removed {path}" for path in paths), total(3))
expect("pack-all --copy-others --remove lab lab/store", 0, total(0, ignored=3))
expect("unpack-all --copy-others lab/store lab", 0, *(f"copied {path}" for path in paths), total(3))
for path in paths:
    restored = Path("lab", path)
    assert restored.read_bytes() == others[f"lab/{path}"] and restored.stat().st_mtime_ns == 1_000_000_000_123_456_789

begin("a large file is copied and compared without being held in memory", {"lab/video": b"start"})
with open("lab/video", "r+b") as file:
    file.seek(500_000_000)
    file.write(b"end")
run = subprocess.Popen([PROGRAM, "pack-all", "--copy-others", "--remove", "lab", "store"], stdout=subprocess.DEVNULL)
_, status, usage = os.wait4(run.pid, 0)
assert status == 0 and usage.ru_maxrss < 200_000, (status, usage)
with open("store/video", "rb") as file:
    assert (file.read(5), file.seek(500_000_000), file.read()) == (b"start", 500_000_000, b"end")
os.remove("store/video")

crowns = {f"lab/{n % 7}/{n}.stl": b"%02d" % n + (SMALL, SCAN)[n % 2][2:] for n in range(40)}
cases = crowns | {f"lab/{n % 7}/{n}.jpg": b"%02d" % n + (SMALL, SCAN)[n % 2] for n in range(40)}
for files, options in (crowns, []), (cases, ["--copy-others"]):
    begin(f"none of {len(files)} files is lost to a kill, or to another run", {})
    for round in range(24):
        shutil.rmtree("store", ignore_errors=True)
        put(files)
        command = [PROGRAM, "pack-all", "--remove", *options, *["--force"][:round % 2], "lab", "store"]
        runs = [subprocess.Popen(command, stdout=subprocess.DEVNULL, stderr=subprocess.DEVNULL) for _ in range(1 + round % 3)]
        time.sleep(0.005 * round)
        for run in runs:
            run.kill()
            run.wait()
        restore = [PROGRAM, "unpack-all", *options, "store", "lab"]
        subprocess.run(restore, stdout=subprocess.DEVNULL, check=os.path.exists("store"))
        assert all(Path(name).read_bytes() == contents for name, contents in files.items())

for operands in ["lab store", "store lab"], ["lab/a store/a", "store lab"], ["lab store", "store shelf", "shelf lab"]:
    begin(f"no file is lost to runs that chase each other: {', '.join(operands)}", {})
    tops = {name.split("/")[0] for pair in operands for name in pair.split()}
    for round in range(30):
        put({f"{top}/a/{n}": b"%d" % n for top in tops for n in range(40)})
        commands = [[PROGRAM, "pack-all", "--copy-others", "--remove", *pair.split()] for pair in operands]
        runs = [subprocess.Popen(command, stdout=subprocess.DEVNULL, stderr=subprocess.DEVNULL) for command in commands]
        assert all(run.wait(timeout=60) in (0, 2) for run in runs)
        left = {(path.name, path.read_text()) for path in Path().rglob("*") if path.is_file()}
        assert left == {(str(n), str(n)) for n in range(40)}, left
