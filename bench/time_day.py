"""Packs and unpacks each crown in a folder by a run of its own, and prints what that took.

usage: time_day.py FOLDER PROGRAM...

To fill the folder, run this in it:
    gcc -O2 -ffp-contract=off .../bench/make_day.c -lm -o make_day && ./make_day
"""
import collections
import glob
import os
import subprocess
import sys
import time

ROUNDS = 3


def run(*command):
    """Returns the milliseconds that a command took, and the megabytes that it peaked at."""
    start = time.perf_counter()
    _, status, usage = os.wait4(os.posix_spawn(command[0], command, os.environ), 0)
    assert status == 0, command
    return 1000 * (time.perf_counter() - start), usage.ru_maxrss / 1024


def measure(program, crown):
    packed, restored = crown + ".packed", crown + ".restored"
    pack_ms, pack_mb = run(program, "pack", crown, packed)
    unpack_ms, unpack_mb = run(program, "unpack", packed, restored)
    subprocess.run(["cmp", crown, restored], check=True)
    size = os.path.getsize(packed)
    os.remove(packed)
    os.remove(restored)
    return pack_ms, unpack_ms, pack_mb, unpack_mb, size, os.path.getsize(crown)


def main(folder, *programs):
    rows = collections.defaultdict(list)
    for crown in sorted(glob.glob(folder + "/*.tri")):
        kind = ("shuffled" if "shuffled" in crown else "swept") + (
            ", unrounded" if "recipe4" in crown else "")
        for program in programs:
            best = [min(column) for column in zip(*(measure(program, crown) for _ in range(ROUNDS)))]
            rows[program, kind].append(best)
            rows[program, "all"].append(best)
    for (program, kind), crowns in sorted(rows.items()):
        pack_ms, unpack_ms, pack_mb, unpack_mb, packed, original = zip(*crowns)
        print(f"{program} {kind:20} {len(crowns):2} files {sum(original) / 1e6:4.0f} MB:"
              f" pack {sum(pack_ms):5.0f} ms {max(pack_mb):4.0f} MB,"
              f" unpack {sum(unpack_ms):5.0f} ms {max(unpack_mb):4.0f} MB,"
              f" {sum(original) / sum(packed):5.2f} to 1")


if __name__ == "__main__":
    main(*sys.argv[1:]) if len(sys.argv) > 2 else sys.exit(__doc__)
