#!/usr/bin/env python3
"""Round-trips large files that are nothing like a crown, where a slow path would show."""
import os
import random
import struct
import subprocess

COUNT = 300_000


def triangles(corners_of):
    return b"".join(struct.pack("<12x9f2x", *corners_of(i)) for i in range(COUNT))


random.seed(1)
shapes = {
    "a fan around one vertex": triangles(lambda i: (0, 0, 0, i, 1, 0, i + 1, 1, 0)),
    "pages on one spine": triangles(lambda i: (i % 2, 0, 0, 1 - i % 2, 0, 0, 0, i, 1)),
    "one triangle, over and over": triangles(lambda i: (0, 0, 0, 1, 0, 0, 0, 1, 0)),
    "nothing shared": triangles(lambda i: (i, 0, 0, i, 1, 0, i, 0, 1)),
    "a tangle on 64 points": triangles(lambda i: [random.randrange(4) for _ in range(9)]),
    "noise": random.randbytes(50 * COUNT),
    "more zeros than one block holds": bytes(50 * (2**21 + 1) + 7),
}

for name, records in shapes.items():
    print(name, flush=True)
    original = bytes(84) + records
    with open("original", "wb") as file:
        file.write(original)
    for arguments in ["pack", "original", "packed"], ["unpack", "packed", "restored"]:
        subprocess.run([os.environ["PROGRAM"], *arguments, "--force"], check=True, timeout=30)
    with open("restored", "rb") as file:
        assert file.read() == original
    print(f"  {len(original):,} bytes packed into {os.path.getsize('packed'):,}")
