#!/usr/bin/env python3
"""Files that earlier programs packed still open. None of them may ever be packed again."""
import hashlib
import os
import subprocess
from pathlib import Path

GOLDEN = Path(__file__).parent.parent / "src" / "golden"

# The first half of each original's SHA-256.
KEPT = {
    # src/archive.tests describes these.
    "version1.trp": "fb36d41cd770665c6e802320cbe9d0c0",
    "version2_grid.trp": "e03a277da41d004532b506166b407fb6",
    "version2_shuffled.trp": "186092da7b18cb02d7b077e9d41b3953",
    "version2_swept.trp": "72e28dbe5531ebd54fbab00552ccb860",

    # These are sloping grids, so that they pack small. Each has several recipes, four bytes at the
    # end, and here and there a bump, a quad that's cut the other way, a new tag or a random normal.
    # 2,099,200 triangles in two blocks, packed before there was a version 2.
    "version1_two_blocks.trp": "ecda5381c6b7c081218c77ce80ee6903",
    # 262,144 triangles in four blocks, each with the most runs that one can have.
    "version2_full_blocks.trp": "508177fee02c58efad84def789195cc9",
    # 33,280 shuffled triangles, in a block of nine runs and two cells of four or five.
    "version2_two_long_cells.trp": "5822d1880e98c1989b8eff66d99c3239",
}

assert sorted(KEPT) == sorted(path.name for path in GOLDEN.iterdir())
for name, expected in KEPT.items():
    print(name, flush=True)
    command = [os.environ["PROGRAM"], "unpack", "--force", GOLDEN / name]

    # A scan goes to a file in pieces, and to a device all at once.
    subprocess.run([*command, "restored"], check=True)
    for restored in Path("restored").read_bytes(), subprocess.check_output([*command, "/dev/stdout"]):
        assert hashlib.sha256(restored).hexdigest()[:32] == expected
