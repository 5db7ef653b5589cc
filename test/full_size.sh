#!/bin/sh
# Packs crowns that another program exported, and checks the recipe, the size and the time.
set -eu
here=$(dirname "$0")

# usage: check TRIANGLES EXPORTER ORDER LEAST_RATIO RECIPE
check() {
  python3 "$here/make_crown.py" crown "$1" "$2" "$3"
  "$PROGRAM" pack --force crown packed
  "$PROGRAM" unpack --force packed restored
  cmp crown restored
  "$PROGRAM" info packed > info
  cat info
  [ $(($(wc -c < packed) * $4)) -le "$(wc -c < crown)" ] || { echo "expected $4 to 1"; exit 1; }
  grep -qF -- "$5" info || { echo "expected the recipe: $5"; exit 1; }
}

# Each exporter's arithmetic has to be matched to the last bit.
expect_no_corrections() {
  grep -qE ' 0\.0[01]  normals' info || { echo "expected no corrections"; exit 1; }
}

check 100000 single rings 14 '(c - a) in single precision, divided by its length'
expect_no_corrections
check 100000 reciprocal rings 14 '(c - a) in single precision, times the reciprocal of its length'
expect_no_corrections
check 100000 double rings 14 'in double precision'
expect_no_corrections
check 100000 zero rings 14 'the same as the normal before'
expect_no_corrections
check 100000 unrounded rings 8 'computed before the corners were rounded'
check 100000 noise rings 3 'normals by recipe'

# The slowest kind of crown has to reopen within a second. This takes the best of several runs, so
# that other work on the machine doesn't count against it.
check 1000000 unrounded shuffled 5 'computed before the corners were rounded'
python3 - <<'END'
import os, subprocess, timeit

command = [os.environ["PROGRAM"], "unpack", "--force", "packed", "restored"]
seconds = min(timeit.repeat(lambda: subprocess.run(command, check=True), number=1, repeat=5))
print(f"reopened in {seconds:.2f} s")
assert seconds < 1
END
