#!/bin/sh
# Does what full_size.sh does, for crowns that are meshed cube by cube. Those go to version 1.
set -eu
. "$(dirname "$0")/crown_checks.sh"

check 100000 single cubes 15 '(c - a) in single precision, divided by its length'
expect_no_corrections

echo "a recipe that only suits the start of a run doesn't win"
python3 "$here/make_crown.py" crown 30000 single cubes
python3 - <<'END'
with open("crown", "r+b") as file:
    for index in range(4096):
        file.seek(84 + 50 * index)
        file.write(bytes(12))
END
check_crown cubes 10 '(b - a) x (c - a) in single precision, divided by its length'
if grep -q 'the same as' from_file.info; then echo "expected no other recipe"; exit 1; fi

check 1000000 unrounded cubes 8 'computed before the corners were rounded'
expect_reopened_within_a_second from_file
