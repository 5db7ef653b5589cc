#!/bin/sh
# Does what full_size.sh does, for crowns that are meshed cube by cube. Those go to version 1.
set -eu
. "$(dirname "$0")/crown_checks.sh"

check 100000 single cubes 15 '(c - a) in single precision, divided by its length'
expect_no_corrections
check 1000000 unrounded cubes 8 'computed before the corners were rounded'
expect_reopened_within_a_second from_file
