#!/bin/sh
# Packs crowns that another program exported, and checks the recipe, the size and the time.
set -eu
. "$(dirname "$0")/crown_checks.sh"

check 100000 single rings 14 '(c - a) in single precision, divided by its length'
expect_no_corrections
check 100000 reciprocal rings 14 '(c - a) in single precision, times the reciprocal of its length'
expect_no_corrections
check 100000 double rings 14 'in double precision'
expect_no_corrections
check 100000 zero rings 14 'the same as the normal before'
expect_no_corrections
check 100000 unrounded rings 8 'computed before the corners were rounded'
check 100000 noise rings 3 'normals by recipe'

# Unrounded normals are the slowest to reopen.
check 1000000 unrounded shuffled 5 'computed before the corners were rounded'
expect_reopened_within_a_second from_file from_pipe
