#!/bin/sh
# A scan is read and written in pieces. This tests that on each kind of input and output.
set -eu

expect_version() {
  [ "$(od -An -tu1 -j4 -N1 packed)" -eq "$1" ] || { echo "expected version $1"; exit 1; }
}

python3 "$(dirname "$0")/make_crown.py" crown 20000
"$PROGRAM" pack crown packed
expect_version 2

echo "a pipe can be packed"
cat crown | "$PROGRAM" pack /dev/stdin piped
"$PROGRAM" unpack piped from_pipe
cmp crown from_pipe

echo "a pipe that ends early is only packed with --as-is"
code=0
head -c 500084 crown | "$PROGRAM" pack /dev/stdin cut 2> err || code=$?
[ "$code" = 2 ]
[ ! -e cut ]
grep -q 'incomplete: it has 10000 of the' err
head -c 500084 crown | "$PROGRAM" pack --as-is /dev/stdin cut

echo "a replaced file keeps its permissions"
mkdir out
echo old > out/private
chmod 600 out/private
"$PROGRAM" unpack --force packed out/private
cmp crown out/private
[ "$(ls -l out/private | cut -c 1-10)" = -rw------- ]

echo "a link is followed"
echo old > out/target
ln -s target out/link
"$PROGRAM" unpack --force packed out/link
[ -L out/link ]
cmp crown out/target

echo "a device is written to"
"$PROGRAM" unpack --force packed /dev/stdout | cmp crown -

echo "a missing folder is an error"
code=0
"$PROGRAM" unpack packed missing/crown || code=$?
[ "$code" = 2 ]

echo "no draft is left behind"
[ "$(echo $(ls -A out))" = "link private target" ]

echo "sizes on either side of each change in the number of runs, blocks or cells come back"
round_trip() {
  "$PROGRAM" pack --force --as-is part packed
  "$PROGRAM" unpack --force packed restored
  cmp part restored
}

shuffle_part() {
  python3 - <<'END'
import random

with open("part", "r+b") as file:
    file.seek(84)
    records = list(iter(lambda: file.read(50), b""))
    random.Random(1).shuffle(records)
    file.seek(84)
    file.writelines(records)
END
}

python3 "$(dirname "$0")/make_crown.py" rings 145000 single rings
python3 "$(dirname "$0")/make_crown.py" shuffled 145000 single shuffled
for count in 7998 7999 8192 8193 32768 32769 65536 65537 71999 72000 131073 144000; do
  version=$((count < 7999 ? 1 : 2))
  head -c $((84 + 50 * count)) rings > part
  round_trip
  expect_version $version
  shuffle_part
  round_trip
  expect_version $version

  # The start of a shuffled crown is full of holes, so version 2 mostly gives up on it.
  head -c $((84 + 50 * count)) shuffled > part
  round_trip
done
