#!/bin/sh
# A scan is read and written in pieces. This tests that on each kind of input and output.
set -eu
python3 "$(dirname "$0")/make_crown.py" crown 20000
"$PROGRAM" pack crown packed
[ "$(head -c 5 packed | tail -c 1 | od -An -tu1)" -eq 2 ] || { echo "expected version 2"; exit 1; }

echo "a pipe can be packed"
cat crown | "$PROGRAM" pack /dev/stdin piped
"$PROGRAM" unpack piped from_pipe
cmp crown from_pipe

echo "a replaced file keeps its permissions"
mkdir out
echo old > out/private
chmod 600 out/private
"$PROGRAM" unpack --force packed out/private
cmp crown out/private
[ "$(ls -l out/private | cut -c 1-10)" = -rw------- ]

echo "a link is followed"
echo old > out/target
ln -s target out/link
"$PROGRAM" unpack --force packed out/link
[ -L out/link ]
cmp crown out/target

echo "a device is written to"
"$PROGRAM" unpack --force packed /dev/stdout | cmp crown -

echo "a missing folder is an error"
code=0
"$PROGRAM" unpack packed missing/crown || code=$?
[ "$code" = 2 ]

echo "no draft is left behind"
[ "$(echo $(ls -A out))" = "link private target" ]

echo "sizes on either side of each change in the number of runs, blocks or cells come back"
for order in rings shuffled; do
  python3 "$(dirname "$0")/make_crown.py" whole 145000 single $order
  for count in 7998 7999 8192 8193 32768 32769 65536 65537 71999 72000 131073 144000; do
    head -c $((84 + 50 * count)) whole > part
    "$PROGRAM" pack --force part packed
    "$PROGRAM" unpack --force packed restored
    cmp part restored
  done
done
