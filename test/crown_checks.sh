# Functions for the scripts that pack full-size crowns. Each crown is packed from a file, and from a
# pipe, which always goes to version 1.
here=$(dirname "$0")

# usage: check TRIANGLES EXPORTER ORDER LEAST_RATIO RECIPE
check() {
  python3 "$here/make_crown.py" crown "$1" "$2" "$3"
  check_crown "$3" "$4" "$5"
}

# usage: check_crown ORDER LEAST_RATIO RECIPE
check_crown() {
  "$PROGRAM" pack --force crown from_file
  cat crown | "$PROGRAM" pack --force /dev/stdin from_pipe
  expect_version from_pipe 1
  if [ "$1" = cubes ]; then expect_version from_file 1; else expect_version from_file 2; fi
  for packed in from_file from_pipe; do
    "$PROGRAM" unpack --force $packed restored
    cmp crown restored
    "$PROGRAM" info $packed > $packed.info
    cat $packed.info
    [ $(($(wc -c < $packed) * $2)) -le "$(wc -c < crown)" ] || { echo "expected $2 to 1"; exit 1; }
    grep -qF -- "$3" $packed.info || { echo "expected the recipe: $3"; exit 1; }
  done
}

expect_version() {
  [ "$(od -An -tu1 -j4 -N1 "$1")" -eq "$2" ] || { echo "expected $1 in version $2"; exit 1; }
}

# Each exporter's arithmetic has to be matched to the last bit.
expect_no_corrections() {
  for info in from_file.info from_pipe.info; do
    grep -qE ' 0\.0[01]  normals' $info || { echo "expected no corrections"; exit 1; }
  done
}

# This takes the best of several runs, so that other work on the machine doesn't count against it.
expect_reopened_within_a_second() {
  python3 - "$@" <<'END'
import os, subprocess, sys, timeit

for packed in sys.argv[1:]:
    command = [os.environ["PROGRAM"], "unpack", "--force", packed, "restored"]
    seconds = min(timeit.repeat(lambda: subprocess.run(command, check=True), number=1, repeat=5))
    print(f"{packed} reopened in {seconds:.2f} s")
    assert seconds < 1
END
}
