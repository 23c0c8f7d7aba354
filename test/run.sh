#!/bin/sh
# Tests the output and exit codes of the built program, $PROGRAM. It runs in an empty folder.
set -eu

# Runs a command, saves what it prints in the files out and err, and checks its exit code.
expect_exit() {
  expected_code=$1
  shift
  code=0
  "$@" > out 2> err || code=$?
  if [ "$code" != "$expected_code" ]; then
    echo "$*: expected exit code $expected_code, but got $code: $(cat err)"
    exit 1
  fi
}

expect_text() {
  grep -qF -- "$2" "$1" || { echo "expected '$2' in $1, but got: $(cat "$1")"; exit 1; }
}

cat > in <<'END'
{"image": {"width": 20, "height": 10, "slices": 1, "pixel_um": 1, "slice_um": 5},
 "outlines": [{"id": "a", "slice": 1, "points": [[8, 2], [12, 2], [10, 6]]}]}
END
expect_exit 0 "$PROGRAM" in --frame 10x10
expect_text out 'd1r1c1  0-9    0-9  1           1   500        2000000'
expect_text out 'd1r1c2  10-19  0-9  1           0   500              0'

echo '{' > broken
expect_exit 1 "$PROGRAM" broken

expect_exit 2 "$PROGRAM" missing
expect_text err 'no such file or folder'

if [ -c /dev/full ]; then
  expect_exit 3 sh -c '"$PROGRAM" in > /dev/full'
  expect_text err 'the output is incomplete'
fi

expect_exit 0 "$PROGRAM" --help
expect_text out usage
