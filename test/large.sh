#!/bin/sh
# Runs the built program, $PROGRAM, on stacks of up to 100,000 outlines.
set -eu

# Prints 10 slices of 100 by 100 squares. Even slices are moved right and down by $1 pixels, and
# slices that are multiples of $2 are left empty, unless that's 0.
stack() {
  awk -v shift="$1" -v skip="$2" 'BEGIN {
    print "{\"image\": {\"width\": 2020, \"height\": 2020, \"slices\": 10,"
    print "\"pixel_um\": 0.5, \"slice_um\": 2}, \"outlines\": ["
    for (slice = 1; slice <= 10; slice++) for (n = 0; n < 10000; n++) {
      if (skip && slice % skip == 0) continue
      moved = slice % 2 ? 0 : shift
      x = 10 + 20 * (n % 100) + moved
      y = 10 + 20 * int(n / 100) + moved
      printf "%s{\"id\": \"n%d\", \"slice\": %d, \"points\": [[%d,%d],[%d,%d],[%d,%d],[%d,%d]]}\n",
        comma, n, slice, x - 9, y - 9, x + 9, y - 9, x + 9, y + 9, x - 9, y + 9
      comma = ","
    }
    print "]}"
  }'
}

# Checks that several tilings of the file `in` each count $1 cells over all their volumes.
expect_count() {
  for layout in "" "--frame 97x61 --depth 3" "--frame 15x15 --depth 1"; do
    "$PROGRAM" in $layout > out
    counted=$(awk '/^d[0-9]+r/ { sum += $5 } END { print sum }' out)
    [ "$counted" = "$1" ] || { echo "'$layout' counted $counted cells, not $1"; exit 1; }
  done
}

# Skipping slices 4 and 8 cuts each column of squares into three cells.
stack 0 4 > in
expect_count 30000
grep -qx '80,000 outlines, 30,000 cells, 30,000 counted, 20,000 links to review' out

# Staggered like bricks, the squares all link into one cell that reaches nearly every volume.
stack 10 0 > in
expect_count 1
