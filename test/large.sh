#!/bin/sh
# Runs the built program, $PROGRAM, on stacks of up to 100,000 outlines.
set -eu

# Prints 10 slices of 100 by 100 squares. Even slices are moved right and down by $1 pixels, and
# slices that are multiples of $2 are left empty, unless that's 0.
stack() {
  awk -v shift="$1" -v skip="$2" 'BEGIN {
    print "{\"image\": {\"width\": 2020, \"height\": 2020, \"slices\": 10,"
    print "\"pixel_um\": 0.5, \"slice_um\": 2}, \"outlines\": ["
    for (slice = 1; slice <= 10; slice++) for (n = 0; n < 10000; n++) {
      if (skip && slice % skip == 0) continue
      moved = slice % 2 ? 0 : shift
      x = 10 + 20 * (n % 100) + moved
      y = 10 + 20 * int(n / 100) + moved
      printf "%s{\"id\": \"n%d\", \"slice\": %d, \"points\": [[%d,%d],[%d,%d],[%d,%d],[%d,%d]]}\n",
        comma, n, slice, x - 9, y - 9, x + 9, y - 9, x + 9, y + 9, x - 9, y + 9
      comma = ","
    }
    print "]}"
  }'
}

# Checks that several tilings of the file `in` each count $1 cells over all their volumes.
# $2 has any other options.
expect_count() {
  for layout in "" "--frame 97x61 --depth 3" "--frame 15x15 --depth 1"; do
    "$PROGRAM" in $layout ${2:-} > out
    counted=$(awk '/^d[0-9]+r/ { sum += $5 } END { print sum }' out)
    [ "$counted" = "$1" ] || { echo "'$layout' counted $counted cells, not $1"; exit 1; }
  done
}

# Skipping slices 4 and 8 cuts each column of squares into three cells.
stack 0 4 > in
expect_count 30000
grep -qx '80,000 outlines, 30,000 cells, 30,000 counted, 20,000 links to review' out
grep -qx "Densities may be too high. Counted cells in slice 1 or at the image's edge: 10,000" out

# Staggered like bricks, the squares all link into one cell that reaches nearly every volume.
stack 10 0 > in
expect_count 1

# Prints rulings that $1 each of the first 5,000 squares in slice $2 and the same one in slice $3.
rulings() {
  awk -v ruling="$1" -v upper="$2" -v lower="$3" 'BEGIN {
    printf "\"%s\": [", ruling
    for (n = 0; n < 5000; n++) printf "%s[\"n%d@%d\", \"n%d@%d\"]", n ? "," : "", n, upper, n, lower
    print "]"
  }'
}

# Each brick shares under a quarter of itself with another, so at 50 percent only joins link them.
echo "{$(rulings join 1 2), $(rulings cut 2 3)}" > answers
expect_count 95000 "--overlap 50 --rulings answers"
[ "$(grep -c ' join$' out) $(grep -c ' cut$' out)" = "5000 5000" ]

# Each brick covers 361 pixels. At 362 they're all specks, but for the 10,000 that are joined.
"$PROGRAM" in --frame 97x61 --depth 3 --overlap 50 --rulings answers --min-pixels 362 > out
grep -qx '100,000 outlines, 5,000 cells, 5,000 counted, 0 links to review, 90,000 specks left out' out
[ "$(grep -c '^n[0-9]*@[0-9]*  *361$' out)" = 90000 ]

# A cut across a column of 100,000 outlines is refused, and the whole chain is printed.
awk 'BEGIN {
  print "{\"image\": {\"width\": 1, \"height\": 1, \"slices\": 100000,"
  print "\"pixel_um\": 1, \"slice_um\": 1}, \"outlines\": ["
  for (slice = 1; slice <= 100000; slice++)
    printf "%s{\"id\": \"a\", \"slice\": %d, \"points\": [[0,0]]}\n", (slice > 1 ? "," : ""), slice
  print "]}"
}' > in
echo '{"cut": [["a@1", "a@100000"]]}' > answers
code=0
"$PROGRAM" in --rulings answers > out 2> err || code=$?
[ "$code" = 1 ]
[ ! -s out ]
[ "$(sed 's/.*one cell: //' err | tr ' ' '\n' | grep -c @)" = 100000 ]
