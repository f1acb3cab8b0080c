#!/bin/sh
# The largest requests that can be entered get their answer, or are refused.
. "$(dirname "$0")/helpers.sh"

# ---- The most dice

# The most cubes whose rolls can be counted. Any 1 to 12 pairs of them can be Sicherman's.
expect_exit 0 "$PROGRAM" 24d6
expect_text out 'Found 12 new sets'

# The most dice of other shapes, with the lowest --min.
for dice in 62d2 14d20 9d100 2d120; do
  expect_exit 0 "$PROGRAM" "$dice" --min -1000000
  expect_text out 'Stopped at 20 sets'
done

expect_exit 2 "$PROGRAM" 1000000d1000000
expect_text err 'too large'

# ---- The widest dice

# The widest die, with the most factors to try.
expect_exit 1 "$PROGRAM" -1000000,0,1,1000000
expect_text out 'Left unsplit: U1'

# Floating point picks the factors to try. It has to find them all in the widest dice, whether
# those are even or lopsided.
expect_exit 1 "$PROGRAM" -1000000,1000000
expect_text out '= x^-1000000 * C256 * C1280 * C6400 * C32000 * C160000 * C800000 * C4000000'
expect_text out 'none is left unsplit'

expect_exit 1 "$PROGRAM" 0,999983
expect_text out '= 1 * C2 * C1999966'
expect_text out 'none is left unsplit'

# Alone, a wide die with two faces is only a coin in large steps. Beside a small coin it's factored
# at full width.
expect_exit 1 "$PROGRAM" -1000000,1000000 0,1 --shapes 1d2
expect_text out '= x^-1000000 * C2 * C256 * C1280 * C6400 * C32000 * C160000 * C800000 * C4000000'
expect_text out 'none is left unsplit'

expect_exit 1 "$PROGRAM" 0,999983 0,1 --shapes 1d2
expect_text out '= 1 * C2^2 * C1999966'
expect_text out 'none is left unsplit'

# A lopsided die, with ten thousand faces for each of two numbers and one for each of two others.
expect_exit 1 "$PROGRAM" "$(yes 0,524288 | head -n 10000 | tr '\n' ,)1,524289"
expect_text out '= 1 * C1048576 * U1'
expect_text out 'U1 = 10000 + x'

# ---- The most shapes

# A box may have as many shapes as fit on a command line.
shapes=$(seq -f 'd%g' 2 150000 | xargs -n 10000 | tr ' ' , | sed 's/^/--shapes /')
expect_exit 0 "$PROGRAM" 2d6 $shapes
expect_text out 'Stopped at 20 sets'
expect_exit 1 timeout 20 "$PROGRAM" 2d101 3d103 --count 1 $shapes
expect_text out 'multiply to a multiple of'

# --distinct doesn't go through the copies on all of those shapes.
expect_exit 0 timeout 5 "$PROGRAM" 2d6 --distinct $shapes
expect_text out 'Found 9 new sets'

# ---- The largest files

# The most dice, and a die with a great many faces, reach the file whole.
expect_size() {
  size="$(wc -l < out) $(tr , '\n' < out | wc -l)"
  [ "$size" = "$1 $2" ] || { echo "expected $1 lines and $2 cells, but got $size"; exit 1; }
}

expect_exit 0 timeout 5 "$PROGRAM" 62d2 --min -1000000 --limit 1000 --csv
expect_size 62000 248000
expect_text err 'Stopped at 1,000 sets'

expect_exit 0 timeout 5 "$PROGRAM" d2 --shapes d1000000 --csv
expect_size 1 1000002
