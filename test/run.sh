#!/bin/sh
# Tests the output and exit codes of the built program, $PROGRAM. It runs in an empty folder.
set -eu

# Runs a command, saves what it prints in the files out and err, and checks its exit code.
expect_exit() {
  expected_code=$1
  shift
  code=0
  "$@" > out 2> err || code=$?
  if [ "$code" != "$expected_code" ]; then
    echo "$*: expected exit code $expected_code, but got $code: $(cat err)"
    exit 1
  fi
}

expect_text() {
  grep -qF -- "$2" "$1" || { echo "expected '$2' in $1, but got: $(cat "$1")"; exit 1; }
}

expect_exit 0 "$PROGRAM" 2d6
expect_text out 'totals 2 to 12'
expect_text out '1 3 4 5 6 8'

expect_exit 1 "$PROGRAM" 2d6 --max 7
expect_text out 'Found no new set'

# The most cubes whose rolls can be counted. Any 1 to 12 pairs of them can be Sicherman's.
expect_exit 0 "$PROGRAM" 24d6
expect_text out 'Found 12 new sets'

for dice in 62d2 14d20 9d100 2d120; do
  expect_exit 0 "$PROGRAM" "$dice" --min -1000000
  expect_text out 'Stopped at 20 sets'
done

# The widest die, with the most factors to try.
expect_exit 1 "$PROGRAM" -1000000,0,1,1000000
expect_text out 'Left unsplit: U1'

# Floating point picks the factors to try. It has to find them all in the widest dice, whether
# those are even or lopsided.
expect_exit 1 "$PROGRAM" -1000000,1000000
expect_text out '= x^-1000000 * C256 * C1280 * C6400 * C32000 * C160000 * C800000 * C4000000'
expect_text out 'none is left unsplit'

expect_exit 1 "$PROGRAM" 0,999983
expect_text out '= 1 * C2 * C1999966'
expect_text out 'none is left unsplit'

# Alone, those two are only coins in large steps. Beside a small coin they're factored at full width.
expect_exit 1 "$PROGRAM" -1000000,1000000 0,1 --shapes 1d2
expect_text out '= x^-1000000 * C2 * C256 * C1280 * C6400 * C32000 * C160000 * C800000 * C4000000'
expect_text out 'none is left unsplit'

expect_exit 1 "$PROGRAM" 0,999983 0,1 --shapes 1d2
expect_text out '= 1 * C2^2 * C1999966'
expect_text out 'none is left unsplit'

expect_exit 1 "$PROGRAM" "$(yes 0,524288 | head -n 10000 | tr '\n' ,)1,524289"
expect_text out '= 1 * C1048576 * U1'
expect_text out 'U1 = 10000 + x'

expect_exit 2 "$PROGRAM" 1000000d1000000
expect_text err 'too large'

expect_exit 0 "$PROGRAM" --help
for words in usage --keep --within --distinct --csv; do expect_text out "$words"; done

# A report that's lost to a full disk mustn't pass for an answer.
to_full_disk() { "$PROGRAM" "$@" > /dev/full; }

for options in '' '--min 0 --limit 1' '--max 7' '--shapes 1d6' '--count 3' '--max 5' '--shapes d8'; do
  expect_exit 101 to_full_disk 2d6 $options
  expect_text err 'output'
done

expect_exit 101 to_full_disk 2d6 --csv
expect_text err 'output'

# Nor must a file whose warnings were lost. With nothing to write there, a full disk is no loss.
warnings_to_full_disk() { "$PROGRAM" "$@" 2> /dev/full; }

for request in '2d6 --min 0 --limit 1' '2d6 --max 7' '1,1,2 d4 --shapes d2,d6'; do
  expect_exit 101 warnings_to_full_disk $request --csv
done

expect_exit 0 warnings_to_full_disk 2d6 --csv
expect_exit 1 to_full_disk 2d6 --max 7 --csv

# Keeping to the usual numbers leaves few ways to share the factors out, and they're hard to find.
# Each of these is the most dice of a usual shape, and the lowest --max that allows a new set.
for pair in 31d4:5 24d6:8 20d8:9 18d10:14 17d12:13 14d20:21 12d30:32 9d100:101; do
  dice=${pair%:*}
  enough=${pair#*:}
  expect_exit 0 timeout 5 "$PROGRAM" "$dice" --max "$enough"
  for top in $(seq "${dice#*d}" $((enough - 1))); do
    expect_exit 1 timeout 5 "$PROGRAM" "$dice" --max "$top"
    expect_text out 'Found no new set'
  done
done

# A box may have as many shapes as fit on a command line.
shapes=$(seq -f 'd%g' 2 150000 | xargs -n 10000 | tr ' ' , | sed 's/^/--shapes /')
expect_exit 0 "$PROGRAM" 2d6 $shapes
expect_text out 'Stopped at 20 sets'
expect_exit 1 timeout 20 "$PROGRAM" 2d101 3d103 --count 1 $shapes
expect_text out 'multiply to a multiple of'

# Nobody waits for copies that --distinct would leave out.
expect_exit 0 timeout 5 "$PROGRAM" 2d6 --distinct $shapes
expect_text out 'Found 9 new sets'

box='--shapes d4,d6,d8,d10,d12,d20 --min 0'
for dice in 10d6 14d2; do
  expect_exit 0 timeout 3 "$PROGRAM" "$dice" --distinct $box
  expect_text out 'Stopped at 20 sets'
done

expect_exit 1 timeout 3 "$PROGRAM" 5d6 --keep doubles --distinct $box
expect_text out 'The nearest needs --within 0.5.'

# Nor for --keep to turn down the same dice on every choice of blanks.
expect_exit 0 timeout 3 "$PROGRAM" 6d6 --keep doubles,ones $box
expect_text out 'Found 6 new sets'

# The most dice, and a die with a great many faces, reach the file whole.
expect_size() {
  size="$(wc -l < out) $(tr , '\n' < out | wc -l)"
  [ "$size" = "$1 $2" ] || { echo "expected $1 lines and $2 cells, but got $size"; exit 1; }
}

expect_exit 0 timeout 5 "$PROGRAM" 62d2 --min -1000000 --limit 1000 --csv
expect_size 62000 248000
expect_text err 'Stopped at 1,000 sets'

expect_exit 0 timeout 5 "$PROGRAM" d2 --shapes d1000000 --csv
expect_size 1 1000002

# Over 10,000 sets keep a role-playing set's chance of a 1, but millions that don't come first.
role_playing='d4 d6 d8 d10 d12 d20 d100'
for options in '--limit 1' '' '--distinct'; do
  expect_exit 0 timeout 5 "$PROGRAM" $role_playing --keep ones $options
  expect_text out 'Stopped at'
done

# Nor does a member wait with any other handful of those dice, or with other blanks.
for small in '' d4 d6 '2d4 d6' '3d6 d4'; do
  for large in 'd8 d10 d12 d20 d100' 'd8 d12 2d20 d100' '2d8 2d10 2d12 2d20' 'd10 d12 d20 2d100'; do
    for options in '' --distinct '--within 0.1' '--shapes d6,d8,d12,d20,d100' '--max 100'; do
      expect_exit 0 timeout 5 "$PROGRAM" $small $large --keep ones $options
      expect_text out 'Stopped at 20 sets'
    done
  done
done

# Single digits can't hold all of a d20's factors, on any choice of blanks.
for request in 'd4 d6 d8 d10 d12 d20 --count 14' 'd4 d6 d8 d10 d12 d20 --count 10' \
  '2d20 8d4 8d10 --shapes d4,d6,d8,d10,d12,d20'; do
  expect_exit 1 timeout 2 "$PROGRAM" $request --min 0 --max 9
  expect_text out 'Found no new set'
done

# Whatever keeps the factors from being shared out, it's as quick to find with a full box. In the
# first loop a factor fits on no die. In the second each fits on some, but they can't all be placed.
for pair in 'd20 d6:6' 'd20 d12 d8:9' '2d20 d10:8' 'd30 d8 d6:7' 'd100 d4:20' 'd100 d20 d12:30'; do
  for options in '--count 12' '--count 18 --distinct' '--count 24 --keep doubles'; do
    expect_exit 1 timeout 2 "$PROGRAM" ${pair%:*} 3d4 --max "${pair#*:}" $options $box
    expect_text out 'Found no new set'
  done
done

for request in 'd8 8d10 --max 6 --count 15' '8d20 3d6 --max 10 --count 18' \
  'd4 d6 d8 8d10 d12 --max 7 --count 17' 'd4 8d6 2d12 2d20 --max 10 --count 13' \
  '2d30 2d100 --max 50 --count 8'; do
  expect_exit 1 timeout 2 "$PROGRAM" $request $box
  expect_text out 'Found no new set'
done

# Money dice are only 2d6 with more zeros.
for zeros in 000 0000; do
  expect_exit 0 timeout 2 "$PROGRAM" "2x$(seq -s , -f "%g$zeros" 6)"
  expect_text out "1$zeros 3$zeros 4$zeros 5$zeros 6$zeros 8$zeros"
done

# So is any game with its faces multiplied, whether by a round number, a prime or many small primes.
# These go up to the largest face that can be entered.
multiplied() {
  for dice in $1; do echo "${dice%d*}x$(seq -s , "$2" "$2" $((${dice#*d} * $2)))"; done
}

for game in '2d6:1000 30030 100000 166657' '24d6:100000 166320' '14d20:49999 50000' \
  '31d4:250000' '9d100:9240 10000' '1d4 1d6 1d8 1d10 1d12 1d20 1d100:500 9240 9973 10000'; do
  for number in ${game#*:}; do
    for options in '' "--min $number" '--distinct --csv'; do
      expect_exit 0 timeout 2 "$PROGRAM" $(multiplied "${game%:*}" "$number") $options
    done
  done
done
