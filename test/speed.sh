#!/bin/sh
# Usual dice are answered within seconds. Each section times one of the search's shortcuts.
. "$(dirname "$0")/helpers.sh"

box='--shapes d4,d6,d8,d10,d12,d20 --min 0'

# ---- A tight --max

# Keeping to the usual numbers leaves few ways to share the factors out, and they're hard to find.
# Each of these is the most dice of a usual shape, and the lowest --max that allows a new set.
for pair in 31d4:5 24d6:8 20d8:9 18d10:14 17d12:13 14d20:21 12d30:32 9d100:101; do
  dice=${pair%:*}
  enough=${pair#*:}
  expect_exit 0 timeout 5 "$PROGRAM" "$dice" --max "$enough"
  for top in $(seq "${dice#*d}" $((enough - 1))); do
    expect_exit 1 timeout 5 "$PROGRAM" "$dice" --max "$top"
    expect_text out 'Found no new set'
  done
done

# ---- Factors that can't be shared out

# Single digits can't hold all of a d20's factors, on any choice of blanks.
for request in 'd4 d6 d8 d10 d12 d20 --count 14' 'd4 d6 d8 d10 d12 d20 --count 10' \
  '2d20 8d4 8d10 --shapes d4,d6,d8,d10,d12,d20'; do
  expect_exit 1 timeout 2 "$PROGRAM" $request --min 0 --max 9
  expect_text out 'Found no new set'
done

# Whatever keeps the factors from being shared out, it's as quick to find with a full box. In the
# first loop a factor fits on no die. In the second each fits on some, but they can't all be placed.
for pair in 'd20 d6:6' 'd20 d12 d8:9' '2d20 d10:8' 'd30 d8 d6:7' 'd100 d4:20' 'd100 d20 d12:30'; do
  for options in '--count 12' '--count 18 --distinct' '--count 24 --keep doubles'; do
    expect_exit 1 timeout 2 "$PROGRAM" ${pair%:*} 3d4 --max "${pair#*:}" $options $box
    expect_text out 'Found no new set'
  done
done

for request in 'd8 8d10 --max 6 --count 15' '8d20 3d6 --max 10 --count 18' \
  'd4 d6 d8 8d10 d12 --max 7 --count 17' 'd4 8d6 2d12 2d20 --max 10 --count 13' \
  '2d30 2d100 --max 50 --count 8'; do
  expect_exit 1 timeout 2 "$PROGRAM" $request $box
  expect_text out 'Found no new set'
done

# ---- Copies on other blanks

# --distinct doesn't go through the copies that it would leave out.
for dice in 10d6 14d2; do
  expect_exit 0 timeout 3 "$PROGRAM" "$dice" --distinct $box
  expect_text out 'Stopped at 20 sets'
done

expect_exit 1 timeout 3 "$PROGRAM" 5d6 --keep doubles --distinct $box
expect_text out 'The nearest needs --within 0.5.'

# --keep doesn't turn down the same dice again on every choice of blanks.
expect_exit 0 timeout 3 "$PROGRAM" 6d6 --keep doubles,ones $box
expect_text out 'Found 6 new sets'

# ---- --keep ones

# Over 10,000 sets keep a role-playing set's chance of a 1. But the list has millions of failing
# sets ahead of them, which the search has to skip.
role_playing='d4 d6 d8 d10 d12 d20 d100'
for options in '--limit 1' '' '--distinct'; do
  expect_exit 0 timeout 5 "$PROGRAM" $role_playing --keep ones $options
  expect_text out 'Stopped at'
done

# It skips them for other handfuls of role-playing dice too, and on other blanks.
for small in '' d4 d6 '2d4 d6' '3d6 d4'; do
  for large in 'd8 d10 d12 d20 d100' 'd8 d12 2d20 d100' '2d8 2d10 2d12 2d20' 'd10 d12 d20 2d100'; do
    for options in '' --distinct '--within 0.1' '--shapes d6,d8,d12,d20,d100' '--max 100'; do
      expect_exit 0 timeout 5 "$PROGRAM" $small $large --keep ones $options
      expect_text out 'Stopped at 20 sets'
    done
  done
done

# ---- Dice in steps

# Money dice are only 2d6 with more zeros.
for zeros in 000 0000; do
  expect_exit 0 timeout 2 "$PROGRAM" "2x$(seq -s , -f "%g$zeros" 6)"
  expect_text out "1$zeros 3$zeros 4$zeros 5$zeros 6$zeros 8$zeros"
done

# A game is as quick with its faces multiplied, whether by a round number, a prime or many small
# primes. These go up to the largest face that can be entered.
multiplied() {
  for dice in $1; do echo "${dice%d*}x$(seq -s , "$2" "$2" $((${dice#*d} * $2)))"; done
}

for game in '2d6:1000 30030 100000 166657' '24d6:100000 166320' '14d20:49999 50000' \
  '31d4:250000' '9d100:9240 10000' '1d4 1d6 1d8 1d10 1d12 1d20 1d100:500 9240 9973 10000'; do
  for number in ${game#*:}; do
    for options in '' "--min $number" '--distinct --csv'; do
      expect_exit 0 timeout 2 "$PROGRAM" $(multiplied "${game%:*}" "$number") $options
    done
  done
done
