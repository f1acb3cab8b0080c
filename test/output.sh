#!/bin/sh
# The built program prints its answers and its help, and exits with 101 if any output is lost.
. "$(dirname "$0")/helpers.sh"

expect_exit 0 "$PROGRAM" 2d6
expect_text out 'totals 2 to 12'
expect_text out '1 3 4 5 6 8'

expect_exit 1 "$PROGRAM" 2d6 --max 7
expect_text out 'Found no new set'

expect_exit 0 "$PROGRAM" --help
for words in usage --keep --within --distinct --csv; do expect_text out "$words"; done

# A report that's lost to a full disk mustn't pass for an answer.
to_full_disk() { "$PROGRAM" "$@" > /dev/full; }

for options in '' '--min 0 --limit 1' '--max 7' '--shapes 1d6' '--count 3' '--max 5' '--shapes d8'; do
  expect_exit 101 to_full_disk 2d6 $options
  expect_text err 'output'
done

expect_exit 101 to_full_disk 2d6 --csv
expect_text err 'output'

# With --csv, a file whose warnings were lost mustn't pass for an answer.
warnings_to_full_disk() { "$PROGRAM" "$@" 2> /dev/full; }

for request in '2d6 --min 0 --limit 1' '2d6 --max 7' '1,1,2 d4 --shapes d2,d6'; do
  expect_exit 101 warnings_to_full_disk $request --csv
done

# A full disk is no loss if there is nothing to write to it.
expect_exit 0 warnings_to_full_disk 2d6 --csv
expect_exit 1 to_full_disk 2d6 --max 7 --csv
