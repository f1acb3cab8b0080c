# redice

redice finds new numbers to write on blank dice, so that they roll every total with exactly the chance that your usual dice do. You can then play your usual games with unusual dice. It also shows what does change, such as the chance of doubles.

## Finding dice
Build the program, and name your usual dice:

```
$ stet build -o tmp/redice
$ tmp/redice 2d6
Original: totals 2 to 12, in 36 rolls
  2d6   1 2 3 4 5 6

Totals = x^2 + 2x^3 + 3x^4 + 4x^5 + 5x^6 + 6x^7 + 5x^8 + 4x^9 + 3x^10 + 2x^11 + x^12
       = x^2 * C2^2 * C3^2 * C6^2
  C2 = 1 + x
  C3 = 1 + x + x^2
  C6 = 1 - x + x^2
Every factor is cyclotomic, and none is left unsplit.

New sets of 2 dice from d6, numbered from 1 up:

Set 1
  d6    1 2 2 3 3 4
  d6    1 3 4 5 6 8
    doubles         1/9 (11.1%), down from 1/6 (16.7%)
    at least one 1  11/36 (30.6%), as before

Found 1 new set, with exactly the original chance of every total.
```

Write the numbers under "Set 1" on two blank cubes, and they roll the same totals as 2d6. The lines from "Totals" on are the working, which you can skip. There `3x^4` means that three rolls total 4. The program splits that sum into factors, such as the cyclotomic polynomial `C6`, and shares them out among your blanks.

You can write dice as `d6`, `2d6` or `0..9`, as a list of faces such as `1,2,2,3`, or as several alike, such as `4x-1,0,1`.

| Option | Meaning | Default |
|-|-|-|
| `--shapes d4,d6,1d12` | Your blanks: here any number of d4s and d6s, and one d12 | the original shapes |
| `--count N` | How many dice a new set has | as many as the original |
| `--min N` | The lowest number allowed on a face | 1, or the original's if lower |
| `--max N` | The highest number allowed on a face | none |
| `--keep doubles,alike,ones` | Show only sets that keep the chances that you name: doubles, all alike, or at least one 1 | none |
| `--within P` | Let each kept chance differ by up to P percentage points, from 0 to 100 | 0 |
| `--distinct` | Leave out copies of the original, and show each other set once, on the fewest faces | off |
| `--limit N` | The most sets to print | 20 |
| `--csv` | Print only a line for each die, for a spreadsheet or a label maker | off |

A copy is a set with the same dice on other blanks, such as a d12 that shows 1 to 6 twice in place of a d6. If no set is near enough for `--keep`, the last line tells you the least `--within` that would show one.

Monopoly needs doubles as well as totals, so this asks for sets that keep them. Each line of the CSV has a set's number, a die's shape and its faces in order. Any warnings go to standard error.

```
$ tmp/redice 2d6 --min 0 --keep doubles --csv
1,d6,0,2,3,4,5,7
1,d6,2,3,3,4,4,5
```

The program exits with 0 if it lists a set, 1 if it has none to show, 2 if it refuses the request, and 101 if its output couldn't be written.

## Limits
- **Leave out thousands separators.** `1,000` is refused, as is any face after a comma that has three digits and begins with 0. But `1,500` is read as two faces, 1 and 500.
- **Put no space in `--shapes`.** `2d6 --shapes d12 d6` is refused, but `--shapes d12 d6 2d6` is read as three original dice.
- **Irregular dice may have sets that are missed.** A factor that isn't cyclotomic is left unsplit, so any set that needs a part of it isn't found. The report tells you when it has left one, as it does for `1,1,2,4`.
- **Rolls are counted in 64 bits,** which is enough for 24d6 or 9d100. A request is refused if the original or a new set has more rolls than that. Numbers go up to a million either side of 0.
- **`--keep` is slow if few sets pass,** because it tries them in order. `8d8 --keep doubles --min 0` takes about half a minute, and larger requests can be too slow to wait for. Without it, usual game dice take under a second, though a dozen or more with a very tight `--max` can take minutes.
- **Very large dice can take minutes, and gigabytes of memory,** as d720 and d50000 do. The program doesn't warn you.

## What's proved, and what's only tested
The search isn't proved, so each set is **checked on every run** before it's offered to you. A wrong one would stop the program before any set was printed.

These things are **proved** about your request, as the program read it:
- Every offered set has exactly the original chance of every total. It has as many dice as you asked for, fits your blanks and keeps to your limits.
- No offered set is your original, or another offer with its dice in a different order. With `--distinct`, none is a copy of either. With `--keep`, each keeps those chances as closely as `--within` asks.
- The report's text has the first offers, as many as `--limit` allows, with exactly their shapes and faces. It ends with "Stopped" if the search found more, and with "Found" if it didn't.
- A run with `--csv` that exits with 0 has printed a line for each die of those offers, and nothing else on standard output.
- The fractions that are worked out for doubles, "all alike" and "at least one 1" are exact.
- If the program decides that you have too few blanks, or that `--min` is too high or `--max` too low, then no dice at all meet your request.
- If it works out that the nearest set needs a larger `--within`, then some set does pass with that figure, and fails with a tenth less.

Everything else is **only tested**. That includes these things:
- Your command line is read correctly, and bad requests are refused.
- The search finishes, and misses no set unless a factor is unsplit. The tests compare it with a slow model that uses no factors, on usual games and on small random requests.
- The printed factors are right, and every unsplit one is disclosed.
- The rest of the text is right, including the percentages, the warnings and the reason that you're given when there's no set.
- The usual report reaches your terminal, and you're told if any output is lost.

To run the proofs and the tests, use `stet prove` and `stet test --scripts`. NOTES.md lists the rules that a change has to keep.

## The code
The modules are in src/. `main` takes a request through these stages:
1. `arguments` reads the command line into a `request`, with the help of `notation`.
2. `factoring` factors the totals, using `polynomial` and `cyclotomic`. It works in the dice's common step, which `scaling` finds, so 10,20,30 is factored as 0,1,2.
3. `search` proposes sets. `patterns` finds the possible dice, `ranking` orders them, `blanks` chooses blanks, `groupings` gives each blank a pattern, and `placements` chooses the numbers that the dice count from. Two modules only save time: `sharing` sees early that there's no grouping, and `ones` skips groupings that would fail `--keep ones`.
4. `offers` judges each set, using `totals`, `effects`, `tolerance` and `copies`.
5. `report` or `csv` writes the answer.

Claims are beside the code that they describe, and all of the lemmas are in src/proofs/. A module's tests are in its .tests file, and those of the whole command are in src/command/, with a file for each subject. For the tests, `draws` makes random requests, `model` says which sets they allow, and `printout` reads a report back. The scripts in test/ try the built program's output, limits and speed.
