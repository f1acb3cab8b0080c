# redice

Finds new face numbers for blank dice that roll every total with exactly the chance that your usual dice do. It writes the totals as a polynomial, divides out its cyclotomic factors, and shares them out among the blanks in every way that works.

    stet build -o tmp/redice

```
$ tmp/redice 2d6
Original: totals 2 to 12, in 36 rolls
  2d6   1 2 3 4 5 6

Totals = x^2 + 2x^3 + 3x^4 + 4x^5 + 5x^6 + 6x^7 + 5x^8 + 4x^9 + 3x^10 + 2x^11 + x^12
       = x^2 * C2^2 * C3^2 * C6^2
  C2 = 1 + x
  C3 = 1 + x + x^2
  C6 = 1 - x + x^2
Every factor is cyclotomic, and none is left unsplit.

New sets of 2 dice from d6, numbered from 1 up:

Set 1
  d6    1 2 2 3 3 4
  d6    1 3 4 5 6 8
    doubles         1/9 (11.1%), down from 1/6 (16.7%)
    at least one 1  11/36 (30.6%), as before

Found 1 new set, with exactly the original chance of every total.
```

`3x^4` means that three rolls total 4. `C6` is the sixth cyclotomic polynomial. Factors that are left unsplit are named `U1`, `U2` and so on.

## Asking for dice
Write the original dice as `d6`, `2d6`, `0..9`, a list of faces such as `1,2,2,3`, or several alike as `4x-1,0,1`.

Write numbers without thousands separators. `1,000` is refused, as is any face after a comma that has three digits and begins with 0. But `1,500` can't be told from a list, so it's two faces, 1 and 500.

| Option | Meaning | Default |
|-|-|-|
| `--shapes d4,d6,1d12` | Your blanks: here any number of d4s and d6s, and one d12 | the original shapes |
| `--count N` | How many dice a new set has | as many as the original |
| `--min N` | The lowest number allowed on a face | 1, or the original's if lower |
| `--max N` | The highest number allowed on a face | none |
| `--keep doubles,alike,ones` | Show only sets that keep the original chance of each that you name: doubles, all alike, at least one 1 | none |
| `--within P` | Let each kept chance differ by up to P percentage points, from 0 to 100 with at most one decimal | 0 |
| `--distinct` | Leave out copies of the original, and show each other set once, on the fewest faces | off |
| `--limit N` | The most sets to print, counting only those that pass | 20 |
| `--csv` | Print only a line for each die, for a spreadsheet or a label maker | off |

Shapes are joined by commas, with no spaces. `2d6 --shapes d12 d6` is refused, since the `d6` could be a shape or a third die. That slip isn't caught if `--shapes` comes before all the dice: `--shapes d12 d6 2d6` is read as three original dice.

    tmp/redice 2d6 --shapes d4,d6,d9,1d12 --max 9    # other shapes, with single digits
    tmp/redice d20 --shapes d4,d10 --count 2 --min 0 # two dice in place of one
    tmp/redice 1,1,2,4 d4                            # leaves a factor unsplit, and says so

Two sets are copies if their dice pair off so that the two in each pair show every number with the same chance, as a d6 does with a d12 that shows 1 to 6 twice.

Monopoly needs doubles as well as totals. These blanks allow 179 sets, and two really new ones keep doubles:

```
$ tmp/redice 2d6 --min 0 --shapes d4,d6,d8,d9,d10,d12,d18,d20 --keep doubles --distinct
...
New sets of 2 dice from d4, d6, d8, d9, d10, d12, d18, d20, numbered from 0 up, keeping doubles, without copies:

Set 1
  d6    0 2 3 4 5 7
  d6    2 3 3 4 4 5
    doubles         1/6 (16.7%), as before
    at least one 1  never, down from 11/36 (30.6%)

Set 2
  d4    2 2 5 5
  d18   0 1 1 2 2 2 3 3 3 4 4 4 5 5 5 6 6 7
    doubles         1/6 (16.7%), as before
    at least one 1  1/9 (11.1%), down from 11/36 (30.6%)

Found 2 new sets, with exactly the original chance of every total.
```

If no set is near enough, the last line gives the least `--within` that would show one.

It exits with 0 if it found a new set that passes, 1 if it found none, 2 if it refused the request, and 101 if the report couldn't be written.

Numbers that you enter go up to a million either side of 0. Counts are exact in 64 bits, which is enough for 24d6 or 9d100. A request is refused if the original dice have more rolls than that, or a new set does, as with `24d6 --shapes d6,d12`.

## Time and memory
Usual game dice take under a second, and so do the same dice with every face multiplied by one number, such as `2x10000,20000,30000,40000,50000,60000`. But the search grows quickly with the number of factors. 3d120 takes seconds, `0,3465 d2` and 10d60 take up to half a minute, and d720 can take longer. So can factoring a die with tens of thousands of faces. A dozen or more dice from many shapes, with a `--max` that only just allows a set or only just doesn't, can take minutes.

**Very large dice can take gigabytes of memory,** as d720 and d50000 do, and the program doesn't warn you.

`--keep` has to try the sets in order until enough of them pass, so it's slow if those are rare or come late. `4d100 --keep doubles` and `2d6 --min -1000000 --keep doubles` take several seconds. `8d8 --keep doubles --min 0` and `3x1000,2000,3000,4000,5000,6000 --keep doubles` take half a minute or more, and `9d100 --keep doubles,alike,ones` is too slow to wait for. If every die has to count from 1, `--keep ones` skips most of the sets that would fail, so `d4 d6 d8 d10 d12 d20 d100 --keep ones` answers at once. That doesn't help if no set passes, or with a percentile pair that counts from 0.

The sets that `--keep` turns down take no memory, however long you wait. Each of those searches needs a few megabytes. Memory goes to the sets that you're shown, the possible dice, and the ways of sharing out the factors that were found to lead nowhere.

## Making stickers
With `--csv`, each line has a set's number, a die's shape, and its faces from lowest to highest. The sets and their dice are those of the usual report, in the same order, and dice that are alike get a line each.

```
$ tmp/redice 2d6 --csv > stickers.csv
$ cat stickers.csv
1,d6,1,2,2,3,3,4
1,d6,1,3,4,5,6,8
```

Nothing else goes into the file, and it's empty if there's no set. Standard error tells you if a factor was left unsplit, if `--limit` cut the list short, or why there's no set. The exit code is the usual report's.

## What's proved, and what's tested
The search isn't proved. Each set that it finds is **checked on every run** before it's offered to you, and one with the wrong totals, blanks or numbers would stop the program before any set was printed. It's **proved** that a set is offered only if:
- every total has exactly its original chance, counted from the faces with no use of the factors
- it has the number of dice that you asked for, each with as many faces as one of your blanks, and it uses no more blanks of a shape than you have
- every number is within your limits
- each chance that `--keep` names is no further from the original's than `--within`, compared exactly
- with `--distinct`, it isn't a copy of the original or of another offer.

It's also proved that the same dice are never offered twice in another order, and that your original is never offered. A die is kept as the sorted list of its faces, which is checked at run time, so it can't have a negative count of a label or be written in two ways.

Three things are only **tested**, and the proofs say nothing about them:
- that your command line is read correctly. The proofs are about the request as it was read.
- that the search finds every set. So "Found 2 new sets", "Found no new set" and "The nearest needs" are proved only of the sets that it found.
- that the usual report reaches your terminal, and that you're told if any output is lost.

With those gaps, these are **proved** too:

| Proved | Only tested |
|-|-|
| The usual report lists the first offers, as many as `--limit` allows, each under its number and with exactly its shapes and faces. | The layout, and the rest of the text. |
| With `--csv`, a run that exits with 0 has printed exactly a line for each die of those same offers: its set's number, its shape and its faces. The dice are in the usual report's order, and there's nothing but digits, `-`, `d`, commas and newlines. | That smaller shapes come first, and all that goes to standard error, including "Stopped". |
| With `--csv`, standard output is empty if there's no set, or if your dice or options are refused. | The same for a command line that can't be parsed, as with an unknown option or `--count 0`. |
| The usual report ends with "Stopped" if there are more offers than `--limit`, and with "Found" if not. The search is asked for more sets than the limit, so that it can tell. | The wording of the two lines. |
| Without `--distinct`, each new set that the search finds is offered if it passes `--keep`. | With `--distinct`, that only copies are left out, and which copy is shown. |
| The `--within` that you're told you need is above the one that you gave. Some set with your totals, blanks and limits passes with it, and not with a tenth less. No new set that `--keep` turned down needs less. | That asking again shows that set, and printing the figure. |
| "Found only copies" is said only with `--distinct`, and only if a set is offered without it. | That all of those sets are copies. |
| "No set exists" and "Found no new set" are said only if there are no offers, even with copies allowed. | That the right last line is chosen when there's nothing to show. |
| A search that gets to the end exits with 0 if it lists sets, and with 1 if it says that it has none to show. | The exit codes of a refusal and of lost output. |
| If the program decides that there are too few blanks, that `--min` is too high or that `--max` is too low, then no dice at all meet your request. | That it names the right reason. Also the whole of the fourth reason, that the numbers of faces can't multiply to a multiple of some number. |
| The fractions worked out for doubles, "all alike" and "at least one 1" are exact, for any dice. | Printing them under the right set, their percentages, and "up" or "down". |

No proof says that the program finishes, or that it accepts a request. These are also only **tested**:
- A narrowed list is exactly the sets of the full list that pass, in the same order. It's compared with a model that lists every roll and pairs the dice off.
- A run with `--csv` has the same sets, exit code and refusals as one without. Its lines and its warnings are compared with the usual report, read back.
- No set is missed from the full list, the one without `--keep` or `--distinct`, unless it needs a part of an unsplit factor, or the list was cut short. The search is compared with a model that uses no polynomials, on usual games such as 2d20, 4d6 and d100, and on drawn requests. The model is compared with trying every number on every face.
- The sets that `--keep` turns down take no memory. Searches with over a thousand sets are run under a limit of 512 KB.
- Dice that are multiplied by one number get the same factors and sets, in the same order, as they would without that shortcut.
- The printed factors multiply back to the printed totals, no cyclotomic factor is overlooked, and every other factor is disclosed. Floating point picks the factors to try, so that's also tested on lopsided dice, and on the widest that you can enter.

Drawn requests have up to four original dice with 300 rolls, and up to five new dice with 1,300 rolls. They vary every option, and the tests read the report back as you would. Larger requests have only a few examples.

## The code
In src/, a request goes through `notation`, `factoring` and `search`, which uses `patterns`, `blanks`, `groupings` and `placements` in that order. Three modules only save time: `scaling` shrinks dice whose faces are far apart, `sharing` sees early that there's no grouping, and `ones` skips groupings that would fail `--keep ones`. `offers` judges what it finds, with `totals`, `tolerance` and `copies`, and then `effects` and `report` describe it. The longer proofs are in src/proofs/. For the tests, `draws` makes requests, `model` says which sets they allow, and `printout` reads a report back.
