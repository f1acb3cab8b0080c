# redice

Finds new face numbers for blank dice that roll every total with exactly the chance that your usual dice do. It writes the totals as a polynomial, divides out its cyclotomic factors, and shares them out among the blanks in every way that works.

    stet build -o tmp/redice

```
$ tmp/redice 2d6
Original: totals 2 to 12, in 36 rolls
  2d6   1 2 3 4 5 6

Totals = x^2 + 2x^3 + 3x^4 + 4x^5 + 5x^6 + 6x^7 + 5x^8 + 4x^9 + 3x^10 + 2x^11 + x^12
       = x^2 * C2^2 * C3^2 * C6^2
  C2 = 1 + x
  C3 = 1 + x + x^2
  C6 = 1 - x + x^2
Every factor is cyclotomic, and none is left unsplit.

New sets of 2 dice from d6, numbered from 1 up:

Set 1
  d6    1 2 2 3 3 4
  d6    1 3 4 5 6 8
    doubles         1/9 (11.1%), down from 1/6 (16.7%)
    at least one 1  11/36 (30.6%), as before

Found 1 new set, with exactly the original chance of every total.
```

`3x^4` means that three rolls total 4. `C6` is the sixth cyclotomic polynomial. Factors that are left unsplit are named `U1`, `U2` and so on.

## Asking for dice
Write the original dice as `d6`, `2d6`, `0..9`, a list of faces such as `1,2,2,3`, or several alike as `4x-1,0,1`.

| Option | Meaning | Default |
|-|-|-|
| `--shapes d4,d6,1d12` | Your blanks: here any number of d4s and d6s, and one d12 | the original shapes |
| `--count N` | How many dice a new set has | as many as the original |
| `--min N` | The lowest number allowed on a face | 1, or the original's if lower |
| `--max N` | The highest number allowed on a face | none |
| `--limit N` | The most sets to print | 20 |

    tmp/redice 2d6 --shapes d4,d6,d9,1d12 --max 9    # other shapes, with single digits
    tmp/redice d20 --shapes d4,d10 --count 2 --min 0 # two dice in place of one
    tmp/redice 1,1,2,4 d4                            # leaves a factor unsplit, and says so

It exits with 0 if it found a new set, 1 if it found none, and 2 if it refused the request.

Numbers that you enter go up to a million either side of 0. Counts are exact in 64 bits, which is enough for 24d6 or 9d100, and a request that needs more is refused. Usual game dice take under a second, but the search grows quickly with the number of different factors: 3d120 takes seconds, and 10d60 or d1000000 is too slow to wait for.

## What's proved, and what's tested
The search isn't proved. Each set that it finds is **checked on every run**, and one that failed would stop the program before any set was printed. It's **proved** that a set can only get into the list of offers if:
- every total has exactly its original chance, counted from the faces with no use of the factors
- it has the number of dice that you asked for, each with as many faces as one of your blanks, and it uses no more blanks of a shape than you have
- every number is within your limits.

It's also proved that no two offers are the same dice in another order. A die is kept as the sorted list of its faces, which is checked at run time, so it can't have a negative count of a label or be written in two ways.

These are only **tested**:
- No set is missed unless a factor was left unsplit or the list was cut short. This is compared with trying every number on every face, and with the known counts for the Platonic solids.
- The factors multiply back to the totals, no cyclotomic factor is overlooked, and every other factor is disclosed.
- The chances of side effects, which are compared with listing every roll.
- Reading the command line, and printing the report.

## The code
In src/, a request goes through `notation`, `factoring` and `search`, which uses `patterns`, `blanks`, `groupings` and `placements` in that order. `offers` and `totals` judge what it finds, and `effects` and `report` describe it.
