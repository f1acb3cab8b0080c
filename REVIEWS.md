# Reviews

## 2027-01-09, at 5828803
One bug, which is a slow search. I saw no wrong answer and no panic.

### What I tried
- About 34,000 small random requests, against a separate model with exact fractions: the full list, side effects, `--keep`, `--within`, `--distinct`, `--limit`, the last line, the exit code, and `--csv` with its warnings. They had negative, repeated and spaced faces, unsplit factors that share a part, and scarce blanks. All agreed.
- About 39,000 larger requests of game dice, with 3 seconds for each, recounting the totals of the last set shown. About 200 ran out of time, and those that I read all had a `--max` well below the largest die.
- Odd spellings, the edge of each option, the most dice, the widest dice and the largest blanks.
- Standard output and standard error closed, and standard output full, read-only or cut off by a limit on file size. Each lost report gave 101.

### Bug: usual dice with single digits take minutes to find no set
    redice d4 d6 d8 d10 d12 d20 --min 0 --max 9 --count 14

**Right answer:** "Found no new set", within seconds. README.md says that usual game dice take under a second. It excepts "dozens of dice from many shapes when there's no set", but this is one ordinary set of role-playing dice, and at most 14 new ones. The answer can be seen by hand: the d20 has the factor `1 - x^2 + x^4 - x^6 + x^8`, and every multiple of that which fits on faces 0 to 9 has a negative count.

**What it did:** it gave that answer after 244 seconds. `--count 10` took 14 seconds, `--count 12` took 71, and `--count 12 --distinct` took 145. With `--max 10`, counts 10 and 12 print 20 sets at once. It also happens without `--count`: `2d20 8d4 8d10 --shapes d4,d6,d8,d10,d12,d20 --min 0 --max 9` took 12 seconds.

### For the owner to decide
These follow README.md or NOTES.md, but could hurt a member.

1. **A space in `--shapes` silently changes the stickers.** `2d6 --shapes d12 d6 --csv` reads the `d6` as a third original die. It writes sets of three d12s that roll 3d6's totals, and exits with 0. The usual report shows the original dice, so the slip is seen there, but `--csv` shows them nowhere. Should it name them on standard error, or should dice that follow `--shapes` be refused?
2. **Dice with large, round numbers are slow.** `2x1000,2000,3000,4000,5000,6000` takes 6 seconds, and `2x10000,20000,30000,40000,50000,60000` hadn't finished after 4 minutes. They're only 2d6 for a game with money. README.md warns of many factors, but a member wouldn't guess that these have them.
3. **Slow requests can fill memory, with no warning.** `d50000` had taken 5 GB when I stopped it after a minute, and `d720` took 1.7 GB and 26 seconds. README.md calls both slow, but mentions memory only for `--keep`, where `9d100 --keep doubles,alike,ones` did take 0.9 GB in a minute.
4. **`--keep` can be slow on a handful of usual dice.** `8d8 --keep doubles --min 0` takes 24 seconds.
5. **One set with too many rolls loses the good ones before it.** `24d6 --shapes d6,d12` shows 11 sets with `--limit 11`, and is refused with `--limit 12` or the default. The advice is "Try fewer or smaller dice", though a lower `--limit` would do.
6. **An unsplit factor can hide an easy set.** `0,0,1,1,1,1,1,2,2 --shapes d3 --count 2` finds none, though `0,0,1` with `0,1,1` works. The factor is disclosed, as the spec asks.

## 2027-01-09, a second review, at 0fac42b
One more bug: `--keep` fills memory on a usual set of dice. I saw no wrong answer and no panic. The code is unchanged since the first review, so its bug is still open. I didn't check README.md's proved section again.

### What I tried
- Whether any set is missed on larger dice, where the first review only recounted totals. About 3,900 requests with over 300 rolls, up to six original dice and shapes up to d105 agreed with a separate model that tries every product of factors. About 1,800 had sets. About 1,500 of those also agreed with `--keep`, `--within` and `--distinct` drawn at random, down to the order, the copy shown and the nearest `--within`. Another 4,900 were too large for the model.
- About 1,100 round trips: given an offered set as the original, it offered the first dice back.
- Speed without `--max`, on about 5,300 requests of up to four game dice, including tens dice, the doubling cube and lopsided dice. All but two of those that took over 4 seconds had `--keep`. Also whole role-playing sets, and limits up to 200,000.
- Text that resembles dice, such as `2d6+3`, `2d6,d8`, `4dF`, thousands separators, bytes that aren't UTF-8, and its own CSV lines. Options given twice, or empty.
- Megabytes of output to a slow, non-blocking pipe, and to a pipe while suspended and resumed. All of it arrived. An interrupt ends a search at once.

### Bug: `--keep ones` on a role-playing set fills memory, though thousands of sets pass
    redice d4 d6 d8 d10 d12 d20 d100 --keep ones --limit 1

**Right answer:** one set and "Stopped at 1 set", within seconds. Sets that pass are plentiful. One is `1,2,2,3` and `1,3,3,5,5,7` in place of the d4 and d6, which keeps the chance of a 1 at 589489/1024000. The program itself lists 10,000 in 0.7 seconds with `--limit 10000 --shapes 1d4,1d6,1d8,1d10,1d12,1d20,1d100`, and the default blanks allow all of those. README.md says that usual game dice take under a second. It warns of `--keep` where "fewer sets pass `--keep` than `--limit` allows", which isn't so here, and speaks of about a gigabyte a minute.

**What it did:** it printed no set, and took 10 GB in 45 seconds, when I stopped it. Another run had reached 22 GB after 130 seconds, on a machine with 24. So a member's laptop would run out of memory in about a minute, with no warning.

It also passed 10 GB within a minute with the default limit, with `--distinct`, and with the percentile pair `0..9 0,10,20,30,40,50,60,70,80,90` in place of `d10` and `d100`. Without `--keep`, the request takes 0.01 seconds. With `--keep doubles` instead, it had no set after 130 seconds, but I don't know how many pass there. The six dice without the d100 take 34 seconds to show 20 sets for `--keep doubles,ones`.

### For the owner to decide
These follow README.md or NOTES.md, but could hurt a member.

1. **Thousands separators silently make other faces.** `1,000,2,000 d6 --csv` is meant as a die with 1,000 and 2,000, but reads a d4 with 0, 0, 1 and 2. It writes stickers for those totals, and exits with 0. The program's own refusal writes numbers that way: "between -1,000,000 and 1,000,000". Should a face such as `000` be refused? The `00` of a tens die would have to stay.
2. **"Quick for a few usual dice" is generous when nothing passes `--keep`.** `4d100 --keep doubles` takes 11 seconds and 0.6 GB. `d6 d12 d100 --count 5 --min 0 --keep doubles,ones` takes 34 seconds and 1.1 GB.
