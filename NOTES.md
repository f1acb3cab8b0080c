# Notes

## Open questions about the spec
- **How many dice does a new set have?** The spec doesn't say. It has as many as the original, unless `--count` says otherwise.
- **Is an available shape one blank, or a supply?** `d12` is taken as a supply, and `1d12` as one blank.
- **Must a new set have as many rolls as the original?** No: the spec asks for the same probabilities, so a d12 that shows 1 to 6 twice may stand in for a d6.
- **Should a factor that isn't cyclotomic be split further?** It isn't. It moves between dice whole, and the report says that sets may be missing because of it.
- **Should a new set with too many rolls for 64 bits be skipped?** It isn't: if the search reaches one, the whole request is refused. So `24d6` has 12 sets, but `24d6 --shapes d6,d12` prints none. It could instead list the sets that fit and say that others were left out, or count with larger numbers.
- **Should a very long search give up?** It doesn't: it prints the factors, and then nothing until it's done, which for `0,3465` or `10d60` is too long to wait. It could instead stop after a set amount of work and say that the list is incomplete.

## Rules that must always hold
1. Every set that I'm offered rolls each total with exactly the chance that my original dice do.
2. I can make every set: each die fits one of my blanks, with one number on every face, and no number is needed a negative count of times.
3. No number is outside the limits that I gave.
4. I never see the same set twice, with its dice or its faces in another order.
5. I'm told about every factor that was left unsplit.
6. Unless I'm told that a factor was left unsplit or that the list was cut short, no set is missing.
7. The chances that I'm shown for doubles and other side effects are exact.
8. If I'm told "No set exists", none does, even with an unsplit factor, and the reason that I'm given is true.
9. I'm told "Stopped" if my limit left a set out, and "Found" only if it left none out.
10. If my report couldn't be written, I'm told so, and the exit code isn't that of an answer.

## Other rules that a user would notice
- The original set is never offered, and needn't fit the blanks or the limits.
- "Doubles" means that at least two dice show the same number. It's shown if either set has two dice or more, and "all alike" if either has three or more. One die alone never rolls either.
- Each grouping of the factors is listed once, smaller blanks first, before the sets that only raise one of its dice and lower another.
- A die with the same number on every face is a valid die.
- A die has at least two faces.
- A shape that's named twice has its quantities added.
- Each original die is factored by itself, so each leaves at most one unsplit factor. Any factor that isn't cyclotomic is disclosed as unsplit, even if it couldn't be split.
- A die is refused if one of its factors, or what's left while they're divided out, has a coefficient too large for 64 bits. That takes a very wide die with a factor that's repeated many times.
