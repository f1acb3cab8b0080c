# Notes

## Open questions about the spec
None.

## Rules that must always hold
1. Every set that I'm offered rolls each total with exactly the chance that my original dice do.
2. I can make every set. Each die fits one of my blanks and has one number on every face, no number is needed a negative count of times, and none is outside my limits.
3. I'm never offered my original, or the same set twice with its dice or its faces in another order. With `--distinct`, no set is a copy of another, or of my original.
4. I'm told about every factor that was left unsplit.
5. I'm shown exactly the sets that pass my options, with two exceptions. A set that needs a part of an unsplit factor is missed, whatever my options are. And if my limit leaves a set out, I'm told "Stopped" in place of "Found".
6. The chances that I'm shown for doubles and other side effects are exact.
7. If I'm told "No set exists", none does, even with an unsplit factor, and the reason that I'm given is true.
8. The `--within` that I'm told I need shows a set, and a tenth less shows none.
9. With `--csv`, the file has exactly the usual report's dice, in its order and under its set numbers, and nothing that I must delete before I import it. It's empty if there's no set, and the exit code is the usual report's. Standard error gets just each unsplit factor with its disclosure, and then the "Stopped" line or the line that says there's no set. A refused request gets only its refusal.
10. If any of my report couldn't be written, including those lines on standard error, I'm told so where that's possible, and the exit code isn't that of an answer.
11. Waiting longer for `--keep` never costs me more memory for sets that I won't be shown.

## Other rules that a user would notice
Reading a request:
- A die has at least two faces, and they may all show the same number.
- A shape that's named twice has its quantities added.
- If a die came before `--shapes`, any operand straight after its value is refused, even one such as `d6,d8` that isn't a valid die. After `--`, it's read as a die.
- A thousands separator is refused even with a space after the comma, as in `"1, 000"`.
- `--keep` may be repeated, and a name given twice counts once.
- `--within` is written like `2` or `0.5`, and not `.5` or `2.50`. It's refused without `--keep`, even as `--within 0`.

Finding the sets:
- The original needn't fit the blanks or the limits, and a new set needn't have as many rolls as it does.
- Two sets are copies if their dice pair off so that the two in each pair show every number with the same chance.
- Each original die is factored by itself, so each leaves at most one unsplit factor. Any factor that isn't cyclotomic counts as unsplit, even if it couldn't be split.
- A die is refused if one of its factors, or what's left while they're divided out, has a coefficient too large for 64 bits. That takes a very wide die with a factor that's repeated many times.
- A new set with too many rolls for 64 bits refuses the request once the search reaches it, even if it might have failed `--keep`. `--distinct` never reaches a copy on larger blanks, so `39d3 --shapes d3,d6 --min 0` is refused only without it.
- A long search doesn't give up. The usual report prints the factors first, and `--csv` prints nothing until the search is done.

The report:
- Each grouping of the factors is listed once, smaller blanks first, before the sets that only raise one of its dice and lower another.
- `--keep` and `--distinct` keep that order, and number their sets from 1. Of copies with equally few faces in all, `--distinct` shows the earliest.
- "Doubles" means that at least two dice show the same number. It's shown if either set has two dice or more, and "all alike" if either has three or more. One die alone never rolls either. An effect that `--keep` names is always shown.
- The "New sets" line names what's kept, a `--within` above 0, and "without copies".
- If nothing passes, the last line gives the first of these that's true: there's no set even without `--keep` and `--distinct`, `--distinct` left out all of them as copies of the original, or a set needs a larger `--within`.
