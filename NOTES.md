# Notes

## Open questions about the spec
None.

## Rules that must always hold
1. Every set that I'm offered rolls each total with exactly the chance that my original dice do.
2. I can make every set: each die fits one of my blanks, with one number on every face, and no number is needed a negative count of times.
3. No number is outside the limits that I gave.
4. I never see the same set twice, with its dice or its faces in another order.
5. I'm told about every factor that was left unsplit.
6. Unless I'm told that a factor was left unsplit or that the list was cut short, no set that passes my options is missing.
7. The chances that I'm shown for doubles and other side effects are exact.
8. If I'm told "No set exists", none does, even with an unsplit factor, and the reason that I'm given is true.
9. I'm told "Stopped" if my limit left out a set that passes, and "Found" only if it left none out.
10. If my report couldn't be written, I'm told so, and the exit code isn't that of an answer.
11. I'm shown exactly the sets of the full list that pass my options: never one that fails, and none is left out unless I'm told "Stopped". The full list is the one without `--keep`, `--within` and `--distinct`, and with no limit.
12. With `--distinct`, no set that I'm shown is a copy of another, or of my original.
13. The `--within` that I'm told I need shows a set, and a tenth less shows none.
14. With `--csv`, the lines give exactly the dice of the usual report's sets, face for face, with none lost or added. The sets' numbers, the order of their dice and the exit code are the usual report's too.
15. With `--csv`, the file has nothing in it that I must delete before I import it.
16. Waiting longer for `--keep` never costs me more memory for sets that I won't be shown.

## Other rules that a user would notice
- A shape with no quantity, such as `d12`, is a supply, and `1d12` is one blank.
- A new set needn't have as many rolls as the original, so a d12 that shows 1 to 6 twice may stand in for a d6.
- A factor that isn't cyclotomic is never split. It moves between dice whole.
- If the search reaches a new set with too many rolls for 64 bits, the whole request is refused, even if that set might have failed `--keep`. With `--distinct` it never reaches a copy on larger blanks, so `39d3 --shapes d3,d6 --min 0` is refused only without `--distinct`.
- A long search doesn't give up. It prints the factors, and then nothing until it's done. With `--csv` it prints nothing at all until then.
- The original set is never offered, and needn't fit the blanks or the limits.
- "Doubles" means that at least two dice show the same number. It's shown if either set has two dice or more, and "all alike" if either has three or more. An effect that `--keep` names is always shown. One die alone never rolls either.
- Each grouping of the factors is listed once, smaller blanks first, before the sets that only raise one of its dice and lower another.
- Narrowed sets keep the full list's order, and are numbered from 1. Of sets that are copies of each other, `--distinct` shows the one with the fewest faces in all, and on a tie the earliest.
- `--keep` may be repeated, and a name given twice counts once. `--within` is refused without it, even as `--within 0`.
- `--within` is written as digits, with at most one after a point: `2` and `0.5`, but not `.5` or `2.50`.
- The "New sets" line names what's kept, a `--within` above 0, and "without copies".
- If nothing passes, the last line gives the first of these that's true: the full list is empty, it has only copies of the original and `--distinct` was given, or a set needs a larger `--within`.
- Rules 5, 6 and 9 hold with `--csv` too, by way of standard error. That gets each unsplit factor with its disclosure, and then the "Stopped" line or the line that says there's no set. It gets no "Found 2 new sets" line, and a refused request gets only its refusal.
- With `--csv`, those lines count as part of the report for rule 10: if they can't be written, the exit code is 101.
- A die with the same number on every face is a valid die.
- A die has at least two faces.
- Any word that would be read as a die is refused straight after the value of `--shapes`, if a die came before, even a word such as `d6,d8` that isn't a valid die. After `--`, it's read as a die.
- A face is refused as a thousands separator even with a space after the comma, as in `"1, 000"`. One with a sign, such as `-012`, doesn't begin with 0, and is read as usual.
- A shape that's named twice has its quantities added.
- Each original die is factored by itself, so each leaves at most one unsplit factor. Any factor that isn't cyclotomic is disclosed as unsplit, even if it couldn't be split.
- A die is refused if one of its factors, or what's left while they're divided out, has a coefficient too large for 64 bits. That takes a very wide die with a factor that's repeated many times.
