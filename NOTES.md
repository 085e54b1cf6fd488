# Notes

## Rules that must always hold
The claims and the tests cite these by number.

1. Every table has one whole-number entry for each input level.
2. A darker input never gets a lighter plate value.
3. Blank paper stays blank, and solid ink stays solid.
4. No entry moves further from the curve in use than the allowed step.
5. No ink gets a new curve, or is called good enough, if its solid density varies between sheets by more than `--max-solid-spread`. That goes for the sheets' own solids, and for the solids that the sheets are measured against.
6. A smudge on one sheet doesn't bend the curve, even if it's measured again. A smudge is a level's worst reading, when that's beyond the tolerance from the level's median. Where the level's other readings agree, so that none would be left out without it:
   - On paper or a tint, the report names it, the others are kept, and the curve is exactly the one that comes from not measuring that patch.
   - On a solid, rule 5 comes first. Otherwise the report names it, and its sheet is measured against its other solid patches, even if they're unlike the other sheets', or else the median of the sheets' solids that agree. But if the sheet's clean tints fit its own solid at least as well, it's inking and not a smudge. Readings can't always tell the two apart, and README.md gives the limits.
   - A blemish within the tolerance can't be told from noise, so it's averaged in and isn't named. On a solid, it shifts its sheet's tints, and can tip one of them over the tolerance.
7. A run never overwrites its inputs, and never leaves half a table in the output file.
8. Readings that are equally far out are treated alike, and one exactly at the tolerance is kept. That goes for paper and solid patches too, though it's still each sheet's tints that say whether its odd solid is inking (rule 6).
9. An ink whose tints barely change across half of the scale keeps its old curve.
10. Every row of readings counts once, for the ink, sheet and level that it names.
11. The gray inks all get new curves, or all keep their old ones.
12. Balancing never leaves a wider worst spread than giving each ink a new curve alone.
13. An ink that `--gray` doesn't name gets the same entries and report as without it.
14. An ink that's reported as keeping its curve has exactly its old entries in the table.
15. No ink is reported as good enough if any of its levels is further from the target than `--good-enough` allows.
16. Balancing never aims a tint at blank paper when the target asks for ink.
17. Gray inks that are kept as good enough are in balance.

## Other rules
These add to what SPEC.md and README.md say.

### Input
- These stop the run, and no table is written: a curve in use that breaks rules 1 to 3, a reading for an ink or a level that has no curve, a density outside -1 to 5, and a target that falls or moves its ends.
- Names of inks and sheets are case-sensitive, and column names aren't. Rows may come in any order, and other columns are ignored, though no two may have the same name. A blank line is skipped, but a row of empty cells stops the run.
- Densities and a target's tints are rounded to four decimal places. Distances, areas and spreads within a billionth of a point of each other count as equal.
- In `--gray`, spaces around a name are ignored, and every comma ends one, so an ink with a comma in its name can't be gray. A name that's blank, is repeated or has no curve in use stops the run.

### Paper and solids
- All of an ink's sheets are measured against one paper density, and each against its own solid, unless that's smudged.
- A sheet's own solid is the median of its solid patches, rounded down to four places. Rule 5 compares those first, and never drops an odd sheet as a smudge. Its refusal gives the lightest and the darkest of the solids that it was comparing.
- A sheet's solid patches disagree if its two middle ones are further apart than another sheet's, by more than twice `--max-solid-spread`. That refuses the ink, since their median could hide a sheet that's too light or too dark.
- If a sheet's solid patches are further apart than the tolerance, and that isn't uneven inking, its tints choose among their median, the patches that agree with its lightest, those that agree with its darkest, and those that agree with the other sheets' solids (or else that usual solid itself). A patch that's less than 0.1 darker than the paper isn't a choice.
- A tint has no say in which solid fits its sheet if it's beyond the tolerance against both. Nor has it if it's the only level that's beyond it against the sheet's own solid, and two or more other levels have a say.
- If a sheet's tints fit its own odd solid and the usual one equally well, they're compared once more, after the other sheets' smudged solids have been replaced.

### Smudges
- How far out a reading is, is the larger of its distances from the median in dot area, and in density as a percentage of the way from paper to solid. Paper, tints and solids have the same tolerance. Clean readings only have to be near their median, and not near each other.
- A level's worst reading is set aside before the others are judged, and the median is taken again, up to eight times. Readings that tie for worst are set aside together. The last median that has a clean majority is used, and every reading is then judged by it.
- Each sheet has one vote in a level's median, majority and mean. If it has several readings of that level, they share the vote.
- A level is left out whole unless its clean readings are from at least two sheets, and have most of the votes. A blemish that's the same on most sheets isn't seen as a smudge.

### The curve
- An ink's usable levels are paper at 0%, the tints that survive screening, and solid at 100%. As in the fit, 0% is the mean of the clean paper patches. Solid counts even if its patches were left out, since the tints were still measured against a solid.
- An ink also gets no new curve if:
  - it was measured on fewer than three sheets, or not at all
  - its paper level is missing or left out, or averages more than the tolerance from 0%
  - a sheet's solid is missing, or is less than 0.1 darker than the paper
  - more than half of the plate scale has no usable patch
  - the rising fit misses a level's average by more than the tolerance, as with a strip that was read backward
- Rule 9 comes after those. Tints barely change if two usable levels have plate values, in the curve in use, at least half of the scale apart (rounded down), and the higher averages less than 5 points above the lower, whatever the tolerance. Of such pairs, the report names the one with the lowest first level, and then the highest second.
- The warning about a gap counts in levels, and rounds the fifth of the scale up. Of equal gaps it names the lowest, and a refused ink gets no warning.
- Smoothing averages each entry with those up to 5% of the scale away, and over less near the ends. Paper and solid aren't averaged in, so a curve may jump beside them, past plate values that print no tint.

### Gray inks
- A gray ink that's refused with no reason of its own, even if it's good enough, names the first ink in `--gray` that has one.
- At each level, a gray ink's reach runs from its fitted area at its entry in use minus the step, to that at its entry plus the step, keeping both on the scale. The shared aim is the median of the target, the darkest of the reaches' light ends, and the lightest of their dark ends, but no lighter than README.md allows. Each gray ink is corrected toward the shared aims as it would be toward a target.
- A gray ink's `the step held back` line, and the `balancing changed` line, go by the new curve that it would get alone, however good its old one is. The second is left out if no entry changed.
- Of equal spreads, the report names the lowest level, and the ink that's first in `--gray`. A spread that would print as 0.0 reads `none`, though it can still be over `--max-gray-spread`.
