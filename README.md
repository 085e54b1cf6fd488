# dotgain

Estimates how much ink dots spread on newsprint, and builds smooth, rising plate corrections from density readings of test strips.

    stet release -o out/dotgain
    out/dotgain examples/strips.csv --curves examples/curves.csv --out out/new.csv

That writes the new table and prints this report. It exits with 1, since magenta is refused. The example's readings are made up.

    black: new curve from 4 sheets
      tint  level  prints  gain  target     plate  error
       10%     10    22.7  12.7    21.0   10 -> 9   -0.5
       ...
       90%     90    99.5   9.5    98.0  90 -> 85    0.9
      error now: 3.4 points on average, 5.5 at worst (level 50)
      expected remaining error: 1.0 points on average, 2.7 at worst (level 78)
      the step held back 47 entries, so print and measure again with the new curve
      left out: sheet 3, level 30, which read 79.0%

    magenta: NO NEW CURVE, because its solid density varies too much, from 0.89 to 1.04

`prints` is the dot area with the curve in use, and `error` is what the new curve is expected to leave. Errors are in points of dot area, and a positive one is too dark.

## Files
All are CSV, with a header row.

| File | Columns | |
|-|-|-|
| Readings | `sheet,ink,level,density` | Print the strips **through the curves in use**, and measure at least three sheets, with paper (level 0), tints and solid (the last level). |
| `--curves` | `ink,level,plate` | A row for every level from 0 to solid, such as 100, 255 or 65535. Plate values use the same scale. With no curve yet, make `plate` equal `level`. |
| `--target` | `tint,area` | Optional, in percent. The single row `50,50` asks for no gain. By default, 10% to 90% aim at 21, 39, 54, 66, 76, 84, 90, 94 and 98. |
| `--out` | `ink,level,plate,expected_error` | The new table, which can be the next run's `--curves`. A refused ink keeps its old entries, with a blank error. One that's good enough keeps them too, with the errors that they leave. |

| Option | Default | |
|-|-|-|
| `--max-step N` | 5% of the scale, rounded up | How many plate values an entry may move from the curve in use. |
| `--max-solid-spread DENSITY` | 0.1 | How far apart the darkest and lightest sheets' solids may be. |
| `--tolerance POINTS` | 5 | How far from its level's median a reading may be before it's a smudge. |
| `--good-enough POINTS` | | Keep an ink's curve if no level prints further than this from the target, from 0 to 100. |
| `--gray INKS` | | Two or more inks on one scale to keep in balance, such as `cyan,magenta,yellow`. |
| `--max-gray-spread POINTS` | 5 | How far apart the gray inks may be expected to print, or print now if they're to keep their curves, from 0 to 100. It needs `--gray`. |

The exit code is 0 if every ink got a new curve or was good enough, 1 if the table was written but some ink was refused, 2 for bad input or options, 3 if the table or the report couldn't be written, and 4 if no ink was refused but the gray inks are out of balance.

## How it works
Density becomes apparent dot area by the Murray-Davies equation. Readings that are far from their level's median are left out, and a smudged paper or solid patch isn't used to measure the tints. Weighted isotonic regression fits area to plate value, and a monotone cubic joins the fitted points. At each measured tint, it's held between the darkest average up to there and the lightest from there on. That curve is inverted at the target, smoothed, rounded and limited to the step.

The expected error comes from the fitted curve, so it doesn't include noise in the readings, drift on the press, or what the press does between the measured tints. With few tints, it can be several points too low. So if usable patches are more than a fifth of the scale apart, the report names the widest gap:

    no usable patch between levels 0 and 5, so the error there may be larger

**On a press that drops dots, a later run can blank the lightest tints unless one of them is measured.** The fit can't see that the plate values below its first tint print nothing, so it moves those levels back down, and reports an improvement.

An ink whose tints rise by less than 5 points across half of the plate scale gets no new curve.

If two of three sheets are smudged at one level, the fainter smudge can be averaged in. With paper at 0.22 and solid at 1.10, a clean 0.713 beside smudges of 0.783 and 0.9 puts the level 2.7 points too dark, and only the 0.9 is named.

## Smudged solids
Inking shifts a sheet's tints along with its solid, and a smudge doesn't. So where a solid patch is odd, the sheet is measured against whichever solid makes its tints most like the other sheets': its own median, its lighter or darker patches, or the other sheets' solid. One odd tint among two or more clean ones has no say in that, since it may be the smudge. If the solids that are chosen differ by more than `--max-solid-spread`, the ink is refused.

**Readings can't always tell a smudge from inking,** and this rule has limits:
- It needs most sheets to be clean, and a few clean tints on the odd one. With a patch every 20% or 25% and noisy readings, or with two smudges on a sheet, it can name the wrong patch, pass a thin sheet or refuse a scuffed one. A patch every 10% is much safer.
- It only chooses among densities that were read. A thin sheet passes if its only solid is smudged to match the others, or if its two solids are within `--tolerance` of each other and their median passes.
- A sheet's solid patches count as uneven inking, and not as a smudge, unless they're more than twice as far apart as another sheet's.

## Keeping a curve
Once a press has settled, each new curve only chases the noise in the readings. With `--good-enough`, an ink keeps its curve if the worst figure of its `error now` line is within that many points, before rounding. Its report has no expected remaining error, and begins:

    black: keeps its curve, good enough on 4 sheets

An ink that would be refused is still refused, however close it prints.

The figure comes from the fitted curve, which may miss a level's readings by up to `--tolerance`. So where a tint prints darker than the next one, an ink can be kept although every sheet reads that tint beyond the limit.

**The `--gray` inks keep their curves only if they're all good enough, and their spread now is within `--max-gray-spread`.** Otherwise they all get the curves that they would without `--good-enough`. If they're kept, the report ends with:

    gray (cyan, magenta, yellow): in balance with the curves in use
      spread now: 1.8 points at worst (level 39), magenta over cyan

## Gray balance
A color cast shows more than a slightly dark picture. So where the step keeps one of the `--gray` inks from the target, the others go to meet it, unless that would leave a wider worst spread than correcting each alone. They never aim lighter than 2%, or than the target if that's lighter, so an ink that drops its dots can take several runs to catch up. A level's spread is the darkest gray ink's area minus the lightest's. Targets and errors still refer to the real target, so an ink's expected error can be larger than its error now. The report ends with:

    gray (cyan, magenta, yellow): in balance with the new curves
      spread now: 15.0 points at worst (level 31), cyan over yellow
      expected spread: 3.7 points at worst (level 43), cyan over magenta
      balancing changed 161 entries

If the expected spread is over `--max-gray-spread`, that says `OUT OF BALANCE`, and the same table is written. If any gray ink is refused, they all are, and there's no gray section.

## What's proved
These hold for any readings, target and options, once they've been parsed.

Of the whole run:
- **Curves.** A new curve has one whole-number entry for each level of the curve in use, never decreases, and keeps blank paper and solid ink unchanged.
- **The step.** No entry moves further than `--max-step`, or without it, 5% of that ink's scale, rounded up.
- **Solids.** An ink gets no new curve if a sheet has no solid, or if two sheets' solids differ by more than `--max-solid-spread`. A sheet's solid is the median of its solid patches. Every two sheets also need a pair of actual patches within that spread. And an ink neither gets a new curve nor is called good enough if the solids that are chosen to measure its sheets against differ by more. Which solids are chosen, and that the tints are then measured against them, is only tested.
- **Rows.** Each row of readings is filed once, under the ink, sheet and level that it names, with its rounded density. No sheet is made up or split.
- **Gray inks** all get new curves, or all keep their old ones.
- **Keeping a curve.** An ink is only kept as good enough if `--good-enough` was given, and no level's error now is larger than that. The error comes from the fitted curve, and not straight from the readings.
- **The saved table** has one line for each level of each ink. The plate value is from its new curve, or from the curve in use if it was refused or good enough.
- **Files.** A run saves one file at most, which is `--out`, and only after finding that it isn't the same file as any input. That doesn't cover an input that's piped in, or another program moving files during the run.

Of one stage at a time. That the command gives each stage the right input, and uses its answer, is only tested:
- **Steady solids pass.** With three sheets or more, the check on the sheets' median solids refuses only what's listed above, and a sheet whose own solids disagree, as NOTES.md words it. Solid patches that are all within the spread always pass that check. That steady sheets also pass the check on the chosen solids is only tested.
- **No reading is lost.** Each patch is converted to dot area once, and keeps its sheet and level. Screening counts each as either averaged or left out. An average needs two readings, and a level that's on only one sheet gets none. Which readings are left out is only tested.
- **Flat strips.** An ink is refused as flat exactly when two usable levels are at least half of the plate scale apart (rounded down), and the higher is less than 5 points darker. Working out those levels and their areas is only tested.
- **The isotonic fit's** pooled points never fall, and their weights add up to those of the points that it was given.
- **Balancing** refuses the gray inks only if one would be refused alone, and leaves every other ink's result unchanged.
- **A shared aim** is never blank paper where the target asks for ink. The 2% is only tested, and the step or rounding can still leave a tint on a plate value that prints nothing.
- **The worst spread** is the widest of any level.
- **Gray inks that are kept** as good enough have a spread now within `--max-gray-spread`, or 5 points without it. Gathering their areas for that spread is only tested.
- **Every ink that's good enough is kept,** unless it's refused, or it's gray and either another gray ink isn't good enough or their spread now is over the limit. Every other ink's result is left unchanged.
- **An ink's report** begins `keeps its curve` exactly when it was kept as good enough.

Comparisons in points allow a billionth of a point for rounding.

**No area or error is proved to be right.** The fitted areas, the target at each level, the `expected_error` column, and the levels and inks that a report names are only tested. Nor do the proofs say that an ink gets a new curve, that the curve is a good one, or that the program can't panic. They rely on the claims of Stet's standard and CSV libraries.

## What's checked at run time
- A curve in use is checked against the rules for curves as it's read. That check is proved to accept exactly the curves that keep them.
- Balancing never leaves a wider worst spread than correcting each ink alone, allowing a billionth of a point. Each run compares the two, and it's proved that balanced curves which fail that check aren't used. Gray inks that keep their curves aren't balanced, and may be further apart than new curves would leave them.
- Densities, options and the target are checked against their ranges.
- Indexes, arithmetic, and that a spline's points rise. If one of those checks failed, the run would stop with a panic.

## What's only tested
- Parsing the files and the options, the default spread and tolerance, the report and the exit codes. Generated cases check the rules for curves again on the written file, with several inks on different scales and their rows mixed. Others check that no row is lost or changed as the file is parsed.
- That readings which are equally far out are treated alike, and that one exactly at the tolerance is kept. That's tried on shadows and solids, with generated inks and tolerances, and on paper that splits the sheets evenly.
- The shared aims, and the gray inks' entries, errors and expected spread, against a model on generated presses. The model uses the program's fit and its inverse.
- That repeated runs with `--gray` get every tint to print, in balance, on generated presses that drop dots and are measured at every level.
- A kept ink's errors and report, and that the option changes nothing for the other inks, against a model on generated presses, with and without `--gray`. The model uses the program's fit.
- The warning about a gap, against a model, on generated scales and curves in use.
- That a smudge doesn't bend the curve, as rule 6 in NOTES.md words it. That's tried on generated noisy sets of three to five sheets, and by sweeping each patch of three identical sheets. In that sweep, a blemish that's too faint to be reported moves the fit by less than a third of the tolerance.
- That a smudged tint, or a smudge on one of two solids, is as if it weren't measured, on generated sheets that are inked differently. That a sheet that's too light or heavy is refused though one of its two solids is smudged, and that solids which differ in the same way on every sheet pass. The tests that smudge a solid here have no noise.
- That measuring a patch again gives its sheet no more say in screening or in a level's average.
- Dot area, what `--tolerance` decides, and the other reasons for refusing an ink.
- That the pooled points are the closest rising ones, against the textbook formula. On generated presses of any rising shape, the fitted curve is no further out at a measured tint than the worst noise.
- That good strips get a curve, which is smooth and reaches the target, and that the expected error is right. These use simulated presses, some of which drop small dots or plug. No real press data has been tried.
- That a link to an input counts as that input, and that a crash or a failing disk leaves the old table or the new one.
- Size: four 16-bit curves with 327,680 readings take about a second. Balancing three that were measured at every level takes about a second and a half, with or without `--good-enough`.
