# dotgain

Ink spreads on newsprint, so a 40% tint can print much darker than intended. That's called dot gain. `dotgain` is a command for the press technician who has to correct for it. You give it density readings of printed test strips, and the plate curves that printed them. It leaves out smudged readings, works out how much each ink gains, and writes a table of new plate curves, with a report of the error that you can still expect.

A *level* is a tone that's sent to the plate, from 0 for blank paper to the last level for *solid* ink. The levels between are *tints*. An ink's *curve* gives the plate value for each level. Areas and errors are in *points*, which are percentage points of dot area.

## A round of correction
The commands here run as shown from the top of a fresh checkout, on made-up readings in examples/. First, build the program with Stet:

    stet release -o out/dotgain

**1. Print** a test strip for each ink on at least three sheets, through the curves that you use now. Each strip needs a patch of paper, a patch of solid and some tints, ideally one every 10%. The example's press has no curves yet, so in examples/curves.csv each plate value equals its level.

**2. Measure** the density of each patch, and put each reading on a row of a CSV file. examples/strips.csv has black and magenta on four sheets, and begins:

    sheet,ink,level,density
    1,black,0,0.22
    1,black,10,0.32

**3. Correct** the curves:

    out/dotgain examples/strips.csv --curves examples/curves.csv --out out/first.csv

That writes the new table to out/first.csv, and prints this report:

    black: new curve from 4 sheets
      tint  level  prints  gain  target     plate  error
       10%     10    22.7  12.7    21.0   10 -> 9   -0.5
       20%     20    42.1  22.1    39.0  20 -> 18   -0.4
       30%     30    57.5  27.5    54.0  30 -> 27   -0.8
       40%     40    70.9  30.9    66.0  40 -> 36   -0.1
       50%     50    81.5  31.5    76.0  50 -> 45    0.6
       60%     60    89.2  29.2    84.0  60 -> 55    1.6
       70%     70    94.7  24.7    90.0  70 -> 65    2.2
       80%     80    98.0  18.0    94.0  80 -> 75    2.6
       90%     90    99.5   9.5    98.0  90 -> 85    0.9
      error now: 3.4 points on average, 5.5 at worst (level 50)
      expected remaining error: 1.0 points on average, 2.7 at worst (level 78)
      the step held back 47 entries, so print and measure again with the new curve
      left out: sheet 3, level 30, which read 79.0%

    magenta: NO NEW CURVE, because its solid density varies too much, from 0.89 to 1.04

Black's 50% tint `prints` an area of 81.5% now, which is a `gain` of 31.5 points, where the `target` is 76%. So its `plate` value goes from 50 to 45, which should leave an `error` of 0.6 points. A positive error is too dark. One run only moves an entry by a limited *step*, and that stopped the darker tints short of the target. One patch on sheet 3 was smudged, and wasn't used.

Magenta's solid was much heavier on one sheet, and a curve would only correct for the inking of that moment. So magenta is *refused*: the table has its old curve, and the command exits with 1.

**4. Print and measure again,** with plates made from the new table, and with magenta's inking steadied. Those readings are in examples/next_strips.csv. This time the curves in use are the first run's table, and `--good-enough 3` leaves an ink alone if it's within 3 points of the target:

    out/dotgain examples/next_strips.csv --curves out/first.csv --out out/second.csv --good-enough 3

That exits with 0, and prints:

    black: keeps its curve, good enough on 4 sheets
      tint  level  prints  gain  target     plate  error
       10%     10    20.5  10.5    21.0    9 -> 9   -0.5
       20%     20    38.2  18.2    39.0  18 -> 18   -0.8
       30%     30    52.9  22.9    54.0  27 -> 27   -1.1
       40%     40    65.4  25.4    66.0  36 -> 36   -0.6
       50%     50    75.9  25.9    76.0  45 -> 45   -0.1
       60%     60    85.0  25.0    84.0  55 -> 55    1.0
       70%     70    91.9  21.9    90.0  65 -> 65    1.9
       80%     80    96.3  16.3    94.0  75 -> 75    2.3
       90%     90    99.0   9.0    98.0  85 -> 85    1.0
      error now: 0.9 points on average, 2.4 at worst (level 78)

    magenta: new curve from 4 sheets
      tint  level  prints  gain  target     plate  error
       10%     10    22.4  12.4    21.0   10 -> 9   -0.7
       20%     20    41.3  21.3    39.0  20 -> 19    0.5
       30%     30    57.6  27.6    54.0  30 -> 28    0.6
       40%     40    70.4  30.4    66.0  40 -> 36   -0.4
       50%     50    81.1  31.1    76.0  50 -> 45    0.0
       60%     60    89.0  29.0    84.0  60 -> 55    1.4
       70%     70    94.4  24.4    90.0  70 -> 65    2.0
       80%     80    97.7  17.7    94.0  80 -> 75    2.2
       90%     90    99.7   9.7    98.0  90 -> 85    0.9
      error now: 3.1 points on average, 5.1 at worst (level 56)
      expected remaining error: 0.9 points on average, 2.3 at worst (level 77)
      the step held back 46 entries, so print and measure again with the new curve

Black is done, and magenta has its first correction. Repeat the round until every ink keeps its curve.

**Always give the curves that printed the strips.** The program can't tell from the readings, so running old readings against a new table applies the same correction twice.

## Files and options
Every file is CSV, with a header row.

| File | Columns | What it holds |
|-|-|-|
| Readings | `sheet,ink,level,density` | Print the strips **through the curves in use**, and measure at least three sheets, with paper (level 0), tints and solid (the last level). |
| `--curves` | `ink,level,plate` | A row for every level from 0 to solid, such as 100, 255 or 65535. Plate values use the same scale. With no curve yet, make `plate` equal `level`. |
| `--target` | `tint,area` | Optional, in percent. The single row `50,50` asks for no gain. By default, 10% to 90% aim at 21, 39, 54, 66, 76, 84, 90, 94 and 98. |
| `--out` | `ink,level,plate,expected_error` | The new table, which can be the next run's `--curves`. It replaces any file of that name, unless that's one of the inputs. A refused ink keeps its old entries, with a blank error. One that's good enough keeps them too, with the errors that they leave. |

| Option | Default | What it sets |
|-|-|-|
| `--max-step N` | 5% of the scale, rounded up | How many plate values an entry may move from the curve in use. |
| `--max-solid-spread DENSITY` | 0.1 | How far apart the darkest and lightest sheets' solids may be. |
| `--tolerance POINTS` | 5 | How far from its level's median a reading may be before it's a smudge. |
| `--good-enough POINTS` | | Keep an ink's curve if no level prints further than this from the target, from 0 to 100. |
| `--gray INKS` | | Two or more inks on one scale to keep in balance, such as `cyan,magenta,yellow`. |
| `--max-gray-spread POINTS` | 5 | How far apart the gray inks may be expected to print, or print now if they're to keep their curves, from 0 to 100. It needs `--gray`. |

| Exit code | What it means |
|-|-|
| 0 | Every ink got a new curve, or was good enough. |
| 1 | The table was written, but some ink was refused. |
| 2 | An input or an option was wrong, and no table was written. |
| 3 | The table or the report couldn't be written. |
| 4 | No ink was refused, but the gray inks are out of balance. |

NOTES.md has the finer rules, including every reason for refusing an ink.

## How it works
Each density becomes an apparent dot area, by the Murray-Davies equation. Readings that are far from their level's median are left out, and a smudged paper or solid patch isn't used to measure the tints. The rest are averaged, and a rising curve of area against plate value is fitted to them by weighted isotonic regression, with a monotone cubic between its points. At each measured tint, this *fitted curve* is held between the darkest average up to there and the lightest from there on. The program reads off it the plate value that prints each level's target, and then smooths, rounds and limits those values to the step.

The expected error comes from the fitted curve, so it doesn't include noise in the readings, drift on the press, or what the press does between the measured tints. With few tints, it can be several points too low. So if usable patches are more than a fifth of the scale apart, the report names the widest gap:

    no usable patch between levels 0 and 5, so the error there may be larger

**On a press that drops dots, a later run can blank the lightest tints unless one of them is measured.** The fit can't see that the plate values below its first tint print nothing, so it moves those levels back down, and reports an improvement.

An ink whose tints rise by less than 5 points across half of the plate scale gets no new curve.

If two of three sheets are smudged at one level, the fainter smudge can be averaged in. With paper at 0.22 and solid at 1.10, a clean 0.713 beside smudges of 0.783 and 0.9 puts the level 2.7 points too dark, and only the 0.9 is named.

## Smudged solids
Inking shifts a sheet's tints along with its solid, and a smudge doesn't. So where a solid patch is odd, the sheet is measured against whichever solid makes its tints most like the other sheets': its own median, its lighter or darker patches, or the other sheets' solid. One odd tint among two or more clean ones has no say in that, since it may be the smudge. If the solids that the sheets end up being measured against differ by more than `--max-solid-spread`, the ink is refused.

**Readings can't always tell a smudge from inking,** and this rule has limits:
- It needs most sheets to be clean, and a few clean tints on the odd one. With a patch every 20% or 25% and noisy readings, or with two smudges on a sheet, it can name the wrong patch, pass a thin sheet or refuse a scuffed one. A patch every 10% is much safer.
- It only chooses among densities that were read. A thin sheet passes if its only solid is smudged to match the others, or if its two solids are within `--tolerance` of each other and their median passes.
- A sheet's solid patches count as uneven inking, and not as a smudge, unless they're more than twice as far apart as another sheet's.

## Keeping a curve
Once a press has settled, each new curve only chases the noise in the readings. With `--good-enough`, an ink keeps its curve if the worst figure of its `error now` line, too dark or too light, is within that many points before rounding. Its report then has no expected remaining error, like black's in the second round above.

An ink that would be refused is still refused, however close it prints.

The figure comes from the fitted curve, which may miss a level's readings by up to `--tolerance`. So where a tint prints darker than the next one, an ink can be kept although every sheet reads that tint beyond the limit.

**The `--gray` inks keep their curves only if they're all good enough, and their spread now is within `--max-gray-spread`.** Otherwise they all get the curves that they would without `--good-enough`. If they're kept, the report ends with:

    gray (cyan, magenta, yellow): in balance with the curves in use
      spread now: 1.8 points at worst (level 39), magenta over cyan

## Gray balance
A color cast shows more than a slightly dark picture. So where the step keeps one of the `--gray` inks from the target, the others go to meet it, unless that would leave a wider worst spread than correcting each alone. They never aim lighter than 2%, or than the target if that's lighter, so an ink that drops its dots can take several runs to catch up. A level's spread is the darkest gray ink's area minus the lightest's. Targets and errors still refer to the real target, so an ink's expected error can be larger than its error now. The report ends with:

    gray (cyan, magenta, yellow): in balance with the new curves
      spread now: 15.0 points at worst (level 31), cyan over yellow
      expected spread: 3.7 points at worst (level 43), cyan over magenta
      balancing changed 161 entries

If the expected spread is over `--max-gray-spread`, that says `OUT OF BALANCE`, and the same table is written. If any gray ink is refused, they all are, and there's no gray section.

## What's proved
Stet's prover has shown that these hold for any readings, target and options that the program accepts. Comparisons in points allow a billionth of a point for rounding.

These are proved of the whole run:
- **Every new curve is well formed.** It has one whole-number entry for each level of the curve in use, never decreases, and keeps blank paper and solid ink unchanged.
- **No entry moves further than the step.** That's `--max-step`, or without it, 5% of that ink's scale, rounded up.
- **An unsteady ink gets no new curve.** Every sheet has to have a solid, and no two sheets' solids may differ by more than `--max-solid-spread`. A sheet's solid is the median of its solid patches, and every two sheets also need a pair of actual patches within that limit.
- **That limit still holds once smudged solids have been replaced,** or else the ink neither gets a new curve nor is called good enough. Which solids are replaced, and that the tints are then measured against the replacements, is only tested.
- **Every row of readings is filed once,** under the ink, sheet and level that it names, with its density rounded. No sheet is made up or split.
- **The gray inks all get new curves, or all keep their old ones.**
- **An ink is only called good enough** if `--good-enough` was given, and no level's error now is larger than that. The error comes from the fitted curve, and not straight from the readings.
- **The table has one line for each level of each ink.** The plate value is from its new curve, or from the curve in use if it was refused or good enough.
- **No input is overwritten.** A run saves one file at most, which is `--out`, and only after finding that it isn't the same file as any input. That doesn't cover an input that's piped in, or another program moving files during the run.

These are proved of one stage at a time. That the command gives each stage the right input, and uses its answer, is only tested:
- **Steady solids pass the first comparison of the sheets.** With three sheets or more, it only refuses an ink if a solid is missing, if the sheets' solids are too far apart, or if one sheet's solid patches disagree, as NOTES.md words it. Solid patches that are all within the limit always pass. That steady sheets also pass the second comparison, after smudged solids are replaced, is only tested.
- **No reading is lost.** Each patch is converted to dot area once, keeps its sheet and level, and is counted as either averaged or left out. An average needs two readings, and a level that's on only one sheet gets none. Which readings are left out is only tested.
- **An ink's tints are said to barely change** exactly when two usable levels are at least half of the plate scale apart (rounded down), and the higher is less than 5 points darker. Working out those levels and their areas is only tested.
- **Tints that print out of order are averaged together until none is lighter than the one before,** and those averages stand for as many readings as went into them.
- **`--gray` touches only the gray inks.** It refuses the gray inks only if one would be refused alone, and leaves every other ink's result unchanged.
- **Gray inks are never aimed at blank paper** where the target asks for ink. That they're aimed at 2% or more is only tested, and the step or rounding can still leave a tint on a plate value that prints nothing.
- **The gray inks' worst spread** is the widest of any level.
- **Gray inks that are kept as good enough are in balance.** Their spread now is within `--max-gray-spread`, or 5 points without it. Gathering their areas for that spread is only tested.
- **Every ink that's good enough is kept,** unless it's refused, or it's gray and either another gray ink isn't good enough or their spread now is over the limit. Every other ink's result is left unchanged.
- **An ink's report says `keeps its curve`** after its name exactly when it was kept as good enough.

**No area or error is proved to be right.** The fitted areas, the target at each level, the `expected_error` column, and the levels and inks that a report names are only tested. Nor do the proofs say that an ink gets a new curve, that the curve is a good one, or that the program can't crash. They rely on the claims of Stet's standard and CSV libraries.

## What's checked on every run
- Each curve in use is checked as it's read, and that check is proved to accept exactly the curves that never decrease and keep paper and solid unchanged.
- Balancing never leaves a wider worst spread than correcting each ink alone. Each run compares the two, and it's proved that if the balanced curves lose, the inks are corrected alone instead. Gray inks that keep their curves aren't balanced, and may be further apart than new curves would leave them.
- Densities, options and the target are checked against their ranges.
- The program checks its own arithmetic and indexes, and that the points of a fitted curve rise. If one of those checks failed, the run would stop with an error.

## What's only tested
The tests use made-up readings and simulated presses. **No real press data has been tried.**

- **Good strips get a smooth curve that reaches the target, and the expected error is right.** Some of the simulated presses drop small dots, or fill in their shadows.
- **The fit follows the readings.** It's compared with the textbook formula, and on presses of any rising shape, it's no further out at a measured tint than the worst noise.
- **A smudge doesn't bend the curve,** as rule 6 in NOTES.md words it. That's tried on noisy sets of three to five sheets, and by darkening and lightening each patch of three identical sheets. On those, a blemish that's too faint to be reported moves the fit by less than a third of the tolerance.
- **Smudges are told from inking.** On sheets that are inked differently, a smudged tint, or a smudge on one of two solids, is as if it weren't measured. A sheet that's too light or heavy is refused though one of its two solids is smudged, and solids that differ in the same way on every sheet pass. The tests that smudge a solid on such sheets have no noise.
- **Readings are judged fairly.** Those that are equally far out are treated alike, and one exactly at the tolerance is kept. That's tried on shadows, on solids, and on paper that splits the sheets evenly. Measuring a patch again gives its sheet no more say.
- **Gray balance and `--good-enough` give the right entries, errors and report,** and change nothing for the other inks. Each is compared with a simple, slow version, which borrows the program's fitted curve.
- **Repeated runs with `--gray` get every tint to print, in balance,** on presses that drop dots and are measured at every level.
- **The files and options are read correctly.** That covers the default limits, that no row is lost or changed, and several inks on different scales with their rows mixed.
- **The report and the exit codes are right.** That covers dot area, what `--tolerance` decides, the warning about a gap, the other reasons for refusing an ink, and the two reports above.
- **A crash or a failing disk leaves the old table or the new one,** and a link to an input counts as that input.
- **Large jobs are quick.** Four 16-bit curves with 327,680 readings take about a second, and so does balancing three that were measured at every level.

## Working on it
`stet prove` checks the proofs, and `stet test --scripts` runs the tests. The comment at the top of a module's .tests file says which of the rules in NOTES.md it covers. The tests share three files of helpers in src/: press.tests simulates a press, inks.tests makes up inks, and runs.tests runs the command on them.
