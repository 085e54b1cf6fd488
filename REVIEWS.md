# Reviews

## 2027-01-08, of 2186c3c
I found one bug. All of the readings were simulated.

Tried on the built program:
- 6,000 random jobs of four inks, on scales from 1 to 1023, with and without `--gray` and `--good-enough`. None panicked or broke rules 1 to 4 or 11 to 15, and the order of rows changed no table.
- About 80,000 single smudges, mostly on unevenly inked sheets, against the same run without that patch.
- 600 presses, some of which drop dots or plug, each corrected up to 14 times. 592 ended good enough.
- Odd option values and ink names, decimal commas, a byte-order mark, a file cut short or joined to itself, links, pipes, and a table read back as the curves.
- A million readings, 30,000 sheets and 5,000 inks. Each run took under 3 s.

### Bug: on a sheet that's inked differently, a smudged tint can be kept, and its clean solid blamed
Ink `k` has levels 0 to 100, with `plate` equal to `level`, and there are no options. Sheet 3 is inked more lightly, within the allowed spread, and its 80% patch is smudged from 0.86 to 0.96.

| Level | 0 | 20 | 40 | 60 | 80 | 100 |
|-|-|-|-|-|-|-|
| Sheets 1 and 2 | 0.22 | 0.35 | 0.51 | 0.70 | 0.92 | 1.10 |
| Sheet 3 | 0.22 | 0.35 | 0.49 | 0.67 | **0.96** | 1.00 |

**The right answer,** by rule 6 in NOTES.md, is to name sheet 3's level 80, and write the table that comes from not measuring it. That patch reads 98.1% beside two of 92.2%, and is 15 points out in density. The solid is inking, since the sheet's clean tints fit it better than the others' solid: 2.2 points out in all, against 5.5. With that row removed, or at 0.86, the program agrees, and leaves nothing out.

**The program** exits with 0, averages the smudge in, and names only the clean solid:

    left out: sheet 3, level 100, which read 96.1%

27 entries differ from the run without that row. Level 80 gets plate 82 instead of 84. A heavier smudge of 1.05 is handled rightly.

A scuffed tint on a more heavily inked sheet does the same. In a sweep of three sheets with one inked 0.05 to 0.1 off, it happened to 2% of smudges with a patch every 20%, 6% with one every 25%, and none with one every 10%. Entries moved by up to 3 of 100.

### For the owner to decide
Each of these follows the ticket, README.md or NOTES.md, but could hurt a user.
1. **Should an ink be good enough when every sheet reads a level beyond the limit?** Three sheets are on target, except that level 80 prints 98% (target 94) and level 90 prints 94% (target 98). The fit pools the two, so the report says `0.5 at worst`, and `--good-enough 3` keeps the curve with no warning. The ticket goes by the fitted area, which may miss a level's readings by up to `--tolerance`.
2. **Should a single tint be enough to keep a curve?** With only paper, 50% and solid measured, `--good-enough 3` keeps it and exits with 0. The report does warn of the gap.
3. **Should gray inks keep their curves while they're out of balance?** With one 2.9 points light and one 2.9 dark, `--good-enough 3` keeps both and exits with 4, as it will on every run. New curves would cut the spread from 5.7 to 1.8. The report says `OUT OF BALANCE with the new curves`, though there are none.
4. **Should a gray ink that's good enough get a new curve because another isn't?** One that was 2.0 points out, with `--good-enough 3`, had 84 entries changed. The ticket says that it keeps its curve, and rule 11 says that it can't.
5. **Should a level be trusted when two of three sheets are smudged there?** With 40% at 66% on the clean sheet and 73% on the others, the clean one is named and the curve follows the smudges. README.md's case of two unequal smudges also comes out as it says.
6. **Should the program notice old readings?** Running the example's strips again, with the new table as `--curves`, corrects black twice with no warning: level 50 goes to plate 45, and then 40. Nothing in the readings says which curve printed them.

## 2027-01-08, of a3b52d1
I found two more bugs. The code is the same as in the review above, so its bug is still open. All of the readings were simulated.

Tried on the built program:
- Repeated runs, each reading strips that were printed through the last table. That was 2,430 presses with nine targets, and several hundred sets of gray inks. On some that drop dots or plug, I also compared the curves with what the press really prints.
- About 15,000 smudges on strips with one to three paper and solid patches, some of them measured again.
- 12,000 inks with up to three smudges, missing patches, paper that varies by sheet, bent curves in use and other tolerances. These showed no bug.
- `--out` as standard output, a folder and an input by another path, a full or closed standard output, huge steps, extreme targets, and CSV with other line endings, separators, encodings and stray quotes. None panicked or overwrote an input.
- 3,000 gray inks at once, which took under 2 s.

### Bug: `--gray` can blank the lightest tints, and leave the inks out of balance for good
Inks `c` and `y` have levels 0 to 100, and start with `plate` equal to `level`. Three identical sheets have a patch at every second level. Yellow drops its dots up to plate 6.

- Cyan prints an area of `a = 1 - (1 - x)^2`, with `x = plate / 100`.
- Yellow does the same, with `x = max(0, plate - 6) / 94`.
- A reading is `-log10(a * 10^-1.1 + (1 - a) * 10^-0.22)`, to three places.

Run with `--gray c,y --max-step 2`. Then do as the report says: print through the new table, measure, and run again.

**The right answer** is for the runs to bring both inks to the target and into balance, since the step should only slow that down. Without `--gray` they do, by the third run. From the fifth the table stays the same, with yellow 1.0 points out at worst and the inks 2.0 apart.

**The program** moves yellow's lightest entries away from the target, and cyan's with them. These are the plates for levels 0 to 5:

| | Cyan | Yellow | Exit code |
|-|-|-|-|
| Run 1 | 0, 0, 0, 1, 2, 3 | 0, 0, 2, 4, 6, 7 | 0 |
| Run 5, and every later one | 0, 0, 0, 1, 3, 4 | 0, 0, 0, 3, 6, 8 | 4 |
| Run 5 without `--gray` | 0, 1, 2, 3, 4, 6 | 0, 6, 8, 9, 10, 11 | 0 |

Yellow's levels 1 to 4 print nothing, and nor do cyan's 1 and 2, which were on target. Each later run writes the table that it was given, and says:

    expected remaining error: 0.7 points on average, 8.8 at worst (level 4)
    the step held back 5 entries, so print and measure again with the new curve
    ...
    gray (c, y): OUT OF BALANCE with the new curves

Each run seems to follow NOTES.md's shared aim, and rule 12. I count it as a bug because the option ends up further from both balance and the target than leaving it off, and the report's advice can never help.

I saw it when dots drop out over about twice the step or more, and a tint is measured there. The default step did it too, with dots that drop up to plate 12. It also happened on a scale of 255, but not on presses that only plug.

### Bug: a smudge on one of a sheet's two solids gets its clean patches blamed, if it's inked differently
Ink `k` has levels 0 to 100, with `plate` equal to `level`, and there are no options. Each sheet has two solid patches. Sheet 3 is inked more lightly, within the allowed spread, and its second solid is smudged from 1.04 to 1.20.

| Level | 0 | 10 | 20 | 30 | 40 | 50 | 60 | 70 | 80 | 90 | 100 | 100 |
|-|-|-|-|-|-|-|-|-|-|-|-|-|
| Sheets 1 and 2 | 0.22 | 0.30 | 0.38 | 0.47 | 0.57 | 0.68 | 0.79 | 0.90 | 1.00 | 1.07 | 1.10 | 1.10 |
| Sheet 3 | 0.22 | 0.30 | 0.38 | 0.47 | 0.56 | 0.66 | 0.76 | 0.86 | 0.95 | 1.02 | 1.04 | **1.20** |

**The right answer,** by rule 6, is to name only the 1.20, and measure sheet 3 against its other solid patch. The 1.20 is the level's worst reading, 11 points out in density. With that row removed, or at 1.04, the program leaves nothing out, and both runs give the same table.

**The program** exits with 0, and names three clean patches along with the smudge:

    left out: sheet 3, level 80, which read 93.7%
    left out: sheet 3, level 90, which read 96.9%
    left out: sheet 3, level 100, which read 97.8%
    left out: sheet 3, level 100, which read 103.1%

47 entries differ from the run without that row. Level 69 gets plate 69 instead of 67.

A scuff of 1.00 beside a heavy 1.17 does the same. In a sweep with the smudge on a sheet that was inked 0.03 to 0.1 off, a clean reading was named in 298 of the 532 cases that weren't refused, and entries moved by up to 4 of 100. It also happened when a different sheet was the odd one, but never on evenly inked sheets. Unlike the last review's bug, no tint is smudged, and it happens with a patch every 5%.

### For the owner to decide
These continue the list above. Each follows README.md or NOTES.md, but could hurt a user.

7. **Should a second run undo a good first one on a press that drops dots?** Take one ink on a scale of 255 that prints like the yellow above, but drops dots up to 5%, with a patch every 5% and no noise. The first run gives levels 1 to 4 plates 14 to 17, and every level really prints within 1.2 points of the target. The second has no patch among the dropped dots, and moves those to 4, 7, 9 and 11, which print nothing. It reports an improvement from 3.7 to 1.3 at worst, with no warning, when the truth is 4.2. Later runs leave them blank, and `--good-enough 3` doesn't prevent it. README.md says that the expected error leaves out what happens between tints, but not that a right curve can be made wrong.
8. **Should one smudge get a thin sheet past rule 5?** Beside sheets at 1.10, one with solids of 0.92 and 0.92 refuses the ink. If one of those is smudged to 1.10, their median passes. Both are named, but the ink gets a new curve and the run exits with 0.
9. **Should a level that's on only two sheets be trusted when they disagree?** With a clean 0.47 and a smudged 0.54 at 30%, each is just within the tolerance of their median. The level comes out 4.8 points too dark, entries move by up to 3, and nothing is named.
10. **Should the program's own curve be able to get an ink refused?** With the target `50,50`, a patch every 25% and a press that gains 28 points, six runs bring level 75 down to plate 47. The seventh refuses the ink, for having `no usable patch between plate values 47 and 100`, and will until the strip is changed.
11. **Should a quoted cell be allowed to swallow a row of readings?** If two neighboring rows have a ditto mark (`"`) in a notes column, that's one CSV cell with a line break in it. The second reading is dropped without a word. In the example, doing so at black's levels 40 and 50 on sheet 2 only moved four expected errors by 0.1.
