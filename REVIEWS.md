# Reviews

## 2027-01-08, of 2186c3c
I found one bug. All of the readings were simulated.

Tried on the built program:
- 6,000 random jobs of four inks, on scales from 1 to 1023, with and without `--gray` and `--good-enough`. None panicked or broke rules 1 to 4 or 11 to 15, and the order of rows changed no table.
- About 80,000 single smudges, mostly on unevenly inked sheets, against the same run without that patch.
- 600 presses, some of which drop dots or plug, each corrected up to 14 times. 592 ended good enough.
- Odd option values and ink names, decimal commas, a byte-order mark, a file cut short or joined to itself, links, pipes, and a table read back as the curves.
- A million readings, 30,000 sheets and 5,000 inks. Each run took under 3 s.

### Bug: on a sheet that's inked differently, a smudged tint can be kept, and its clean solid blamed
Ink `k` has levels 0 to 100, with `plate` equal to `level`, and there are no options. Sheet 3 is inked more lightly, within the allowed spread, and its 80% patch is smudged from 0.86 to 0.96.

| Level | 0 | 20 | 40 | 60 | 80 | 100 |
|-|-|-|-|-|-|-|
| Sheets 1 and 2 | 0.22 | 0.35 | 0.51 | 0.70 | 0.92 | 1.10 |
| Sheet 3 | 0.22 | 0.35 | 0.49 | 0.67 | **0.96** | 1.00 |

**The right answer,** by rule 6 in NOTES.md, is to name sheet 3's level 80, and write the table that comes from not measuring it. That patch reads 98.1% beside two of 92.2%, and is 15 points out in density. The solid is inking, since the sheet's clean tints fit it better than the others' solid: 2.2 points out in all, against 5.5. With that row removed, or at 0.86, the program agrees, and leaves nothing out.

**The program** exits with 0, averages the smudge in, and names only the clean solid:

    left out: sheet 3, level 100, which read 96.1%

27 entries differ from the run without that row. Level 80 gets plate 82 instead of 84. A heavier smudge of 1.05 is handled rightly.

A scuffed tint on a more heavily inked sheet does the same. In a sweep of three sheets with one inked 0.05 to 0.1 off, it happened to 2% of smudges with a patch every 20%, 6% with one every 25%, and none with one every 10%. Entries moved by up to 3 of 100.

### For the owner to decide
Each of these follows the ticket, README.md or NOTES.md, but could hurt a user.
1. **Should an ink be good enough when every sheet reads a level beyond the limit?** Three sheets are on target, except that level 80 prints 98% (target 94) and level 90 prints 94% (target 98). The fit pools the two, so the report says `0.5 at worst`, and `--good-enough 3` keeps the curve with no warning. The ticket goes by the fitted area, which may miss a level's readings by up to `--tolerance`.
2. **Should a single tint be enough to keep a curve?** With only paper, 50% and solid measured, `--good-enough 3` keeps it and exits with 0. The report does warn of the gap.
3. **Should gray inks keep their curves while they're out of balance?** With one 2.9 points light and one 2.9 dark, `--good-enough 3` keeps both and exits with 4, as it will on every run. New curves would cut the spread from 5.7 to 1.8. The report says `OUT OF BALANCE with the new curves`, though there are none.
4. **Should a gray ink that's good enough get a new curve because another isn't?** One that was 2.0 points out, with `--good-enough 3`, had 84 entries changed. The ticket says that it keeps its curve, and rule 11 says that it can't.
5. **Should a level be trusted when two of three sheets are smudged there?** With 40% at 66% on the clean sheet and 73% on the others, the clean one is named and the curve follows the smudges. README.md's case of two unequal smudges also comes out as it says.
6. **Should the program notice old readings?** Running the example's strips again, with the new table as `--curves`, corrects black twice with no warning: level 50 goes to plate 45, and then 40. Nothing in the readings says which curve printed them.
