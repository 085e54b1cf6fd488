# Notes

## Open questions
- **What is the target?** SPEC.md doesn't give one. The default is the usual newsprint aim of 26 points of gain in the midtones, in whole points. It wasn't checked against a copy of ISO 12647-3. `--target` takes any other, including no gain at all.
- **Were the strips printed through the curve in use?** We assume so. Strips that bypassed it would give a wrong correction, and the readings can't show which happened.
- **What does the step limit?** We take it as the distance from an entry to the same entry of the curve in use, and not to its neighbor. The default, 5% of the scale, is our choice.
- **How much solid variation is too much?** By default, more than 0.10 density between the darkest sheet and the lightest. That's our choice too.

## Rules that must always hold
1. Every table has one whole-number entry for each input level.
2. A darker input never gets a lighter plate value.
3. Blank paper stays blank, and solid ink stays solid.
4. No entry moves further from the curve in use than the allowed step.
5. An ink whose solid density varies too much between sheets gets no new curve.
6. A smudge on one sheet doesn't bend the curve.
7. A run never overwrites its inputs, and never leaves half a table in the output file.
