#!/bin/sh
# Runs three 16-bit inks, each measured at every level on three sheets, through the built program,
# and checks that the two that are good enough keep exactly their old entries.
set -eu

# The curves bend a little, so that a straight one can't pass for them.
curve='function plate(level) { return level - int(level * (65535 - level) / 1000000) }'
awk "$curve"' BEGIN {
  print "ink,level,plate"
  for (ink = 1; ink <= 3; ink++) for (level = 0; level <= 65535; level++) print ink "," level "," plate(level)
}' > curves.csv

# Through those curves, only the first two inks print within 4 points of the target.
awk "$curve"' BEGIN {
  split("2.2 2.25 2.8", dot_gain)
  print "sheet,ink,level,density"
  for (sheet = 1; sheet <= 3; sheet++) for (ink = 1; ink <= 3; ink++) for (level = 0; level <= 65535; level++) {
    inked = 1 - (1 - plate(level) / 65535) ^ dot_gain[ink]
    printf "%d,%d,%d,%.4f\n", sheet, ink, level, -log(inked * 10 ^ -1.1 + (1 - inked) * 10 ^ -0.2) / log(10)
  }
}' > strips.csv

"$PROGRAM" strips.csv -c curves.csv -o new.csv --good-enough 4 --gray 1,2 > report
[ "$(grep -c '^[12]: keeps its curve' report)" = 2 ] || { echo "a good curve wasn't kept"; exit 1; }
grep -q '^3: new curve' report || { echo "the dark ink got no new curve"; exit 1; }

grep '^[12],' curves.csv > old_entries
grep '^[12],' new.csv | cut -d, -f1-3 | cmp - old_entries
