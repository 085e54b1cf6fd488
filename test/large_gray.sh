#!/bin/sh
# Balances three 16-bit inks, each measured at every level on three sheets, through the built
# program, and checks the table against the step and the presses that the readings came from.
set -eu

awk 'BEGIN {
  print "ink,level,plate"
  for (ink = 1; ink <= 3; ink++) for (level = 0; level <= 65535; level++) print ink "," level "," level
}' > curves.csv

# The inks gain about 27, 33 and 38 points, and the step keeps them nearly 3 apart at best.
press='function area(ink, plate) { return 1 - (1 - plate / 65535) ^ (1.62 + 0.48 * ink) }'
awk "$press"' BEGIN {
  print "sheet,ink,level,density"
  for (sheet = 1; sheet <= 3; sheet++) for (ink = 1; ink <= 3; ink++) for (level = 0; level <= 65535; level++) {
    inked = area(ink, level)
    printf "%d,%d,%d,%.4f\n", sheet, ink, level, -log(inked * 10 ^ -1.1 + (1 - inked) * 10 ^ -0.2) / log(10)
  }
}' > strips.csv

"$PROGRAM" strips.csv -c curves.csv -o new.csv --gray 1,2,3 > report
grep -qF 'gray (1, 2, 3): in balance' report || { echo "they aren't in balance"; exit 1; }

awk -F, "$press"' function stop(why) { print why ": " $0; failed = 1; exit }
  NR == 1 { next }
  $3 - $2 > 3277 || $2 - $3 > 3277 { stop("it moved too far") }
  {
    prints[$1, $2] = 100 * area($1, $3)
    for (other = 1; other < $1; other++) {
      spread = prints[$1, $2] - prints[other, $2]
      if (spread > 3 || spread < -3) stop("it would print " spread " points from ink " other)
    }
  }
  END { exit failed || NR != 3 * 65536 + 1 }' new.csv
