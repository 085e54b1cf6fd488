#!/bin/sh
# Runs four 16-bit curves, with 4,096 noisy patches of each ink on each of 20 sheets, through the
# built program, and checks the table against the rules and the press that the readings came from.
set -eu

awk 'BEGIN {
  print "ink,level,plate"
  for (ink = 1; ink <= 4; ink++) for (level = 0; level <= 65535; level++) print ink "," level "," level
}' > curves.csv

# A plate fraction p prints 1 - (1 - p)^2.2, and about one tint in 1,000 is smudged.
awk 'BEGIN {
  print "sheet,ink,level,density"
  for (sheet = 1; sheet <= 20; sheet++) for (ink = 1; ink <= 4; ink++) for (at = 0; at < 4096; at++) {
    area = 1 - (1 - at / 4095) ^ 2.2
    density = -log(area * 10 ^ -1.1 + (1 - area) * 10 ^ -0.2) / log(10)
    density += (++count * 7919 % 101 - 50) / 10000
    if (count % 997 == 0 && at < 4095) density += 0.3
    printf "%d,%d,%d,%.3f\n", sheet, ink, at * 65535 / 4095, density
  }
}' > strips.csv

"$PROGRAM" strips.csv -c curves.csv -o new.csv --max-step 2000 > report

# The file's last row is a sheet's only solid, so this shows that it was read to the end.
[ "$(grep -c 'new curve from 20 sheets' report)" = 4 ] || { echo "a sheet was lost"; exit 1; }

awk -F, 'function stop(why) { print why ": " $0; failed = 1; exit }
  NR == 1 { next }
  $2 != (NR - 2) % 65536 || $3 !~ /^[0-9]+$/ { stop("not one whole entry for each level") }
  ($2 == 0 || $2 == 65535) && $3 != $2 { stop("an end moved") }
  $2 > 0 && $3 < previous { stop("it decreases") }
  $3 - $2 > 2000 || $2 - $3 > 2000 { stop("it moved too far") }
  $2 == 26214 {
    error = 100 * (1 - (1 - $3 / 65535) ^ 2.2) - 66
    if (error > 0.3 || error < -0.3) stop("40% would miss its target")
  }
  { previous = $3 }
  END { exit failed || NR != 4 * 65536 + 1 }' new.csv
