#!/bin/sh
# Runs the built program, $PROGRAM, on the example tariffs. It starts in an empty folder.
set -e
examples="$(dirname "$0")/../examples"

"$PROGRAM" "$examples/mara.json" --out rates.csv
grep -qx 'Safari Tent,Standard,1,2027-01-04,2027-03-31,1,USD,590.00,370.00,190.00' rates.csv

"$PROGRAM" "$examples/mara_age_bands.json" --out rates.csv > report
grep -q '^Safari Tent  *Standard  *exact ' report

"$PROGRAM" --help > help
grep -q usage help
