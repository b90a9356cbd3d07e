#!/bin/sh
# Runs the built program on a season that lasts until the last of all dates.
set -e

sed -e 's/2027-12-19/9999-12-31/' -e 's/2027-12-31/9999-12-31/' \
  "$(dirname "$0")/../examples/mara.json" > open.json

"$PROGRAM" open.json --out rates.csv > report
grep -q 'Safari Tent: 7 parties on each of 29,120,380 stays' report
grep -qx 'Safari Tent,Standard,1,2027-11-01,9999-12-31,1,USD,690.00,470.00,190.00' rates.csv
grep -qx '  Family Cottage, Mid: the minimum of 600.00 is above the lowest rate, 560.00' report
