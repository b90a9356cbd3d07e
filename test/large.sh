#!/bin/sh
# Runs the built program on a year of the largest room, the longest stays and the highest rate.
set -e
here="$(dirname "$0")"

sed -f "$here/enlarge.sed" "$here/../examples/mara.json" > villa.json
"$PROGRAM" villa.json --out rates.csv > report
grep -q 'Family Cottage: 12,376 parties on each of 8,790 stays' report
grep -q '^Family Cottage,Standard,1,2027-01-04,2027-03-31,2,USD,200000200.00,' rates.csv
grep -qx '  Family Cottage, Green: the minimum of 500.00 is above the lowest rate, 320.00' report
