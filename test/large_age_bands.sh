#!/bin/sh
# Runs the same year as large.sh, with the most age bands that a channel can have.
set -e
here="$(dirname "$0")"

sed -f "$here/enlarge.sed" "$here/../examples/mara_age_bands.json" > villa.json
"$PROGRAM" villa.json --out rates.csv > report
grep -q 'Family Cottage: 12,376 parties on each of 8,790 stays' report
grep -q '^Family Cottage,Standard,1,2027-01-04,2027-03-31,USD,.*,1200001200.00,0.00,' rates.csv
grep -qx '  Family Cottage, Green: the minimum of 500.00 is above the lowest rate, 320.00' report
