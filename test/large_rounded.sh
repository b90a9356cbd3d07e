#!/bin/sh
# Runs the same year as large_age_bands.sh, with the largest step.
set -e
here="$(dirname "$0")"

sed -f "$here/enlarge.sed" -e 's/"plans"/"round_to": 1000, "plans"/' \
  "$here/../examples/mara_age_bands.json" > villa.json
"$PROGRAM" villa.json --out rates.csv > report
grep -q 'Family Cottage: 12,376 parties on each of 8,790 stays' report
grep -q '^Family Cottage,Standard,1,2027-01-04,2027-03-31,USD,.*,1200001000.00,0.00,' rates.csv
