#!/bin/sh
# Runs the same year as large_age_bands.sh, with the largest step.
set -e

sed -e 's/"max_guests": 4/"max_guests": 12/' \
  -e 's/"max_adults": 3/"max_adults": 12/' \
  -e 's/"check_up_to_nights": 10/"check_up_to_nights": 30/' \
  -e 's/"sharing": 430/"sharing": 100000000/' \
  -e 's/"plans"/"round_to": 1000, "plans"/' \
  "$(dirname "$0")/../examples/mara_age_bands.json" > villa.json

"$PROGRAM" villa.json --out rates.csv > report
grep -q 'Family Cottage: 12,376 parties on each of 8,790 stays' report
grep -q '^Family Cottage,Standard,1,2027-01-04,2027-03-31,USD,.*,1200001000.00,0.00,' rates.csv
