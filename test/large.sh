#!/bin/sh
# Runs the built program on a year of the largest room, the longest stays and the highest rate.
set -e

sed -e 's/"max_guests": 4/"max_guests": 12/' \
  -e 's/"max_adults": 3/"max_adults": 12/' \
  -e 's/"check_up_to_nights": 10/"check_up_to_nights": 30/' \
  -e 's/"sharing": 430/"sharing": 100000000/' \
  "$(dirname "$0")/../examples/mara.json" > villa.json

"$PROGRAM" villa.json --out rates.csv > report
grep -q 'Family Cottage: 12,376 parties on each of 8,790 stays' report
grep -q '^Family Cottage,Standard,1,2027-01-04,2027-03-31,2,USD,200000200.00,' rates.csv
grep -qx '  Family Cottage, Green: the minimum of 500.00 is above the lowest rate, 320.00' report
