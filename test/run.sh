#!/bin/sh
# Runs the built program, $PROGRAM, on a season that's far larger than any one mill's: 2,000
# growers, each with a turn on 168 days. The log is in grower order, so it has to be sorted.
set -eu

work=$(mktemp -d)
trap 'rm -rf "$work"' EXIT
cd "$work"

awk 'BEGIN {
  print "grower,estimate_kg,tolerance_percent"
  for (grower = 0; grower < 2000; grower++) print "farm" grower ",8400000,2"
}' > growers.csv

# The railway supplies none of farm0's bins, and farm1 declines all of its own.
awk 'BEGIN {
  print "date,grower,event,offered,filled,refused,kg,reason"
  for (grower = 0; grower < 2000; grower++) {
    cells = grower == 0 ? ",,," : grower == 1 ? ",5,,declined" : "5,,25000,"
    for (month = 6; month <= 11; month++)
      for (day = 1; day <= 28; day++)
        printf "2027-%02d-%02d,farm%d,turn,5,%s\n", month, day, grower, cells
  }
}' > log.csv

"$PROGRAM" growers.csv log.csv --bin-kg 5000 > report
tr -s ' ' < report > squeezed

expect_line() {
  grep -qxF -- "$1" squeezed || { echo "expected '$1' in:"; head squeezed; exit 1; }
}

expect_line 'The mill has taken 8,391,600,000 kg of 16,800,000,000 kg (49.95%).'
expect_line 'farm0 8,400,000 0 0 -4,195,800 4,195,800 0 behind'
expect_line 'farm1 8,400,000 0 0 -4,195,800 0 4,195,800 behind'
expect_line 'farm1999 4,200,000 4,200,000 0 4,200 0 0 even'
expect_line 'farm0 840 0 840 0 0'
expect_line 'farm1 840 0 0 0 840'

# A report that can't be written mustn't pass for one that was.
if [ -w /dev/full ]; then
  code=0
  "$PROGRAM" growers.csv log.csv --bin-kg 5000 > /dev/full 2> errors || code=$?
  [ "$code" -eq 3 ] || { echo "expected exit code 3 on a full disk, not $code"; cat errors; exit 1; }
fi
