#!/bin/sh
# Runs the built program, $PROGRAM, on a very large day.
set -eu

folder=$(mktemp -d)
trap 'rm -rf "$folder"' EXIT
cd "$folder"

cat > lab.json <<'END'
{
  "time_zone": "UTC",
  "conditions": {"bench": "ambient", "fridge": "chilled"},
  "tests": {"glucose": {"limits": {"bench": "4h", "fridge": "44h"}, "max_thaws": 0}},
  "hours": [{"days": ["mon", "tue"], "opens": "08:00", "closes": "17:00"}],
  "runs": [{"id": "tuesday", "start": "2027-01-05T09:00:00Z", "tests": ["glucose"]}]
}
END

# Each of 100,000 tubes is divided off the one before it.
awk 'BEGIN {
  print "[{\"at\":\"2027-01-04T09:00:00Z\",\"tube\":\"T1\",\"event\":\"collect\",\"tests\":[\"glucose\"]}"
  for (n = 2; n <= 100000; n++)
    printf ",{\"at\":\"2027-01-04T09:30:00Z\",\"tube\":\"T%d\",\"event\":\"divide\",\"portion\":\"T%d\"}\n", n - 1, n
  print "]"
}' > tubes.json

"$PROGRAM" lab.json tubes.json --at 2027-01-04T10:00:00Z > out

expect_on_every_tube() {
  count=$(grep -cxF -- "$1" out) || true
  [ "$count" = 100000 ] || { echo "expected '$1' 100000 times, but got $count"; exit 1; }
}

expect_on_every_tube '  so far: unrecorded 1h0m0s'
expect_on_every_tube '  CHILL in fridge by Mon 2027-01-04 11:00:00 UTC'
expect_on_every_tube '  glucose: 25.0% used, run tuesday at Tue 2027-01-05 09:00:00 UTC'
