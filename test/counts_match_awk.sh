#!/bin/sh
# Loads and surveys a million seedlings, and compares counts with awk's, which checks every one.
set -eu

# Each site has 2,000 seedlings in rows, and two in a row share a GPS reading.
awk 'BEGIN {
  srand(1)
  split("survived survived died unchecked", statuses)
  print "tag,latitude,longitude,day,status"
  for (i = 0; i < 1000000; i++) {
    if (i % 2000 == 0) { south = 4 + 10 * rand(); west = 34 + 13 * rand() }
    day = int(i / 11112)
    printf "%d,%.5f,%.5f,2026-%02d-%02d,%s\n", i,
      south + int(i % 2000 / 50) * 0.002, west + int(i % 50 / 2) * 0.002,
      6 + int(day / 30), 1 + day % 30, statuses[1 + int(4 * rand()) % 4]
  }
}' > sheet.csv

"$PROGRAM" db init
"$PROGRAM" db load sheet.csv
"$PROGRAM" db survey sheet.csv
"$PROGRAM" db check | grep '^ok: seedlings 1000000,'

# Takes south, north, west, east, and the first and last days.
compare() {
  expected=$(awk -F, -v s="$1" -v n="$2" -v w="$3" -v e="$4" -v from="$5" -v to="$6" '
    NR > 1 && $2 >= s && $2 <= n && $3 >= w && $3 <= e && $4 >= from && $4 <= to { all++; of[$5]++ }
    END {
      printf "%d planted, %d survived, %d died, %d unchecked",
        all, of["survived"], of["died"], of["unchecked"]
    }' sheet.csv)
  found=$("$PROGRAM" db count --south "$1" --north "$2" --west "$3" --east "$4" --from "$5" --to "$6")
  [ "$found" = "$expected" ] || { echo "$*: expected $expected, but got $found"; exit 1; }
}

compare -90 90 -180 180 2026-01-01 2026-12-31
compare 5 12 35 44 2026-06-20 2026-08-10
compare 8.5 9.5 37 40 2026-06-01 2026-08-30
compare 3 15 33 48 2026-07-17 2026-07-17
compare 9 9.01 33 48 2026-06-01 2026-08-30
compare 20 30 33 48 2026-06-01 2026-08-30
