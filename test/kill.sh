#!/bin/sh
# Kills the built program at various times in loads that cascade, and checks what's left.
set -eu

batch=4000
"$PROGRAM" db init --capacity 8
for round in $(seq 1 30); do
  awk -v round="$round" -v batch=$batch 'BEGIN {
    srand(round)
    print "tag,latitude,longitude,day"
    for (i = 0; i < batch; i++)
      printf "%d,%.5f,%.5f,2026-07-%02d\n", round * batch + i, 4 + 10 * rand(), 34 + 13 * rand(), round
  }' > sheet.csv
  old=$(((round - 1) * batch))
  new=$((round * batch))

  "$PROGRAM" db load sheet.csv > printed &
  loader=$!
  if [ $((round % 2)) = 0 ]; then
    sleep "$(printf '0.%03d' "$round")"
  else
    # Aim for the time when pages are being overwritten.
    tries=0
    while [ ! -e db/journal ] && [ $tries -lt 100000 ]; do tries=$((tries + 1)); done
  fi
  kill -9 $loader 2> /dev/null || true
  wait $loader 2> /dev/null || true

  found=$("$PROGRAM" db check)
  case $found in
    "ok: seedlings $old,"* | "ok: seedlings $new,"*) ;;
    *) echo "round $round left part of a load: $found"; exit 1 ;;
  esac

  "$PROGRAM" db load sheet.csv > printed
  "$PROGRAM" db check | grep -q "^ok: seedlings $new,"
  [ ! -e db/journal ]
done
