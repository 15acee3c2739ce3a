# For the scripts that time reports and lists of a million seedlings.
. "$(dirname "$0")/area_grid"

# A command needs a second or two. The limit is on processor time, so a busy machine can meet it.
quickly() {
  (ulimit -t 10; "$PROGRAM" db "$@" > found) || { echo "$*: failed, or took over 10 s"; exit 1; }
}

# Takes awk statements that set y and x to the degrees of seedling i. Seedlings are planted 20 at a
# time, on days scattered over eight seasons.
try_layout() {
  awk 'BEGIN {
    print "tag,latitude,longitude,day"; srand(1)
    for (i = 0; i < 1000000; i++) {
      if (i % 20 == 0)
        day = sprintf("%d-%02d-%02d", 2019 + int(8 * rand()), 5 + int(5 * rand()), 1 + int(30 * rand()))
      '"$1"'
      printf "%d,%.7f,%.7f,%s\n", i, y, x, day
    }
  }' > sheet.csv

  # Each seedling's tag, day and area, in whole units that are 1,000 times finer than the grid's.
  awk -F, 'NR > 1 {
    y = int($2 * 1e7 + 0.5) - 4e7
    x = int($3 * 1e7 + 0.5) - 34e7 - (y % 20000 < 10000 ? y % 20000 : 20000 - y % 20000)
    row = int((y - 1) / 2490000)
    column = int((x - 1) / 2000000)
    is_held = y >= 0 && x >= 0 && row < 25 && column < 40
    print $1 "," $4 "," (is_held ? "w" (40 * row + column) : "(elsewhere)")
  }' sheet.csv > expected

  rm -rf db
  "$PROGRAM" db init
  "$PROGRAM" db load sheet.csv

  quickly report areas.csv
  expect_report < expected
  quickly report areas.csv --from 2020-07-15
  awk -F, '$2 >= "2020-07-15"' expected | expect_report
  for name in "$(sed -n 500000p expected | cut -d, -f3)" w999 '(elsewhere)'; do
    quickly list areas.csv --area "$name"
    tail -n +2 found | cut -d, -f1,4,6 > listed
    grep ",$name\$" expected | cmp listed -
  done
}

# Compares the report that was found with the seedlings on standard input.
expect_report() {
  awk -F, '{ of[$3]++ } END { of["(total)"] = NR; for (name in of) print name, of[name] }' |
    sort > counted
  awk -F, 'NR > 1 && $2 > 0 { print $1, $2 }' found | sort | cmp counted -
}
