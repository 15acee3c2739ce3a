#!/bin/sh
# Reports and lists a million seedlings by 1,000 neighboring areas of 500 corners each, and compares
# the output with awk's, which knows each seedling's area from how the borders were drawn.
. "$(dirname "$0")/area_grid"

# Seedlings stand on the grid's own units, so some are exactly on a border.
awk "$grid_functions"'
function report(name,    survived, checked, rate) {
  survived = of[name, "survived"]
  checked = survived + of[name, "died"]
  if (checked > 0) rate = sprintf("%.1f", int((2000 * survived + checked) / (2 * checked)) / 10)
  printf "%s,%d,%d,%d,%d,%s\n", name, checked + of[name, "unchecked"],
    survived, of[name, "died"], of[name, "unchecked"], rate > "report.csv"
}
BEGIN {
  srand(1)
  split("survived died unchecked", statuses)
  print "tag,latitude,longitude,day,status,area" > "list.csv"
  for (tag = 0; tag < 1000000; tag++) {
    y = 1 + int(63000 * rand())
    x = 1 + int(81000 * rand())
    row = int((y - 1) / 2490)
    column = int((x - 1) / 2000)
    name = row < 25 && column < 40 ? "w" (40 * row + column) : "(elsewhere)"
    status = statuses[1 + int(3 * rand()) % 3]
    printf "%d,%s,2026-07-%02d,%s,%s\n",
      tag, position(y, x + zigzag(y)), 1 + tag % 31, status, name > "list.csv"
    of[name, status]++
    of["(total)", status]++
  }

  print "area,planted,survived,died,unchecked,survival" > "report.csv"
  for (area = 0; area < 1000; area++) report("w" area)
  report("(elsewhere)")
  report("(total)")
}'

"$PROGRAM" db init
"$PROGRAM" db load list.csv
"$PROGRAM" db survey list.csv

timeout 60 "$PROGRAM" db report areas.csv > found
cmp found report.csv
timeout 60 "$PROGRAM" db list areas.csv > found
cmp found list.csv
for name in w517 '(elsewhere)'; do
  timeout 60 "$PROGRAM" db list areas.csv --area "$name" --status died > found
  grep -e '^tag,' -e ",died,$name\$" list.csv | cmp found -
done

# Two of an area's seedlings swap tags, by way of a spare one.
grep ',w517$' list.csv > site.csv
first=$(head -n 1 site.csv | cut -d, -f1)
last=$(tail -n 1 site.csv | cut -d, -f1)
"$PROGRAM" db retag "$first" 1000000
"$PROGRAM" db retag "$last" "$first"
"$PROGRAM" db retag 1000000 "$last"
"$PROGRAM" db list areas.csv --area w517 | tail -n +2 > found
sed -e "s/^$first,/$last,/;t" -e "s/^$last,/$first,/" site.csv | sort -n | cmp found -
"$PROGRAM" db report areas.csv | cmp - report.csv
"$PROGRAM" db check | grep '^ok: seedlings 1000000,'
