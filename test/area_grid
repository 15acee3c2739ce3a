# Draws areas.csv, for the scripts that report and list a million seedlings.
#
# It has 25 rows of 40 neighboring areas, w0 to w999, with 500 corners each. In units of 0.0001
# degrees from 4 N 34 E, each is 2,490 high and 2,000 wide. Their sides zigzag at 45 degrees, and a
# seedling on a border belongs to the area to the south or the west, which comes first.
set -eu
export LC_ALL=C

# For awk, in those units: how far east a side is pushed at the height y, and a position in degrees.
grid_functions='
function zigzag(y) { return y % 20 < 10 ? y % 20 : 20 - y % 20 }
function position(y, x) { return sprintf("%.10g,%.10g", 4 + y / 10000, 34 + x / 10000) }'

awk "$grid_functions"'
BEGIN {
  print "area,latitude,longitude"
  for (area = 0; area < 1000; area++)
    for (corner = 0; corner < 500; corner++) {
      y = 2490 * int(area / 40) + 10 * (corner < 250 ? corner : 499 - corner)
      x = 2000 * (area % 40 + (corner >= 250)) + zigzag(y)
      print "w" area "," position(y, x)
    }
}' > areas.csv
