#!/bin/sh
# Times reports and lists on the work of crews who plant side by side, each along roads of random
# direction and length, in and around the areas.
. "$(dirname "$0")/layout_helpers"

# Takes the number of crews, the seedlings on each road, and a road's width in degrees.
try_crews() {
  try_layout "
    crew = i % $1; along = int(i / $1) % $2 / $2
    if (along == 0) {
      from_y[crew] = 3.5 + 7 * rand(); from_x[crew] = 33.5 + 9 * rand()
      to_y[crew] = 3.5 + 7 * rand(); to_x[crew] = 33.5 + 9 * rand()
    }
    y = from_y[crew] + along * (to_y[crew] - from_y[crew]) + $3 * rand()
    x = from_x[crew] + along * (to_x[crew] - from_x[crew]) + $3 * rand()"
}

try_crews 1 500000 0
try_crews 3 400000 0.001
try_crews 2 50000 0.3

# One crew works across everything from the west, while another does from the south.
try_layout 'y = 4 + 6.3 * (i % 2 ? rand() : i / 1e6); x = 34 + 8.1 * (i % 2 ? i / 1e6 : rand())'
