#!/bin/sh
# Times reports and lists on a road to the northeast, a road due east, and a sheet sorted by area.
. "$(dirname "$0")/layout_helpers"

try_layout 'y = 4.5 + i / 1e6 + rand() / 5000; x = 34.5 + i / 1e6 + rand() / 5000'
try_layout 'y = 5; x = 34.5 + i / 1e6'
try_layout 'y = 4 + .249 * (int(i / 40000) + rand()); x = 34 + .2 * (int(i / 1000) % 40 + rand())'
