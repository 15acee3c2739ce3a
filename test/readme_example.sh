#!/bin/sh
# Runs the first campaign in README.md, and compares what it prints with what's shown there.
set -eu

# The example is that section's indented lines, once the program has been built.
sed -n '/^Start a campaign/,/^## /s/^    //p' "$(dirname "$0")/../README.md" > example
sed -n 's/^# //p' example > shown
grep -q '^(total),' shown

ln -s "$PROGRAM" seedlings
sh -e example > printed
diff shown printed
