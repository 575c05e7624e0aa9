#!/bin/sh
# Designs a wall in the deepest soil that's allowed, with far more of everything than a real one.
set -eu

awk -v cases=0 -f "$(dirname "$0")/largest_wall.awk" > wall.json

"$PROGRAM" wall.json > out

# There's a boundary every 0.1 m, and the table has all that the pile reaches.
tenths=$(sed -n 's/^Pile length *\([0-9]*\)\.\([0-9]\).*/\1\2/p' out)
test "$tenths" -gt 6000
test "$(grep -c 'layer bottom' out)" = "$tenths"
