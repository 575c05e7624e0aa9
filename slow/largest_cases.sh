#!/bin/sh
# Designs the largest wall with the most cases that are allowed. It takes about two minutes and 2 GB.
# Run it as: PROGRAM=tmp/main slow/largest_cases.sh
set -eu
out=$(mktemp)
trap 'rm -f "$out"' EXIT

awk -v cases=20 -f "$(dirname "$0")/../test/largest_wall.awk" | "$PROGRAM" > "$out"

# There's a boundary every 0.1 m, and each case's table has all that the shared pile reaches.
tenths=$(sed -n 's/^Pile length *\([0-9]*\)\.\([0-9]\).*/\1\2/p' "$out")
test "$tenths" -gt 6000
test "$(grep -c '^CASE ' "$out")" = 21
test "$(grep -c 'layer bottom' "$out")" = $((21 * tenths))
