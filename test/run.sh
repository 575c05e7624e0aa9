#!/bin/sh
# Tests the output and exit codes of the built program, $PROGRAM. It runs in an empty folder.
set -eu
examples=$(dirname "$0")/../examples

"$PROGRAM" "$examples/quay.json" > out
grep -q 'Excavation floor  7.000 m' out

"$PROGRAM" --help | grep -q usage
