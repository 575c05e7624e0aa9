#!/bin/sh
# Tests the output and exit codes of the built program, $PROGRAM. It runs in an empty folder.
set -eu
examples=$(dirname "$0")/../examples

"$PROGRAM" "$examples/quay.json" > out
diff "$examples/quay.txt" out

"$PROGRAM" "$examples/quay_cases.json" > out
diff "$examples/quay_cases.txt" out

# The quay needs 11 m of soil.
code=0
sed 's/"bottom": 20/"bottom": 10.9/' "$examples/quay.json" | "$PROGRAM" > out 2> err || code=$?
test "$code" = 1
grep -q 'refused: needs soil below the deepest described layer' err

"$PROGRAM" --help | grep -q usage

# Output to a pipe whose reader has gone is lost.
mkfifo pipe
exec 3<> pipe 4> pipe 3<&-
code=0
"$PROGRAM" "$examples/quay.json" >&4 2> err || code=$?
test "$code" = 3
grep -q 'the output is incomplete' err
