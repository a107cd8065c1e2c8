#!/bin/sh
# Tests the output and exit codes of the built program, $PROGRAM. It runs in an empty folder.
set -eu

"$PROGRAM" 10 1000 --repunit > out
grep -q 'Φ1000(10)' out

code=0
"$PROGRAM" 1 5 > out 2> err || code=$?
test "$code" = 2
test ! -s out
