#!/bin/sh
# Tests the output and exit codes of the built program, $PROGRAM. It runs in an empty folder.
set -eu

# Runs the program, saves what it prints in the files out and err, and checks its exit code.
expect_exit() {
  expected=$1
  shift
  code=0
  "$PROGRAM" "$@" > out 2> err || code=$?
  [ "$code" = "$expected" ] || { echo "$*: exit code $code, and not $expected: $(cat err)"; exit 1; }
}

expect_exit 0 10 1000 --repunit
grep -q 'Φ1000(10)' out

# A known factor may be of any length. This one is 10^6000 - 1.
expect_exit 0 10 12000 "$(printf '%06000d' 0 | tr 0 9)" --limit 1e9
grep -q '^10^12000 - 1  (12,000 digits)$' out

expect_exit 1 10 1000 7
test ! -s out

expect_exit 2 1 5
test ! -s out

# The tree can't be written, since standard output is closed.
code=0
"$PROGRAM" 10 5 >&- 2> err || code=$?
[ "$code" = 3 ] || { echo "lost output: exit code $code, and not 3: $(cat err)"; exit 1; }
