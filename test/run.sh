#!/bin/sh
# Tests the output and exit codes of the built program, $PROGRAM. It runs in an empty folder.
set -eu

code=0
"$PROGRAM" compile -d 2 -k 7 -r 2/3 2> err || code=$?
test "$code" = 1
grep -q 'above capacity' err
