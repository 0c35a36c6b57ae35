#!/bin/sh
# Tests the output and exit codes of the built program, $PROGRAM. It runs in an empty folder.
set -eu

expect_refusal() {
  message=$1
  shift
  code=0
  "$PROGRAM" "$@" 2> err || code=$?
  if [ "$code" != 1 ] || ! grep -qF "$message" err; then
    echo "$*: expected '$message', but got exit code $code: $(cat err)"
    exit 1
  fi
}

expect_refusal 'above capacity' compile -d 2 -k 7 -r 2/3
expect_refusal 'more than 256 states' compile -d 18 -k 51 -r 1/6
expect_refusal 'more than 1,048,576 edges' compile -d 0 -k 3 -r 17/18
expect_refusal 'more than 8,388,608 table entries' compile -d 1 -k 6 -r 16/24

# The same request gives the same tables, and they work in a pipe.
"$PROGRAM" compile -d 1 -k 7 -r 2/3 -o code > report
"$PROGRAM" compile -d 1 -k 7 -r 2/3 -o again > report
cmp code again
test "$(echo 'Dear Sir' | "$PROGRAM" encode code | "$PROGRAM" decode code)" = 'Dear Sir'

# An input is never overwritten, even if it's given as standard input.
echo 'Dear Sir' > letter
expect_refusal 'would overwrite standard input' encode code -o letter < letter
test "$(cat letter)" = 'Dear Sir'

# Four megabytes of dictation cross the default wire unharmed, and flips stay in their windows.
"$PROGRAM" simulate code > report
grep -q 'dictation  *4,000,000 bytes' report
grep -q 'runs recorded  *1 to 7 ' report
grep -q 'bytes spoiled  *0 ' report
"$PROGRAM" simulate code --flips 100000 > report
grep -q 'bytes spoiled  *[1-9]' report
grep -q 'outside a window  *0 ' report

# An hour is hundreds of pieces, which the cores share. The counts are those that the wire gave when
# it was played in order, by what's now src/plain.tests.
"$PROGRAM" simulate code --bytes 28800000 --density 22 --flips 1000 > report
grep -q 'runs recorded  *1 to 7  *0 to 32,030$' report
grep -q 'cells misread  *71,280  *59,196,036$' report
grep -q 'data bits wrong  *65,662  *59,196,036$' report
grep -q 'outside a window  *0  *0$' report
grep -q 'bytes spoiled  *39,124  *13,860,213$' report
