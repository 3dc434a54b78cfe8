#!/bin/sh
# Tests the output and exit codes of the built program, $PROGRAM. It runs in an empty folder.
set -e

printf 'curve left 1000 360\ndriver ann\ncar red ann\n' > circle
"$PROGRAM" circle > out
grep -q 'left lane is 5.969 m long' out
grep -q '^1  *red  *ann' out

code=0
echo ramp | "$PROGRAM" - 2> err || code=$?
[ "$code" = 1 ]
grep -q 'line 1: unknown keyword' err

code=0
"$PROGRAM" circle >&- 2> err || code=$?
[ "$code" = 3 ]
grep -q 'the output is incomplete' err

# The chart is far longer than a pipe holds.
{ "$PROGRAM" circle --time 100h --rows 0 2> err || echo $? > code; } | head -1 > out
[ "$(cat code)" = 141 ]
[ ! -s err ]
