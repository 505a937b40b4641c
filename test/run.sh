#!/bin/sh
# Tests the built program, $PROGRAM, with real decoder processes. It runs in an empty folder.
set -eu

printf 'a odd 74158 50194 1\na even 93000 51372 2.5\n' > north
printf 'a even 93000 51372 2.25\n' > south
"$PROGRAM" --wait 1m 'cat north' 'sleep 0.2; cat south' > tracks 2> log
test "$(cat tracks)" = '2.25 a 52.257202 3.919373'
grep -q 'reason="duplicate" from="1:2"' log

# A decoder that can't start is reported in the shell's words too, and the other is still used.
status=0
"$PROGRAM" ./missing 'cat north' > tracks 2> log || status=$?
test $status = 1
test "$(cat tracks)" = '2.5 a 52.257202 3.919373'
grep -q 'missing.*not found' log
grep -q 'decoder failed receiver=1' log
