#!/bin/sh
# Tests the built program, $PROGRAM. It runs in an empty folder.
set -eu

echo 'a even 131072 0 0' | "$PROGRAM" 2> log
grep -q 'reason="latitude_over_17_bits"' log
