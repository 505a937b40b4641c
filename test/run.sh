#!/bin/sh
# Tests the built program, $PROGRAM, with real decoder processes. It runs in an empty folder.
set -eu

printf 'a odd 74158 50194 1\na even 93000 51372 2.5\n' > north
printf 'a even 93000 51372 2.25\n' > south
"$PROGRAM" --wait 1m 'cat north' 'sleep 0.2; cat south' > tracks 2> log
test "$(cat tracks)" = '2.25 a 52.257202 3.919373'
grep -q 'reason="duplicate" from="1:2"' log

# A decoder that can't start is reported in the shell's words too, and the other is still used.
status=0
"$PROGRAM" ./missing 'cat north' > tracks 2> log || status=$?
test $status = 1
test "$(cat tracks)" = '2.5 a 52.257202 3.919373'
grep -q 'missing.*not found' log
grep -q 'decoder failed receiver=1' log

# So is one that's killed partway through a line.
status=0
"$PROGRAM" --wait 1m 'printf "a even 93000 51372 2"; kill -KILL $$' 'cat north' > tracks 2> log || status=$?
test $status = 1
test "$(cat tracks)" = '2.5 a 52.257202 3.919373'
grep -q 'decoder failed receiver=1 reason="killed by signal 9"' log
grep -q 'reason="cut_off" from="1:1"' log

# A line isn't finished just because the shell has exited with 0, while its writer was still at work.
"$PROGRAM" --wait 1m \
  '{ printf "a even 93000 51372 2"; touch begun; sleep 60 && echo .75; } &
   until test -e begun; do sleep 0.1; done' 'cat north' > tracks 2> log
test "$(cat tracks)" = '2.5 a 52.257202 3.919373'
grep -q 'reason="cut_off" from="1:1"' log
grep -q 'background processes stopped receiver=1' log

# A pipeline that finishes needs no last line ending.
"$PROGRAM" 'cat north | head -c -1' > tracks 2> log
test "$(cat tracks)" = '2.5 a 52.257202 3.919373'

status=0
"$PROGRAM" 'cat north' > /dev/full 2> log || status=$?
test $status = 3
grep -q 'the output is incomplete' log

# A line of 200 MB is skipped, and the same decoder's later lines are used.
"$PROGRAM" 'head -c 200000000 /dev/zero; echo; cat north' > tracks 2> log
test "$(cat tracks)" = '2.5 a 52.257202 3.919373'
grep -q 'reason="too_long" from="1:1"' log

# Each message of a flood beyond the first 10,000 has its reason, and the other receiver is still used.
"$PROGRAM" --wait 1h 'yes x even 1 1 2 | head -n 300000' 'cat north' > tracks 2> log
test "$(cat tracks)" = '2.5 a 52.257202 3.919373'
test "$(grep -c 'reason="too_many" from="1:' log)" = 290000

# The most that one receiver can have followed: its whole allowance, in new 64-byte ids, for longer than
# a track lasts. Each id sends four messages, and so starts a track.
awk 'BEGIN {
  for (n = 0; n < 800000; n++)
    printf "%064d %s %d\n", n / 4, n % 2 ? "odd 72745 49698" : "even 91750 51118", n / 10000
}' > crowd
"$PROGRAM" --max-speed 400 'cat crowd' > tracks 2> /dev/null
test "$(grep -c ' 52.200002 3.899990 new$' tracks)" = 200000
test "$(wc -l < tracks)" = 200000

# Thinning remembers each of them too. Without a speed, an id has three positions, and two are left out.
"$PROGRAM" --max-speed 400 --every 30s 'cat crowd' 2> /dev/null | cmp - tracks
"$PROGRAM" --every 30s 'cat crowd' > tracks 2> log
test "$(wc -l < tracks)" = 200000
test "$(grep -c 'reason="thinned"' log)" = 400000

# wait_for TEST...: waits up to twenty seconds for the test to pass.
wait_for() {
  for _ in $(seq 200); do
    if "$@"; then return; fi
    sleep 0.1
  done
  echo "still not true: $*"
  exit 1
}

# A copy that's printed in time still counts if the log's reader stalls for longer than the wait.
# The nonsense is read along with north's messages, and its log lines are more than a pipe holds.
{ cat north; echo 'b odd 0 0 3'; yes nonsense | head -n 3000; } > noisy
"$PROGRAM" --wait 1s 'cat noisy' 'until test -e stalled; do sleep 0.1; done; cat south; touch printed' \
  2>&1 > tracks | {
  read -r _
  touch stalled
  wait_for test -e printed
  sleep 1.1
  cat > log
}
test "$(cat tracks)" = '2.25 a 52.257202 3.919373'

# Positions come out while one decoder is quiet, another floods the log and a third is stuck on one
# message, and SIGTERM gives the decoders time to clean up.
"$PROGRAM" --wait 200ms 'cat north; sleep 60' 'timeout 60 yes nonsense' 'timeout 60 yes x odd 0 0 1' \
  "trap 'sleep 0.2; touch stopped; exit' TERM; touch started; sleep 60 & wait" \
  > live 2> /dev/null &
fuser=$!
trap 'kill $fuser 2> /dev/null || true' EXIT
wait_for test -e started
wait_for grep -q '^2.5 a ' live
kill -TERM $fuser
status=0
wait $fuser || status=$?
trap - EXIT
test $status = 143
test -e stopped

# They also come out while a decoder floods with times that creep upward, as if it were catching up.
"$PROGRAM" --wait 200ms 'timeout 60 seq 100000000 999999999 | sed "s/^/x odd 0 0 1./"' 'cat north' \
  > beside_flood 2> /dev/null &
fuser=$!
trap 'kill $fuser 2> /dev/null || true' EXIT
wait_for grep -qs '^2.5 a ' beside_flood
kill -TERM $fuser
wait $fuser 2> /dev/null || true
trap - EXIT

# Decoders get time to clean up however the fuser ends, even while it's stuck on unread tracks.
seq 20000 | sed 's/.*/a odd 74158 50194 &\na even 93000 51372 &/' > backlog
mkfifo unread
for signal in TERM KILL; do
  rm started stopped
  "$PROGRAM" --wait 0s 'until test -e started; do sleep 0.1; done; cat backlog' \
    "trap 'sleep 0.2; touch stopped; exit' TERM; touch started; sleep 60 & wait" \
    > unread 2> /dev/null &
  fuser=$!
  exec 3< unread
  read -r _ <&3
  kill -$signal $fuser
  wait $fuser 2> /dev/null || true
  wait_for test -e stopped
  exec 3<&-
done
