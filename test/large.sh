#!/bin/sh
# Counts two seconds of 5 million clicks a second at each station, straight from the simulators.
set -eu

mkfifo a b
run='--duration 2s --pairs 1000000 --noise 4000000 --delay -654321ps'
"$PROGRAM" simulate a $run > a &
"$PROGRAM" simulate b $run > b &
"$PROGRAM" count a b > out
wait
cat out

# Each usable second has a million true pairs. The noise adds 4e6 * 4e6 * 2 ns = 32,000 more.
awk '
  /^delay:/ { delay = $2 + 0 }
  /^usable time:/ { usable = $3 }
  /^pairs:/ { rate = $2 / usable }
  END { exit !(-654.341 < delay && delay < -654.301 && 1028000 < rate && rate < 1036000) }
' out

# With no pairs there's no delay to find, and the search gives up the clicks that it has tried.
run='--duration 1s --pairs 0 --noise 3000000'
"$PROGRAM" simulate a $run > a &
"$PROGRAM" simulate b $run > b &
code=0
"$PROGRAM" count a b > out 2> err || code=$?
wait
test "$code" = 3
test ! -s out
grep -q 'time is being skipped' err
