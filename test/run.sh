#!/bin/sh
# Runs the built program on bytes that were written by hand.
set -eu

printf '\367TAG\200\120\000\000\004\040\000\000\011' > short.tags
"$PROGRAM" dump short.tags > out
printf '268435460 click 1\n268435465 end\n' | diff - out

"$PROGRAM" simulate a --duration 1ms | "$PROGRAM" dump - | tail -n 1 > out
echo '1000000000 end' | diff - out

# Every command exits with 2 if its output is lost, as it is here on a closed descriptor.
"$PROGRAM" simulate a --duration 20ms > long.tags
for command in 'dump short.tags' 'dump long.tags' 'count long.tags long.tags' 'simulate a' \
  --help -h 'count --help' 'dump --help' 'simulate --help'; do
  code=0
  "$PROGRAM" $command >&- 2> err || code=$?
  echo "$command: $code"
  test "$code" = 2
  grep -q '^tagmatch: standard output: ' err
done
