#!/bin/sh
# Both forms of --drift have to print the same for files, pipes and followed files, on any cores.
set -eu

simulate() {
  "$PROGRAM" simulate a "$@" > a.tags &
  "$PROGRAM" simulate b "$@" > b.tags
  wait
}

record() {
  head -c 3000001 "$1"
  sleep 0.2
  tail -c +3000002 "$1"
}

same() {
  "$PROGRAM" count a.tags b.tags --every 10ms "$@" > expected 2> err
  test ! -s err
  STET_CORES=1 "$PROGRAM" count a.tags b.tags --every 10ms "$@" | diff expected -
  cat b.tags | "$PROGRAM" count a.tags - --every 10ms "$@" | diff expected -

  : > a.growing
  : > b.growing
  record a.tags >> a.growing &
  record b.tags >> b.growing &
  "$PROGRAM" count a.growing b.growing --follow 30s --every 10ms "$@" | diff expected -
  wait

  "$PROGRAM" count a.tags b.tags "$@" > out
  grep -v '^at ' expected | diff - out
}

simulate --noise 4000000 --drift -7ppm
same --drift -7ppm
same --drift auto

# This link is weak enough for the search to use several cores.
simulate --duration 2s --pairs 1000 --drift 40ppb --drift-to 42ppb
same --drift auto --drift-range 100ppb

# slow/drift_speed.sh times this.
simulate --pairs 0
code=0
"$PROGRAM" count a.tags b.tags --drift auto > out 2> err || code=$?
test "$code" = 3
test ! -s out
grep -q 'no delay within 1us of zero stands out' err
