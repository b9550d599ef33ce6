#!/bin/sh
# --offset has to print the same for files, pipes and followed files, on any cores.
set -eu

simulate() {
  "$PROGRAM" simulate a "$@" > a.tags &
  "$PROGRAM" simulate b "$@" > b.tags
  wait
}

record() {
  head -c 3000001 "$1"
  sleep 0.2
  tail -c +3000002 "$1"
}

same() {
  "$PROGRAM" count a.tags b.tags --every 10ms "$@" > expected 2> err
  test ! -s err
  STET_CORES=1 "$PROGRAM" count a.tags b.tags --every 10ms "$@" | diff expected -
  cat b.tags | "$PROGRAM" count a.tags - --every 10ms "$@" | diff expected -

  : > a.growing
  : > b.growing
  record a.tags >> a.growing &
  record b.tags >> b.growing &
  "$PROGRAM" count a.growing b.growing --follow 30s --every 10ms "$@" | diff expected -
  wait
}

simulate --noise 4000000
same --offset A3=-700ps
same --offset B2=1.5ns
same --offset A0=-1us,A1=1us,B2=1us --drift auto
same --offset A0=0ps,B2=0ps
"$PROGRAM" count a.tags b.tags --every 10ms | diff expected -

# In the simulator's brightest run, a click overtakes thousands. Each still pairs with its own copy.
simulate --duration 2ms --pairs 1000000000 --noise 1000000000 --losses 0
"$PROGRAM" count a.tags a.tags --delay 0ps --window 0ps --offset A0=1us,A1=-1us,B0=1us,B1=-1us > out
awk '
  /^pairs:/ { pairs = $2 }
  /^A / { usable = $NF }
  END { exit !(pairs == usable && pairs > 3900000) }
' out
