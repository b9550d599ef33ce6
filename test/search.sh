#!/bin/sh
# Searches for the delay at full size, where a histogram can't take every difference.
set -eu

simulate() {
  "$PROGRAM" simulate a "$@" > a.tags &
  "$PROGRAM" simulate b "$@" > b.tags
  wait
}

finds_no_delay() {
  code=0
  "$PROGRAM" count a.tags b.tags "$@" > out 2> err || code=$?
  cat out
  test "$code" = 3
}

# These stations share no pairs. The second two record only now and then.
simulate --pairs 0 --noise 2000000
finds_no_delay --range 1s --bin 100us
simulate --pairs 0 --noise 2000000 --losses 10000 --loss-length 20ms --duration 2s
finds_no_delay --range 1ms --bin 3us
