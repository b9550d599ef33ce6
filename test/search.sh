#!/bin/sh
# Searches for the delay at full size, where a histogram can't take every difference.
set -eu
. "$(dirname "$0")/helpers.sh"

finds_no_delay() {
  code=0
  "$PROGRAM" count a.tags b.tags "$@" > out 2> err || code=$?
  cat out
  test "$code" = 3
}

# These stations share no pairs. The second two record only now and then.
simulate --pairs 0 --noise 2000000
finds_no_delay --range 1s --bin 100us
simulate --pairs 0 --noise 2000000 --losses 10000 --loss-length 20ms --duration 2s
finds_no_delay --range 1ms --bin 3us

# A's first clicks have no partners, since B's run began after it would have seen them.
simulate --delay -50ms
"$PROGRAM" count a.tags b.tags --range 80ms --bin 10ns > out
grep -E '^delay: -(50|50\.00000.*|49\.99999.*)ms' out
simulate --delay -700us --pairs 5000000 --noise 25000000 --duration 50ms
"$PROGRAM" count a.tags b.tags --range 800us > out
grep -E '^delay: -(700|700\.0000.*|699\.9999.*)us' out

# Bins that are far wider than the window still lead to the pairs, of which there are 976798.
simulate
for bin in 100ns 200ns; do
  "$PROGRAM" count a.tags b.tags --bin $bin > out
  head -n 3 out
  grep -q '^pairs: 976[78]..$' out
done
