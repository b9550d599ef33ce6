#!/bin/sh
# Both forms of --drift have to print the same for files, pipes and followed files, on any cores.
set -eu
. "$(dirname "$0")/helpers.sh"

simulate --noise 4000000 --drift -7ppm
same_every_way --drift -7ppm
same_every_way --drift auto

# This link is weak enough for the search to use several cores.
simulate --duration 2s --pairs 1000 --drift 40ppb --drift-to 42ppb
same_every_way --drift auto --drift-range 100ppb

# slow/drift_speed.sh times this.
simulate --pairs 0
code=0
"$PROGRAM" count a.tags b.tags --drift auto > out 2> err || code=$?
test "$code" = 3
test ! -s out
grep -q 'no delay within 1us of zero stands out' err
