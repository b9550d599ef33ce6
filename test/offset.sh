#!/bin/sh
# --offset has to print the same for files, pipes and followed files, on any cores.
set -eu
. "$(dirname "$0")/helpers.sh"

simulate --noise 4000000
same_every_way --offset A3=-700ps
same_every_way --offset B2=1.5ns
same_every_way --offset A0=-1us,A1=1us,B2=1us --drift auto
same_every_way --offset A0=0ps,B2=0ps
"$PROGRAM" count a.tags b.tags --every 10ms | diff expected -

# In the simulator's brightest run, a click overtakes thousands. Each still pairs with its own copy.
simulate --duration 2ms --pairs 1000000000 --noise 1000000000 --losses 0
"$PROGRAM" count a.tags a.tags --delay 0ps --window 0ps --offset A0=1us,A1=-1us,B0=1us,B1=-1us > out
awk '
  /^pairs:/ { pairs = $2 }
  /^A / { usable = $NF }
  END { exit !(pairs == usable && pairs > 3900000) }
' out
