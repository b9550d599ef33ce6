#!/bin/sh
# Holds --drift to its limits on time. It needs an idle machine, and 2.4 GB for temporary files.
#   PROGRAM=$PWD/tagmatch slow/drift_speed.sh
set -eu
. "$(dirname "$0")/../test/helpers.sh"

folder=$(mktemp -d)
trap 'rm -r "$folder"' EXIT
cd "$folder"

# README.md's bright run has 60.71 million pairs, and has to take a fifth of its own length.
simulate --duration 60s --noise 4000000 --drift 5ppm
for rate in 5ppm auto; do
  timeout 12 "$PROGRAM" count a.tags b.tags --every 1s --drift $rate > out
  grep '^pairs: 6071....$' out
done

simulate --pairs 0
code=0
timeout 10 "$PROGRAM" count a.tags b.tags --drift auto || code=$?
test "$code" = 3
