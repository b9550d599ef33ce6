#!/bin/sh
# Holds --offset to its limit on time. It needs an idle machine, and 2.4 GB for temporary files.
#   PROGRAM=$PWD/tagmatch slow/offset_speed.sh
set -eu
. "$(dirname "$0")/../test/helpers.sh"

folder=$(mktemp -d)
trap 'rm -r "$folder"' EXIT
cd "$folder"

simulate --duration 60s --noise 4000000

# README.md's bright run has to take a third of its own length.
for list in A0=-200ps,B2=1.5ns A0=-1us,A1=1us,B2=1us,B3=-1us; do
  for drift in '' '--drift 0.001ppb' '--drift auto'; do
    timeout 20 "$PROGRAM" count a.tags b.tags --every 1s --offset $list $drift > out
    grep '^pairs: ........$' out
  done
done
