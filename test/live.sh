#!/bin/sh
# Feeds two named pipes, and checks that totals appear while the streams are still unfinished.
set -eu

"$PROGRAM" simulate a --duration 100ms > a.tags
"$PROGRAM" simulate b --duration 100ms > b.tags
"$PROGRAM" count a.tags b.tags --every 10ms > expected

mkfifo a.pipe b.pipe
"$PROGRAM" count a.pipe b.pipe --every 10ms > out &
counter=$!

# Sends about half of a stream, and holds the rest back until there's a total. Gives up after 30 s.
send() {
  head -c 400001 "$1"
  tries=0
  until grep -q '^at 0.03 s' out; do
    tries=$((tries + 1))
    [ "$tries" -le 300 ] || exit 1
    sleep 0.1
  done
  tail -c +400002 "$1"
}

send a.tags > a.pipe &
send b.tags > b.pipe &
wait "$counter"
wait
diff expected out
