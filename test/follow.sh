#!/bin/sh
# Follows real files while they're written, with their middles counted on all cores.
set -eu

run='--duration 1s --noise 3000000'
"$PROGRAM" simulate a $run > a.whole &
"$PROGRAM" simulate b $run > b.whole
wait
"$PROGRAM" count a.whole b.whole --every 100ms > expected

# Two recorders write at once. Each stops mid-record until there's a total, or for at most 30 s.
record() {
  head -c 6000001 "$1"
  tries=0
  until grep -q '^at 0.3 s' out; do
    tries=$((tries + 1))
    [ "$tries" -le 300 ] || exit 1
    sleep 0.1
  done
  tail -c +6000002 "$1"
}

touch a.tags b.tags out
record a.whole >> a.tags &
record b.whole >> b.tags &
timeout 50 "$PROGRAM" count a.tags b.tags --every 100ms --follow 60s > out
wait
diff expected out

# A named pipe and standard input end when they're closed, even if standard input is a file.
mkfifo pipe
head -c 1000 a.whole > pipe &
head -c 1000 b.whole > b.tags
code=0
timeout 50 "$PROGRAM" count pipe - --delay 0ps --follow 60s < b.tags > out 2> err || code=$?
wait
test "$code" = 1
test "$(grep -c 'stops before its end record' err)" = 2

# Two seconds of waiting take under half a second of a core. `times` prints that in its second line.
(
  "$PROGRAM" count a.whole b.tags --delay 0ps --follow 2s > out 2> err || test $? = 1
  times > used
)
cat used
awk -F '[ms ]+' 'NR == 2 { exit !(60 * ($1 + $3) + $2 + $4 < 0.5) }' used
