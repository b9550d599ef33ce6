#!/bin/sh
# Files are counted on all cores, and standard input in order. Both have to print the same.
set -eu
. "$(dirname "$0")/helpers.sh"

same() {
  files_code=0
  stream_code=0
  "$PROGRAM" count a.tags b.tags "$@" > files.out 2> files.err || files_code=$?
  cat b.tags | "$PROGRAM" count a.tags - "$@" > stream.out 2> stream.err || stream_code=$?
  diff files.out stream.out
  sed 's/b\.tags/-/' files.err | diff - stream.err
  test "$files_code" = "$expected_code"
  test "$stream_code" = "$expected_code"
}

expected_code=0
simulate --duration 2s --pairs 1000 --noise 1000000 --delay 480us
same --range 500us --every 100ms
grep -q '^delay: 480.0000' files.out

simulate --duration 1s --pairs 1000000 --noise 4000000
same --every 1ms
same --window 3us
same --delay -400ms

# Eight bytes that are no record, in the middle of B.
expected_code=1
printf '\356\356\356\356\356\356\356\356' | dd of=b.tags bs=1 seek=9000001 conv=notrunc 2> dd.err
same --every 10ms
grep -q 'b.tags: byte 90000' files.err

# A rollover too many, put in where a run of half the length would have its end record.
expected_code=0
simulate
half=$(($("$PROGRAM" simulate b --duration 500ms | wc -c) - 4))
{ head -c "$half" b.tags; printf '\200'; tail -c "+$((half + 1))" b.tags; } > slipped.tags
mv slipped.tags b.tags
for options in '' '--every 7ms'; do
  same $options
  test "$(wc -l < files.err)" = 1
  grep -q '^tagmatch: pairs faded between 0.6 s and 0.8 s: ' files.err
done

# A dropped byte that makes a rollover of 107 days. The run is cut off before that.
expected_code=1
simulate
{ head -c 4000043 a.tags; tail -c +4000045 a.tags; } > dropped.tags
head -c 4000046 dropped.tags > cut.tags
mv dropped.tags a.tags
same
grep -q '^usable time: 0.495410036076 s$' files.out
same --every 10ms
test "$(wc -l < files.err)" = 1
grep -q 'a.tags: byte 4000056: ' files.err
"$PROGRAM" count cut.tags b.tags --every 10ms 2> cut.err | diff files.out -
