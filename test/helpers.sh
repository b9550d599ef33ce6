# What the scripts in test/ and slow/ share. They read it with `.`, and it isn't a test itself.

# Writes a.tags and b.tags.
simulate() {
  "$PROGRAM" simulate a "$@" > a.tags &
  "$PROGRAM" simulate b "$@" > b.tags
  wait
}

# Copies a stream, with a pause in the middle.
record_slowly() {
  head -c 3000001 "$1"
  sleep 0.2
  tail -c +3000002 "$1"
}

# Counts a.tags and b.tags with these options as files, on one core, from a pipe, as they grow, and
# without running totals. All have to agree, with no warning. It leaves the output in `expected`.
same_every_way() {
  "$PROGRAM" count a.tags b.tags --every 10ms "$@" > expected 2> err
  test ! -s err
  STET_CORES=1 "$PROGRAM" count a.tags b.tags --every 10ms "$@" | diff expected -
  cat b.tags | "$PROGRAM" count a.tags - --every 10ms "$@" | diff expected -

  : > a.growing
  : > b.growing
  record_slowly a.tags >> a.growing &
  record_slowly b.tags >> b.growing &
  "$PROGRAM" count a.growing b.growing --follow 30s --every 10ms "$@" | diff expected -
  wait

  "$PROGRAM" count a.tags b.tags "$@" > out
  grep -v '^at ' expected | diff - out
}
