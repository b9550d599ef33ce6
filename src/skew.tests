import ./helpers { decode }

// At this rate, the true times 10000 and 10001 are both shown as 9999.
const slow = Ramp { first: -drift.max_parts, last: -drift.max_parts, duration: 20_000 }

fn written(events: [(Int, Kind)]) -> Text {
  var skew = Skew.new(slow), encoder = Encoder.new()
  for (time, kind) in events { skew.add(edit encoder, time, kind) }
  decode(encoder.take_bytes()).map(event => "{event}").join(", ")
}

test "clicks that get the same time are in order of their detectors, and none is repeated" {
  expect written([(10_000, :click(3)), (10_001, :click(1)), (10_001, :click(3)), (10_002, :end)])
    == "9999 click 1, 9999 click 3, 10000 end"
}

test "a click that gets the time of a loss or of the end is left out" {
  expect written([(10_000, :click(0)), (10_001, :loss), (10_002, :end)]) == "9999 loss, 10000 end"
  expect written([(9999, :click(0)), (10_000, :click(0)), (10_001, :end)])
    == "9998 click 0, 9999 end"
}

test "a loss lasts at least 1 ps" {
  expect written([
    (10_000, :loss),
    (10_001, :resume),
    (10_001, :click(0)),
    (10_002, :click(1)),
    (10_003, :end),
  ]) == "9999 loss, 10000 resume, 10000 click 1, 10001 end"
}

test "a rate that moves gains what its mean would, exactly, even in the longest run" {
  duration = 1_000_000_000_000_000_000
  ramp = Ramp { first: -drift.max_parts, last: drift.max_parts, duration }
  expect ramp.shown_at(duration / 2) == duration / 2 - duration / 40_000
  expect ramp.shown_at(duration - 1) == duration - 2
  expect ramp.shown_at(duration) == duration
}
