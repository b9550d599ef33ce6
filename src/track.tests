import ./decoder { Damage }
import ./helpers { encode }

const run = [
  Event { time: 5, kind: :click(1) },
  Event { time: 10, kind: :loss },
  Event { time: 30, kind: :resume },
  Event { time: 30, kind: :click(2) },
  Event { time: 40, kind: :loss },
  Event { time: 43, kind: :end },
]

test "a track keeps clicks until they're dropped, and adds up its losses" {
  var track = Track.new(), decoder = Decoder.new()
  bytes = encode(run)
  track.feed(edit decoder, bytes[..10])
  expect track.times() == [5] and track.known_until == 5 and not track.has_ended

  track.drop_clicks_before(6)
  track.feed(edit decoder, bytes[10..])
  expect track.times() == [30] and track.detectors() == [2]
  expect track.has_ended and track.click_count == 2 and track.lost_time == 23
}

test "a loss includes its start and not its end" {
  var track = Track.new(), decoder = Decoder.new()
  track.feed(edit decoder, encode(run))
  for time in 0..50 {
    track.pass_edges(time)
    expect track.is_recording == (time < 10 or 30 <= time < 40)
  }
}

test "a damaged or unfinished run ends at its last good record" {
  var track = Track.new(), decoder = Decoder.new()
  good = encode(run[..3]) + [0x80]
  if each(true, false) {
    expect track.feed(edit decoder, good + [0xEE]) fails Damage { problem: :unknown_record, .. }
  } else {
    track.feed(edit decoder, good)
    track.end()
  }

  expect track.has_ended
  expect track.edges.last() == Edge { time: wire.period, is_recording: false }
}
