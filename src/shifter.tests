import random
import ./decoder { Decoder }
import ./helpers { any_offsets, any_trial, encode, feed_whole, run_of, times_of }
import ./offsets { max_offset }
import ./plain
import ./wire { Event }

fn events_of(clicks: Clicks) -> List<Event> {
  var events = List<Event>()
  clicks.each_burst(0, clicks.size(), (epoch, ranks) => {
    for rank in ranks {
      events.push(Event {
        time: epoch + wire.counter_of(rank),
        kind: :click(wire.detector_of(rank)),
      })
    }
  })

  events
}

test "each click moves by its own detector's offset, and nothing else moves" {
  for seed in 0..600 {
    var rng = random.new(seed)
    (run, offsets) = (any_trial(edit rng, 300).a, any_offsets(edit rng))
    end = run[run.size - 1].time
    expected =
      plain.shifted(run, offsets).filter(event => event.kind is :click(_) and event.time <= end)

    var shifter = Shifter.new(offsets, 0), track = Track.new(), decoder = Decoder.new()
    for piece in encode(run).chunks([3, 101, 1 << 16][seed % 3]) {
      feed_whole(edit shifter.raw, edit decoder, piece)
      shifter.advance(edit track)
      expect track.known_until >= shifter.raw.known_until - max_offset
      expect track.clicks.size()
        >= expected.partition_point(event => event.time < track.known_until)
    }

    expect events_of(track.clicks) == expected and track.has_ended and track.known_until == end
    expect track.edges.map(edge => edge.time)
      == run.filter(event => event.kind is not :click(_)).map(event => event.time)
  }
}

test "a run that's cut short keeps the clicks that aren't moved past its last record" {
  run = run_of([(100, :click(0)), (1, :click(0)), (9, :click(1))], 0)
  var shifter = Shifter.new([-10, 0, 0, 0], 0), track = Track.new(), decoder = Decoder.new()
  feed_whole(edit shifter.raw, edit decoder, encode(run[..3]))
  shifter.advance(edit track)
  shifter.raw.end()
  shifter.advance(edit track)
  expect track.has_ended and track.known_until == 110 and times_of(track.clicks) == [110, 110]
}
