import random
import ./decoder { Damage }
import ./helpers { any_trial, encode, feed_whole, simulated, times_of, track_of }
import ./simulator { Settings }
import ./span { Span }

const run = [
  Event { time: 5, kind: :click(1) },
  Event { time: 10, kind: :loss },
  Event { time: 30, kind: :resume },
  Event { time: 30, kind: :click(2) },
  Event { time: 40, kind: :loss },
  Event { time: 43, kind: :end },
]

test "a track keeps clicks until they're dropped, and adds up its losses" {
  var track = Track.new(), decoder = Decoder.new()
  bytes = encode(run)
  feed_whole(edit track, edit decoder, bytes[..10])
  expect times_of(track.clicks) == [5] and track.known_until == 5 and not track.has_ended

  track.clicks.drop_before(6)
  feed_whole(edit track, edit decoder, bytes[10..])
  expect times_of(track.clicks) == [30] and wire.detector_of(track.clicks.front(1).ranks[0]) == 2
  expect track.has_ended and track.click_count == 2 and track.lost_time == 23
}

test "a loss includes its start and not its end" {
  var track = track_of(encode(run))
  for time in 0..50 {
    track.pass_edges(time)
    expect track.is_recording == (time < 10 or 30 <= time < 40)
  }
}

test "a damaged or unfinished run ends at its last good record" {
  var track = Track.new(), decoder = Decoder.new()
  good = encode(run[..3]) + [0x80]
  if each(true, false) {
    expect track.feed(edit decoder, good + [0xEE]) fails Damage { problem: :unknown_record, .. }
  } else {
    feed_whole(edit track, edit decoder, good)
    track.end()
  }

  expect track.has_ended
  expect track.edges.last() == Edge { time: wire.period, is_recording: false }
}

data Decoded { clicks: List<Event>, damage: Damage?, now: Time }

fn plainly_decoded(bytes: [u8]) -> Decoded {
  var decoder = Decoder.new(), clicks = List<Event>(), damage: Damage? = none
  decoder.feed(bytes, event => if event.kind is :click(_) { clicks.push(event) }) catch e {
    damage = e
  }

  Decoded { clicks, damage, now: decoder.now() }
}

fn decoded_in_bulk(bytes: [u8], piece_size: Int) -> Decoded {
  var track = Track.new(), decoder = Decoder.new(), clicks = List<Event>(), damage: Damage? = none
  {
    for piece in bytes.chunks(piece_size) { feed_whole(edit track, edit decoder, piece) }
  } catch e {
    damage = e
  }

  track.clicks.each_burst(0, track.click_count, (epoch, ranks) => {
    for rank in ranks {
      clicks.push(Event {
        time: epoch + wire.counter_of(rank),
        kind: :click(wire.detector_of(rank)),
      })
    }
  })

  Decoded { clicks, damage, now: track.known_until }
}

test "decoding in bulk agrees with decoding a record at a time, on good and damaged streams" {
  for seed in 0..3000 {
    var rng = random.new(seed), bytes = encode(any_trial(edit rng, 200).a)
    at = rng.below(bytes.size - 7)
    match seed % 4 {
      0 => {}
      1 => bytes[at] = u8(rng.below(256))
      2 => bytes[at] ^= u8(1 << rng.below(8))
      else => bytes.copy_items(at, at + 4, 4)  // This may repeat a record.
    }

    expect decoded_in_bulk(bytes, rng.between(1, 400)) == plainly_decoded(bytes)
  }
}

fn expect_same(track: Track, expected: Track) {
  expect times_of(track.clicks) == times_of(expected.clicks)
  expect track.edges == expected.edges and track.is_recording == expected.is_recording
  expect track.known_until == expected.known_until and track.has_ended == expected.has_ended
  expect track.lost_since == expected.lost_since and track.lost_time == expected.lost_time
  expect track.click_count == expected.click_count
}

fn damage_at_end(decoder: Decoder) -> Damage? {
  decoder.finish() catch damage { return damage }
  none
}

test "joining a piece does what feeding it would, or nothing" {
  set_time_limit(120s)

  for seed in 0..400 {
    var rng = random.new(seed), bytes = encode(any_trial(edit rng, 600).a)
    if seed % 4 == 0 { bytes[rng.below(bytes.size)] = u8(rng.below(256)) }
    var track = Track.new(), decoder = Decoder.new()
    var fed = Track.new(), fed_decoder = Decoder.new()
    for piece_bytes in bytes.chunks(rng.between(1, 300)) {
      is_joined = if Piece.decode(piece_bytes, Clicks.new()) is some(piece) {
        track.join(edit decoder, piece)
      } else {
        false
      }

      feed_whole(edit fed, edit fed_decoder, piece_bytes) catch _ {
        expect not is_joined
        break
      }

      if not is_joined { feed_whole(edit track, edit decoder, piece_bytes) }
      expect_same(track, fed)
      expect decoder.is_like(fed_decoder) and decoder.epoch == fed_decoder.epoch
      expect damage_at_end(decoder) == damage_at_end(fed_decoder)

      count = rng.below(track.clicks.size() + 1)
      track.clicks.drop(count)
      fed.clicks.drop(count)
    }
  }
}

test "every piece from the middle of a simulated stream is joined" {
  noise = each(3000, 1_000_000, 100_000_000)
  duration = Span { picos: 20_000 * 1_000_000_000_000 / noise }
  bytes = simulated(Settings { duration, pairs: 0, noise, losses: 100 }, :a)
  var track = Track.new(), decoder = Decoder.new()
  feed_whole(edit track, edit decoder, bytes[..4])
  for piece in bytes[4..bytes.size - 4].chunks(1001) {
    expect track.join(edit decoder, Piece.decode(piece, Clicks.new()) else panic("no guess fits"))
  }

  expect times_of(track.clicks) == plainly_decoded(bytes).clicks.map(click => click.time)
}
