import ./decoder { Decoder }
import ./helpers { Action, encode, run_of, simulated }
import ./simulator { Settings }
import ./span { Span }

const search = Search { range: 1_000_000, bin: 100 }
const width = 1000

fn track_of(bytes: [u8]) -> Track {
  var track = Track.new(), decoder = Decoder.new()
  track.feed(edit decoder, bytes)
  track
}

test "the delay is found before the streams end, and no click is dropped" {
  settings = Settings { duration: Span { picos: 10_000_000_000 }, losses: 0 }
  var a = track_of(simulated(settings, :a)[..30_000])
  var b = track_of(simulated(settings, :b)[..30_000])
  var finder = Finder.new(search, width)
  expect finder.look(edit a, edit b) is some(peak) and (peak.delay - 123_400).abs() <= 15
  expect finder.start == 0 and a.clicks.size() == a.click_count and b.clicks.size() == b.click_count
}

test "a run that's shorter than a sample is searched when it ends" {
  settings = Settings { duration: Span { picos: 200_000_000 }, losses: 0 }
  (a_bytes, b_bytes) = (simulated(settings, :a), simulated(settings, :b))
  var a = track_of(a_bytes)
  var b = track_of(b_bytes[..b_bytes.size - 1])
  var finder = Finder.new(search, width)
  expect finder.look(edit a, edit b) is none

  b = track_of(b_bytes)
  expect finder.look(edit a, edit b) is some(peak) and (peak.delay - 123_400).abs() <= 50
}

test "samples with no peak are dropped, until one has a peak" {
  // A clicks every 3 us. B is silent for the first 250 of those.
  click = [(Time(3_000_000), Action.click(0))]
  var a = track_of(encode(run_of(click.repeat(500), 0)))
  var b = track_of(encode(run_of([(Time(753_000_777), Action.click(0))] + click.repeat(249), 0)))
  var finder = Finder.new(search, width, max_sample_size: 100)
  expect finder.look(edit a, edit b)?.delay == 777
  expect finder.start == 603_000_000 and a.clicks.size() == 300
}

test "a stream of nothing but notices isn't held either" {
  var a = track_of(encode(run_of([(Time(5), Action.toggle)].repeat(1000), 0)))
  var b = track_of(encode(run_of([], 9000)))
  var finder = Finder.new(search, width, max_sample_size: 100)
  expect finder.look(edit a, edit b) is none
  expect a.edges.size <= 100
}
