import random
import ./helpers { Action, decode, encode, offsets_by, run_of, simulated, track_of, with_cables }
import ./plain
import ./simulator { Settings }
import ./span { Picos, Span }
import ./windows { Window }

const search = Search { range: 1_000_000, bin: 100 }
const width = 1000

test "the delay is found before the streams end, and no click is dropped" {
  settings = Settings { duration: Span { picos: 10_000_000_000 }, losses: 0 }
  var a = track_of(simulated(settings, :a)[..30_000])
  var b = track_of(simulated(settings, :b)[..30_000])
  var finder = Finder.new(search, width)
  expect finder.look(edit a, edit b) is some(peak) and (peak.delay - 123_400).abs() <= 15
  expect finder.start == 0 and a.clicks.size() == a.click_count and b.clicks.size() == b.click_count
}

test "a run that's shorter than a sample is searched when it ends" {
  settings = Settings { duration: Span { picos: 200_000_000 }, losses: 0 }
  (a_bytes, b_bytes) = (simulated(settings, :a), simulated(settings, :b))
  var a = track_of(a_bytes)
  var b = track_of(b_bytes[..b_bytes.size - 1])
  var finder = Finder.new(search, width)
  expect finder.look(edit a, edit b) is none

  b = track_of(b_bytes)
  expect finder.look(edit a, edit b) is some(peak) and (peak.delay - 123_400).abs() <= 50
}

test "samples with no peak are dropped, until one has a peak" {
  // A clicks every 3 us. B is silent for the first 250 of those.
  click = [(Time(3_000_000), Action.click(0))]
  var a = track_of(encode(run_of(click.repeat(500), 0)))
  var b = track_of(encode(run_of([(Time(753_000_777), Action.click(0))] + click.repeat(249), 0)))
  var finder = Finder.new(search, width, max_sample_size: 100)
  expect finder.look(edit a, edit b)?.delay == 777
  expect finder.start == 603_000_000 and a.clicks.size() == 300
}

test "a stream of nothing but notices isn't held either" {
  var a = track_of(encode(run_of([(Time(5), Action.toggle)].repeat(1000), 0)))
  var b = track_of(encode(run_of([], 9000)))
  var finder = Finder.new(search, width, max_sample_size: 100)
  expect finder.look(edit a, edit b) is none
  expect a.edges.size <= 100
}

test "a delay that's found has pairs in its window, whatever the cables, the bins and the window" {
  set_time_limit(120s)

  var seeds_with_few_pairs = List<Int>(), found = 0
  for seed in 0..600 {
    var rng = random.new(seed)
    (bin, half_window) = (2.pow(rng.between(5, 14)), 2.pow(rng.below(14)) - 1)
    jitter = Span { picos: rng.below(min(half_window, bin) + 1) }
    settings = Settings { seed, pairs: 2000, noise: rng.below(2000), losses: 0, jitter }
    step = rng.below(12 * bin)
    cables = offsets_by(_ => step * rng.below(2 + seed % 3))
    a = decode(simulated(settings, :a))
    b = with_cables(decode(simulated(settings, :b)), cables)

    var a_track = track_of(encode(a)), b_track = track_of(encode(b))
    var finder = Finder.new(Search { range: 4_000_000, bin }, half_window)
    peak = finder.look(edit a_track, edit b_track) else continue
    found += 1

    // It has to do nearly as well as the true delay of the detector that does worst.
    pairs = ([peak.delay] + cables.map(late => Picos(123_400 + late))).map(delay => {
      plain.counts(a, b, Window { delay, width: half_window }, 0, 1 << 124).pair_count()
    })

    if pairs[1..].all(other => 10 * pairs[0] < 8 * other) { seeds_with_few_pairs.push(seed) }
  }

  expect seeds_with_few_pairs == [] and found > 400
}
