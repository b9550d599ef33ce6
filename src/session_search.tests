// These tests check what whole sessions count after --drift auto's search for a starting rate.
import random
import ./auto_links { any_steady_link, auto, keeps_pairs, modest }
import ./drift { Drift, ppb, ppm }
import ./feeding { measure, most_held }
import ./helpers { decode, dimmed, encode, second, simulated, with_loss }
import ./histogram { Search }
import ./rate_finder { RateSearch }
import ./session { Setup }
import ./simulator { PerSecond, Settings }
import ./span { Span }
import ./wire { Side, Time }

const millisecond = second / 1000

test "a source that comes on late is found, whether or not time is skipped first" {
  set_time_limit(120s)

  (noise, is_skipped) = each((30_000, false), (300_000, true))
  settings = Settings { ..modest, noise, drift: Drift { parts: each(7 * ppm, -7 * ppm) } }
  streams = Side.all.map(side => encode(dimmed(settings, side, 0, 0, 4 * second)))
  outcome = measure(Setup { delay: auto, width: 1000 }, streams[0], streams[1])
  some(:found(peak, start, some(rate))) = outcome.news.last() else panic("expected a delay")
  expect outcome.news.size == 1 + Int(is_skipped) and (start > 3 * second) == is_skipped
  expect (rate - settings.drift.parts).abs() < 5 * ppb and (peak.delay - 123_400).abs() < 20_000

  counts = outcome.counts else panic("it has a delay")
  expect (counts.usable_time - (6 * second - start)).abs() < 200_000
  by_chance = noise * noise * 2000 * counts.usable_time / second / second
  expect counts.pair_count() - by_chance > 39_500
}

test "little more than the search's lookahead is ever held" {
  settings = Settings { ..modest, drift: Drift { parts: -9 * ppm } }
  (a, b) = (simulated(settings, :a), simulated(settings, :b))
  expect most_held(Setup { delay: auto, width: 1000 }, a, b, 400) < 2600
}

test "steady clocks keep their pairs, wherever the first losses fall" {
  set_time_limit(120s)

  var seeds_with_lost_pairs = List<Int>()
  for seed in 0..300 {
    var rng = random.new(seed)
    pairs = [30_000, 200_000, 1_000_000][seed % 3]
    duration = Span { picos: 50 * millisecond + 5000 * second / pairs }
    settings = Settings { ..any_steady_link(edit rng), pairs, noise: pairs, duration }
    var runs = Side.all.map(side => decode(simulated(settings, side))), time = 0
    for _ in 0..rng.between(1, 3) {
      from = time + rng.between(1, 100) * second / pairs
      time = from + rng.between(1, max(40 * millisecond - from, millisecond))
      edit run = runs[rng.below(2)]
      run = with_loss(run, Time(from), Time(time))
    }

    if not keeps_pairs(runs[0], runs[1], settings) { seeds_with_lost_pairs.push(seed) }
  }

  expect seeds_with_lost_pairs == []
}

test "steady clocks keep their earlier pairs, however late those are found" {
  set_time_limit(120s)

  var seeds_with_lost_pairs = List<Int>()
  for seed in 0..40 {
    var rng = random.new(seed)
    (pairs, time) = ([300, 1000, 20_000][seed % 3], rng.between(second, 8 * second))
    duration = Span { picos: time + 300 * second / pairs }
    settings = Settings { ..any_steady_link(edit rng), pairs, noise: rng.below(30_000), duration }
    early_pairs = rng.between(0, 15)
    runs = Side.all.map(side => dimmed(settings, side, PerSecond(early_pairs), 0, time))
    if not keeps_pairs(runs[0], runs[1], settings) { seeds_with_lost_pairs.push(seed) }
  }

  expect seeds_with_lost_pairs == []
}

test "earlier pairs that a wandering rate took off the line have their time skipped" {
  set_time_limit(120s)

  // So wide a range makes the search pass over most samples, and find the source late.
  search = RateSearch { delays: Search { range: 5_000_000_000, bin: 1000 }, range: 10 * ppm }
  settings = Settings {
    pairs: 1000,
    noise: 20_000,
    losses: 0,
    duration: Span { picos: 20 * second },
    delay: Span { picos: 3_000_000_000 },
    drift: Drift { parts: 30 * ppb },
    drift_to: Drift { parts: each(32, 50) * ppb },
  }

  streams = Side.all.map(side => encode(dimmed(settings, side, 0, 0, 2 * second)))
  outcome =
    measure(Setup { delay: :unknown_with_rate(search), width: 1000 }, streams[0], streams[1])
  [:still_searching, :found(_, start, _)] = outcome.news else panic("expected a warning first")
  usable_time = outcome.counts?.usable_time else panic("it has a delay")
  expect 2 * second < start < 18 * second and usable_time <= 20 * second - start
  expect i128(outcome.pairs()) * second > 950 * usable_time
}

test "a delay that's found has pairs even in a window of a picosecond" {
  var found = 0
  for seed in 0..200 {
    jitter = Span { picos: [0, 200][seed % 2] }
    settings = Settings { seed, jitter, losses: 0, duration: Span { picos: millisecond / 10 } }
    outcome =
      measure(Setup { delay: auto, width: 0 }, simulated(settings, :a), simulated(settings, :b))
    expect outcome.counts is none or outcome.pairs() > 0
    found += Int(outcome.counts is not none)
  }

  expect found >= 100
}
