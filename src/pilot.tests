// These tests steer whole sessions.
import random
import ./drift { Drift, ppb, ppm }
import ./feeding { Feeder, measure, most_held }
import ./helpers {
  any_long_trial, any_offsets, any_trial, decode, dimmed, encode, offsets_by, second, simulated,
  with_cables, with_loss,
}
import ./histogram { Search }
import ./pairing { Window }
import ./plain
import ./rate_finder { RateSearch }
import ./session { Delay, Interval, News, Session }
import ./simulator { Rate, Settings }
import ./span { Span }
import ./wire { Event, Side, Time }

const auto = Delay.unknown_with_rate(RateSearch {
  delays: Search { range: 1_000_000, bin: 100 },
  range: 10 * ppm,
})

// The news that there would be with running totals at this interval, or with none.
fn news_at(news: [News], interval: Interval?) -> List<News> {
  news.filter(item => {
    :progress(time, _, _) = item else return true
    interval is some(length) and time % length == 0
  })
}

// The streams may be cut short. Returns whether a delay was found.
fn expect_one_answer(a: [u8], b: [u8], interval: Interval?) -> Bool {
  often = Feeder { session: Session.new(auto, 1000, interval), a, b }.finish(1 << 20)
  for (piece_size, other) in [
    (7, interval),
    (601, interval.map(length => Interval(3 * length))),
    (64, none),
  ] {
    outcome = Feeder { session: Session.new(auto, 1000, other), a, b }.finish(piece_size)
    expect outcome.counts == often.counts and outcome.news == news_at(often.news, other)
  }

  often.counts is not none
}

test "the rates and the counts don't depend on the reads or the interval" {
  set_time_limit(120s)

  for seed in 0..60 {
    var rng = random.new(seed)
    rate = rng.between(-9000, 9000) * ppb
    settings = Settings {
      seed,
      pairs: rng.between(1000, 10_000),
      noise: rng.below(10_000),
      delay: Span { picos: rng.between(-900_000, 900_000) },
      losses: 5,
      loss_length: Span { picos: rng.between(1, second / 20) },
      drift: Drift { parts: rate },
      drift_to: Drift { parts: rate + rng.between(-100, 100) * ppb },
    }

    var a = simulated(settings, :a), b = simulated(settings, :b)
    if seed % 4 == 0 { a.truncate(rng.between(a.size / 2, a.size)) }
    if seed % 3 == 0 { b.truncate(rng.between(b.size / 2, b.size)) }
    expect expect_one_answer(a, b, step_length / 3)
  }
}

test "odd runs get one answer too, whether or not they have a delay" {
  set_time_limit(120s)

  var found = 0
  for seed in 0..200 {
    var rng = random.new(seed)
    trial = if seed % 2 == 0 { any_trial(edit rng, 300) } else { any_long_trial(edit rng) }
    interval = Interval.of(seed % 2 * second / 100)
    found += Int(expect_one_answer(encode(trial.a), encode(trial.b), interval))
  }

  expect found > 25
}

const modest = Settings {
  duration: Span { picos: 6 * second },
  pairs: 20_000,
  noise: 30_000,
  losses: 0,
}

test "the rate is held while the source is off, and the pairs are picked up again" {
  set_time_limit(120s)

  // The last rate has moved by 400ppb when the pairs come back, and takes a few steps to learn.
  (change, most_lost) = each((0, 50), (ppb, 50), (-10 * ppb, 50), (100 * ppb, 500))
  drifting = Settings {
    ..modest,
    drift: Drift { parts: 3 * ppm },
    drift_to: Drift { parts: 3 * ppm + 6 * change },
  }

  a = encode(dimmed(modest, :a, 0, second, 5 * second))
  b = encode(dimmed(modest, :b, 0, second, 5 * second))
  drifting_b = encode(dimmed(drifting, :b, 0, second, 5 * second))
  perfect = measure(Session.new(:given(123_400), 1000), a, b)
  outcome = measure(Session.new(auto, 1000, second / 10), a, drifting_b)
  expect outcome.pairs() > perfect.pairs() - most_lost

  held = outcome.news.filter_map(
    item => if item is :progress(time, _, rate) and second < time < 5 * second {
      rate
    } else {
      none
    }
  )
  expect held == [held[0]].repeat(39) and (held[0] - 3 * ppm - change).abs() < max(ppb, change / 20)
}

test "a source that comes on late is found, whether or not time is skipped first" {
  set_time_limit(120s)

  (noise, is_skipped) = each((30_000, false), (300_000, true))
  settings = Settings { ..modest, noise, drift: Drift { parts: each(7 * ppm, -7 * ppm) } }
  streams = Side.all.map(side => encode(dimmed(settings, side, 0, 0, 4 * second)))
  outcome = measure(Session.new(auto, 1000), streams[0], streams[1])
  some(:found(peak, start, some(rate))) = outcome.news.last() else panic("expected a delay")
  expect outcome.news.size == 1 + Int(is_skipped) and (start > 3 * second) == is_skipped
  expect (rate - settings.drift.parts).abs() < 5 * ppb and (peak.delay - 123_400).abs() < 20_000

  counts = outcome.counts else panic("it has a delay")
  expect (counts.usable_time - (6 * second - start)).abs() < 200_000
  by_chance = noise * noise * 2000 * counts.usable_time / second / second
  expect counts.pair_count() - by_chance > 39_500
}

test "a silence of years takes no time, before more clicks or before the end" {
  years = i128(1) << each(66, 72, 80)
  settings = Settings {
    ..modest,
    duration: Span { picos: second / 10 },
    drift: Drift { parts: 5 * ppm },
  }

  streams = Side.all.map(side => {
    clicks = decode(simulated(settings, side)).filter(event => event.kind is not :end)
    later = clicks.map(event => Event { ..event, time: event.time + years })
    encode(clicks + later + [Event { time: 2 * years, kind: :end }])
  })

  expect 1900 < measure(Session.new(auto, 1000), streams[0], streams[1]).pairs() < 2100
}

test "little more than the search's lookahead is ever held" {
  settings = Settings { ..modest, drift: Drift { parts: -9 * ppm } }
  (a, b) = (simulated(settings, :a), simulated(settings, :b))
  expect most_held(Session.new(auto, 1000), a, b, 400) < 2600
}

test "with offsets, the delay, the rates and the totals are those of streams with the new times" {
  set_time_limit(120s)

  for seed in 0..40 {
    var rng = random.new(seed)
    (delay, rate) = if seed % 4 == 0 {
      (Delay.unknown(Search { range: 1_000_000, bin: 100 }), 0)
    } else {
      (auto, rng.between(-9000, 9000) * ppb)
    }

    settings = Settings { seed, pairs: 5000, noise: 5000, losses: 0, drift: Drift { parts: rate } }
    offsets = Side.all.map(_ => any_offsets(edit rng))
    sent = Side.all.map(side => {
      cables = offsets_by(detector => -offsets[Int(side)][detector])
      plain.shifted(decode(simulated(settings, side)), cables)
    })

    (a, b) = (plain.shifted(sent[0], offsets[0]), plain.shifted(sent[1], offsets[1]))
    expected = measure(Session.new(delay, 1000, step_length), encode(a), encode(b))
    session = Session.new(delay, 1000, step_length, none, offsets[0], offsets[1])
    outcome = measure(session, encode(sent[0]), encode(sent[1]), [7, 601, 1 << 20][seed % 3])
    expect outcome.news == expected.news and outcome.counts == expected.counts
    expect outcome.pairs() > 4500
  }
}

// Whether auto counts nearly all that the true delay and rate give, in the time that it calls
// usable.
fn keeps_pairs(a: [Event], b: [Event], truth: Settings) -> Bool {
  outcome = measure(Session.new(auto, 1000), encode(a), encode(b))
  [start] = outcome.news.filter_map(item => if item is :found(_, time, _) { time } else { none })
    else return false
  corrected = plain.corrected(b, time => plain.divided(time, truth.drift.parts))
  window = Window { delay: truth.delay.picos, width: 1000 }
  100 * outcome.pairs() >= 97 * plain.counts(a, corrected, window, start, 1 << 124).pair_count()
}

fn any_steady_link(edit rng: random.Rng) -> Settings {
  Settings {
    seed: rng.below(1 << 30),
    losses: 0,
    delay: Span { picos: rng.between(-900_000, 900_000) },
    drift: Drift { parts: rng.between(-9000, 9000) * ppb },
  }
}

test "steady clocks keep their pairs, wherever the first losses fall" {
  set_time_limit(120s)

  var seeds_with_lost_pairs = List<Int>()
  for seed in 0..300 {
    var rng = random.new(seed)
    pairs = [30_000, 200_000, 1_000_000][seed % 3]
    duration = Span { picos: 50 * step_length + 5000 * second / pairs }
    settings = Settings { ..any_steady_link(edit rng), pairs, noise: pairs, duration }
    var runs = Side.all.map(side => decode(simulated(settings, side))), time = 0
    for _ in 0..rng.between(1, 3) {
      from = time + rng.between(1, 100) * second / pairs
      time = from + rng.between(1, max(40 * step_length - from, step_length))
      edit run = runs[rng.below(2)]
      run = with_loss(run, Time(from), Time(time))
    }

    if not keeps_pairs(runs[0], runs[1], settings) { seeds_with_lost_pairs.push(seed) }
  }

  expect seeds_with_lost_pairs == []
}

test "steady clocks keep the pairs that were found, whatever other peak there is" {
  set_time_limit(120s)

  var seeds_with_lost_pairs = List<Int>(), found = 0
  for seed in 0..210 {
    var rng = random.new(seed)
    pairs = [300, 20_000, 100_000][seed % 3]
    duration = Span { picos: 5000 * second / pairs }
    settings = Settings { ..any_steady_link(edit rng), pairs, noise: pairs, duration }
    (late, dropped) = (rng.between(500, 8000), F64(rng.below(4)) / 10.0)
    a = decode(simulated(settings, :a))
    seen = decode(simulated(settings, :b))
      .filter(event => event.kind is not :click(2 | 3) or not rng.chance(dropped))
    b = with_cables(seen, offsets_by(detector => late * ((detector / 2 + seed) % 2)))

    width = [300, 1000, 4000][rng.below(3)]
    delays = Search { range: 1_000_000, bin: 10.pow(rng.between(2, 4)) }
    session = Session.new(:unknown_with_rate(RateSearch { delays, range: 10 * ppm }), width)
    counts = measure(session, encode(a), encode(b)).counts else continue
    found += 1

    // Wide bins may give either peak.
    at_peaks = [0, late]
      .map(extra => {
        known = Session.new(:given(settings.delay.picos + extra), width, rate: settings.drift.parts)
        measure(known, encode(a), encode(b)).pairs()
      })
      .sorted()
    least = 92 * at_peaks[Int(delays.bin == 100)] / 100
    if counts.pair_count() < least { seeds_with_lost_pairs.push(seed) }
  }

  expect seeds_with_lost_pairs == [] and found > 170
}

test "a second peak that appears later doesn't draw it off the first" {
  set_time_limit(120s)

  settings = Settings { ..modest, seed: each(0..4), duration: Span { picos: 3 * second } }
  b = with_cables(decode(simulated(settings, :b)), [0, 0, 5000, 5000])
    .filter(event => event.kind is not :click(2 | 3) or event.time > second)
  expect keeps_pairs(decode(simulated(settings, :a)), b, settings)
}

test "steady clocks keep their earlier pairs, however late those are found" {
  set_time_limit(120s)

  var seeds_with_lost_pairs = List<Int>()
  for seed in 0..40 {
    var rng = random.new(seed)
    (pairs, time) = ([300, 1000, 20_000][seed % 3], rng.between(second, 8 * second))
    duration = Span { picos: time + 300 * second / pairs }
    settings = Settings { ..any_steady_link(edit rng), pairs, noise: rng.below(30_000), duration }
    early_pairs = rng.between(0, 15)
    runs = Side.all.map(side => dimmed(settings, side, Rate(early_pairs), 0, time))
    if not keeps_pairs(runs[0], runs[1], settings) { seeds_with_lost_pairs.push(seed) }
  }

  expect seeds_with_lost_pairs == []
}

test "earlier pairs that a wandering rate took off the line have their time skipped" {
  set_time_limit(120s)

  // So wide a range makes the search pass over most samples, and find the source late.
  search = RateSearch { delays: Search { range: 5_000_000_000, bin: 1000 }, range: 10 * ppm }
  settings = Settings {
    pairs: 1000,
    noise: 20_000,
    losses: 0,
    duration: Span { picos: 20 * second },
    delay: Span { picos: 3_000_000_000 },
    drift: Drift { parts: 30 * ppb },
    drift_to: Drift { parts: each(32, 50) * ppb },
  }

  streams = Side.all.map(side => encode(dimmed(settings, side, 0, 0, 2 * second)))
  outcome = measure(Session.new(:unknown_with_rate(search), 1000), streams[0], streams[1])
  [:still_searching, :found(_, start, _)] = outcome.news else panic("expected a warning first")
  usable_time = outcome.counts?.usable_time else panic("it has a delay")
  expect 2 * second < start < 18 * second and usable_time <= 20 * second - start
  expect i128(outcome.pairs()) * second > 950 * usable_time
}

test "a delay that's found has pairs even in a window of a picosecond" {
  var found = 0
  for seed in 0..200 {
    jitter = Span { picos: [0, 200][seed % 2] }
    settings = Settings { seed, jitter, losses: 0, duration: Span { picos: step_length / 10 } }
    outcome = measure(Session.new(auto, 0), simulated(settings, :a), simulated(settings, :b))
    expect outcome.counts is none or outcome.pairs() > 0
    found += Int(outcome.counts is not none)
  }

  expect found >= 100
}
