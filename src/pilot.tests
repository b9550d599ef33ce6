// These tests follow the rate through whole sessions.
import random
import ./auto_links { any_steady_link, auto, keeps_pairs, modest }
import ./drift { Drift, ppb, ppm }
import ./feeding { Feeder, Outcome, measure }
import ./helpers {
  any_long_trial, any_trial, decode, dimmed, encode, offsets_by, second, simulated, with_cables,
}
import ./histogram { Search }
import ./rate_finder { RateSearch }
import ./session { Interval, News, Session, Setup }
import ./simulator { Settings }
import ./span { Span }
import ./wire { Event, Side }

// The news that there would be with running totals at this interval, or with none.
fn news_at(news: [News], interval: Interval?) -> List<News> {
  news.filter(item => {
    :progress(time, _, _) = item else return true
    interval is some(length) and time % length == 0
  })
}

// The streams may be cut short.
fn count_auto(a: [u8], b: [u8], progress_interval: Interval?, piece_size: Size) -> Outcome {
  session = Session.new(Setup { delay: auto, width: 1000, progress_interval })
  Feeder { session, a, b }.finish(piece_size)
}

// Returns whether a delay was found.
fn expect_one_answer(a: [u8], b: [u8], interval: Interval?) -> Bool {
  often = count_auto(a, b, interval, 1 << 20)
  for (piece_size, other) in [
    (7, interval),
    (601, interval.map(length => Interval(3 * length))),
    (64, none),
  ] {
    outcome = count_auto(a, b, other, piece_size)
    expect outcome.counts == often.counts and outcome.news == news_at(often.news, other)
  }

  often.counts is not none
}

test "the rates and the counts don't depend on the reads or the interval" {
  set_time_limit(120s)

  for seed in 0..60 {
    var rng = random.new(seed)
    rate = rng.between(-9000, 9000) * ppb
    settings = Settings {
      seed,
      pairs: rng.between(1000, 10_000),
      noise: rng.below(10_000),
      delay: Span { picos: rng.between(-900_000, 900_000) },
      losses: 5,
      loss_length: Span { picos: rng.between(1, second / 20) },
      drift: Drift { parts: rate },
      drift_to: Drift { parts: rate + rng.between(-100, 100) * ppb },
    }

    var a = simulated(settings, :a), b = simulated(settings, :b)
    if seed % 4 == 0 { a.truncate(rng.between(a.size / 2, a.size)) }
    if seed % 3 == 0 { b.truncate(rng.between(b.size / 2, b.size)) }
    expect expect_one_answer(a, b, step_length / 3)
  }
}

test "odd runs get one answer too, whether or not they have a delay" {
  set_time_limit(120s)

  var found = 0
  for seed in 0..200 {
    var rng = random.new(seed)
    trial = if seed % 2 == 0 { any_trial(edit rng, 300) } else { any_long_trial(edit rng) }
    interval = Interval.of(seed % 2 * second / 100)
    found += Int(expect_one_answer(encode(trial.a), encode(trial.b), interval))
  }

  expect found > 25
}

test "the rate is held while the source is off, and the pairs are picked up again" {
  set_time_limit(120s)

  // The last rate has moved by 400ppb when the pairs come back, and takes a few steps to learn.
  (change, most_lost) = each((0, 50), (ppb, 50), (-10 * ppb, 50), (100 * ppb, 500))
  drifting = Settings {
    ..modest,
    drift: Drift { parts: 3 * ppm },
    drift_to: Drift { parts: 3 * ppm + 6 * change },
  }

  a = encode(dimmed(modest, :a, 0, second, 5 * second))
  b = encode(dimmed(modest, :b, 0, second, 5 * second))
  drifting_b = encode(dimmed(drifting, :b, 0, second, 5 * second))
  perfect = measure(Setup { delay: :given(123_400), width: 1000 }, a, b)
  outcome =
    measure(Setup { delay: auto, width: 1000, progress_interval: second / 10 }, a, drifting_b)
  expect outcome.pairs() > perfect.pairs() - most_lost

  held = outcome.news.filter_map(
    item => if item is :progress(time, _, rate) and second < time < 5 * second {
      rate
    } else {
      none
    }
  )
  expect held == [held[0]].repeat(39) and (held[0] - 3 * ppm - change).abs() < max(ppb, change / 20)
}

test "a silence of years takes no time, before more clicks or before the end" {
  years = i128(1) << each(66, 72, 80)
  settings = Settings {
    ..modest,
    duration: Span { picos: second / 10 },
    drift: Drift { parts: 5 * ppm },
  }

  streams = Side.all.map(side => {
    clicks = decode(simulated(settings, side)).filter(event => event.kind is not :end)
    later = clicks.map(event => Event { ..event, time: event.time + years })
    encode(clicks + later + [Event { time: 2 * years, kind: :end }])
  })

  expect 1900 < measure(Setup { delay: auto, width: 1000 }, streams[0], streams[1]).pairs() < 2100
}

test "steady clocks keep the pairs that were found, whatever other peak there is" {
  set_time_limit(120s)

  var seeds_with_lost_pairs = List<Int>(), found = 0
  for seed in 0..210 {
    var rng = random.new(seed)
    pairs = [300, 20_000, 100_000][seed % 3]
    duration = Span { picos: 5000 * second / pairs }
    settings = Settings { ..any_steady_link(edit rng), pairs, noise: pairs, duration }
    (late, dropped) = (rng.between(500, 8000), F64(rng.below(4)) / 10.0)
    a = decode(simulated(settings, :a))
    seen = decode(simulated(settings, :b))
      .filter(event => event.kind is not :click(2 | 3) or not rng.chance(dropped))
    b = with_cables(seen, offsets_by(detector => late * ((detector / 2 + seed) % 2)))

    width = [300, 1000, 4000][rng.below(3)]
    delays = Search { range: 1_000_000, bin: 10.pow(rng.between(2, 4)) }
    setup = Setup { delay: :unknown_with_rate(RateSearch { delays, range: 10 * ppm }), width }
    counts = measure(setup, encode(a), encode(b)).counts else continue
    found += 1

    // Wide bins may give either peak.
    at_peaks = [0, late]
      .map(extra => {
        known = Setup {
          delay: :given(settings.delay.picos + extra),
          width,
          rate: settings.drift.parts,
        }

        measure(known, encode(a), encode(b)).pairs()
      })
      .sorted()
    least = 92 * at_peaks[Int(delays.bin == 100)] / 100
    if counts.pair_count() < least { seeds_with_lost_pairs.push(seed) }
  }

  expect seeds_with_lost_pairs == [] and found > 170
}

test "a second peak that appears later doesn't draw it off the first" {
  set_time_limit(120s)

  settings = Settings { ..modest, seed: each(0..4), duration: Span { picos: 3 * second } }
  b = with_cables(decode(simulated(settings, :b)), [0, 0, 5000, 5000])
    .filter(event => event.kind is not :click(2 | 3) or event.time > second)
  expect keeps_pairs(decode(simulated(settings, :a)), b, settings)
}
