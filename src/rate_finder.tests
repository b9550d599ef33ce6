import random
import ./drift { Drift, ppb, ppm }
import ./helpers { decode, encode, simulated, simulated_track, track_of }
import ./simulator { Settings }
import ./span { Span }
import ./wire { Event }

const search = RateSearch { delays: Search { range: 1_000_000, bin: 100 }, range: 10 * ppm }
const short = Settings { duration: Span { picos: 30_000_000_000 } }

fn lock_on(settings: Settings, limits: RateSearch = search) -> Lock? {
  var a = simulated_track(settings, :a), b = simulated_track(settings, :b)
  var finder = RateFinder.new(limits, 1000)
  finder.look(edit a, edit b)
}

test "the delay and the rate are found, up to the ends of their ranges" {
  set_time_limit(120s)

  for seed in 0..100 {
    var rng = random.new(seed)
    (delay, rate) = (rng.between(-2, 2) * 500_000, rng.between(-4, 4) * 2500 * ppb)
    pairs = [10_000, 100_000, 1_000_000][seed % 3]
    settings = Settings {
      ..short,
      seed,
      pairs,
      noise: pairs,
      delay: Span { picos: delay },
      drift: Drift { parts: rate },
    }

    lock = lock_on(settings) else panic("nothing found for seed {seed}")
    expect (lock.rate - rate).abs() < 5 * ppb and lock.rate.abs() <= search.range
    expect (lock.peak.delay - delay).abs() < 60
  }
}

test "a rate or a delay that's out of range isn't found" {
  expect lock_on(Settings { ..short, drift: Drift { parts: each(10_100 * ppb, -50 * ppm) } })
    is none
  expect lock_on(Settings { ..short, delay: Span { picos: 1_001_000 } }) is none
}

test "wide bins, and ranges from zero to the widest, give the same lock" {
  set_time_limit(120s)

  (bin, range, rate_range) = each(
    (200_000, 1_000_000, 10 * ppm),
    (100, 500_000_000, 100 * ppm),
    (10_000, 20_000_000_000, ppm),
    (100, 123_400, 0),
  )
  settings = Settings { ..short, drift: Drift { parts: rate_range } }
  lock = lock_on(settings, RateSearch { delays: Search { range, bin }, range: rate_range })
    else panic("nothing found")
  expect (lock.rate - rate_range).abs() < 5 * ppb and (lock.peak.delay - 123_400).abs() < 60
}

test "the equal peaks of a pulsed source give no lock" {
  pulses = List.filled_by(3000, k => Event { time: Time(k * 100_000), kind: :click(0) })
  var a = track_of(encode(pulses + [Event { time: 300_000_000, kind: :end }])), b = copy a
  var finder = RateFinder.new(search, 1000)
  expect finder.look(edit a, edit b) is none
}

test "true clocks are found after a silence of years" {
  years = i128(1) << each(66, 76, 84)
  runs = wire.Side.all.map(side => decode(simulated(short, side))
    .map(event => Event { ..event, time: event.time + years }))
  var a = track_of(encode(runs[0]))
  var b = track_of(encode(runs[1]))
  var finder = RateFinder.new(search, 1000)
  expect finder.look(edit a, edit b) is some(lock) and lock.rate.abs() < 10
}

test "a delay that's far below zero is found" {
  set_time_limit(120s)

  settings = Settings {
    duration: Span { picos: 150_000_000_000 },
    delay: Span { picos: -50_000_000_000 },
    drift: Drift { parts: 5 * ppm },
  }

  lock = lock_on(settings, RateSearch {
    ..search,
    delays: Search { range: 80_000_000_000, bin: 10_000 },
  }) else panic("nothing found")

  expect (lock.rate - 5 * ppm).abs() < 5 * ppb and (lock.peak.delay + 50_000_000_000).abs() < 60
}
