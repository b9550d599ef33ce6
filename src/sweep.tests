import random
import ./drift { Drift, ppm }
import ./helpers { simulated_track }
import ./simulator { Settings }
import ./span { Span }

const limits = Limits { range: 1e6, slope: -lines.slope_of(-10 * ppm), width: 800.0 }

fn line_in(settings: Settings, from: Int) -> Line? {
  (a, b) = (simulated_track(settings, :a), simulated_track(settings, :b))
  var steps = 0
  best_line(Sample.all(a.clicks), Sample.all(b.clicks).between(from, 1 << 100), limits, edit steps)
}

test "the line is within a width of the pairs, for any rate and delay, early or late in a run" {
  set_time_limit(120s)

  for seed in 0..60 {
    var rng = random.new(seed)
    pairs = 10.pow(rng.between(0, 6))
    (delay, rate) = (rng.between(-10, 10) * 100_000, rng.between(-10, 10) * ppm)
    end = 300 * 1_000_000_000_000 / pairs
    settings = Settings {
      seed,
      duration: Span { picos: end },
      pairs,
      noise: pairs,
      losses: 0,
      delay: Span { picos: delay },
      drift: Drift { parts: rate },
    }

    from = [0, end / 4 * 3][seed % 2]
    line = line_in(settings, from) else panic("no line for seed {seed}")
    truth = Line { at: 0, lag: F64(delay), slope: lines.slope_of(rate) }
    for time in [from, end] {
      expect (line.lag_at(time) - truth.lag_at(time)).abs() < 800.0
    }
  }
}

test "noise has no line" {
  expect line_in(
    Settings { seed: each(0..5), duration: Span { picos: 4_000_000_000 }, pairs: 0 },
    0,
  ) is none
}

test "slopes are left out only if they'd take too many lags" {
  settings = Settings { duration: Span { picos: 100_000_000_000 } }
  (a_track, b_track) = (simulated_track(settings, :a), simulated_track(settings, :b))
  (a, b) = (Sample.all(a_track.clicks), Sample.all(b_track.clicks))
  expect limits.narrowed(a, b) == limits
  expect Limits { ..limits, slope: 1e-4 }.narrowed(a, b)?.slope == 2.5e-5
  expect Limits { ..limits, range: 1e7 }.narrowed(a, b) is none
}
