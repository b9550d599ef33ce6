import ./drift { Drift, Parts, ppb, ppm }
import ./helpers { simulated_track }
import ./lines { Line, rate_of, slope_of }
import ./simulator { Settings }
import ./span { Span }

const start = Fit {
  line: Line { at: 0, lag: 123_400.0, slope: slope_of(5 * ppm) },
  width: 800.0,
  lag_variance: 100.0,
  slope_variance: 1e-18,
  from: 0,
  until: 0,
  sharpness: 0.0,
}

fn line_after(settings: Settings, last_rate: Parts) -> Line {
  drifting = Settings {
    ..settings,
    drift: Drift { parts: 5 * ppm },
    drift_to: Drift { parts: last_rate },
  }

  (a, b) = (simulated_track(drifting, :a), simulated_track(drifting, :b))
  var tracker = Tracker.new(start)
  for time in 0..settings.duration.picos by 1_000_000_000 {
    step = Sample.all(b.clicks).between(time, time + 1_000_000_000)
    if step.size() > 0 { _ = tracker.observe(Sample.all(a.clicks), step) }
  }

  tracker.estimate.line
}

test "the brighter the link, the quicker a change it follows" {
  (pairs, noise, change) =
    each((1000, 1_000_000, 2 * ppb), (20_000, 30_000, 100 * ppb), (1_000_000, 0, -2 * ppm))
  line = line_after(Settings { pairs, noise }, 5 * ppm + change)
  expect (rate_of(line.slope) - 5 * ppm - change).abs() < ppb + change.abs() / 10
  expect (line.lag_at(1_000_005_000_000) - F64(5_123_400 + change / 2000)).abs() < 300.0
}

test "pairs that come by chance don't move the estimate" {
  set_time_limit(120s)

  (noise, seconds) = each((5_000_000, 1), (300_000, 20), (20_000, 100))
  settings = Settings { pairs: 0, noise, duration: Span { picos: seconds * 1_000_000_000_000 } }
  expect line_after(settings, 5 * ppm) == start.line
}
