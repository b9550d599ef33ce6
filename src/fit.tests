import ./drift { Drift, ppm }
import ./helpers { simulated_track }
import ./simulator { Settings }
import ./span { Span }

const drifting = Settings {
  duration: Span { picos: 10_000_000_000 },
  losses: 0,
  drift: Drift { parts: 5 * ppm },
}

const truth = Line { at: 0, lag: 123_400.0, slope: lines.slope_of(5 * ppm) }

// Starts from a line that only suits the first 50 us.
fn fitted(settings: Settings, width: F64) -> Fit? {
  (a_track, b_track) = (simulated_track(settings, :a), simulated_track(settings, :b))
  (a, b) = (Sample.all(a_track.clicks), Sample.all(b_track.clicks))
  var steps = 0
  fit = try extended(
    a,
    b,
    b.between(0, 50_000_000),
    Line { ..truth, slope: 0.0 },
    width,
    edit steps,
  )
  fit.with_best_width(a, b, 100.0, edit steps)
}

test "a fit is as close as it says, and that's within 1ppb" {
  fit = fitted(Settings { ..drifting, seed: each(0..20) }, 800.0) else panic("no fit")
  expect (fit.line.slope - truth.slope).powi(2) < 9.0 * fit.slope_variance < 9e-18
  expect (fit.line.lag - truth.lag_at(fit.line.at)).powi(2) < 9.0 * fit.lag_variance
}

test "the width follows the jitter, whatever it started as" {
  jitter = each(50, 200, 800)
  fit = fitted(Settings { ..drifting, jitter: Span { picos: jitter } }, each(1000.0, 80_000.0))
    else panic("no fit")
  expect 2.0 * F64(jitter) < fit.width < 6.0 * F64(jitter)
}

test "noise has no fit" {
  expect fitted(Settings { ..drifting, pairs: 0 }, 80_000.0) is none
}
