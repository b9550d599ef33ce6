// Turns a rough line into a close one, by least squares, and measures how widely the pairs scatter.
import ./differences { Sample }
import ./lags { Band, Line, Point }
import ./sweep { max_points, steps_to_gather }

// The line's time is the mean of its pairs' times, where its lag and its slope are independent.
pub data Fit {
  line: Line,
  width: F64,  // Nearly all of the pairs are within half of this of the line.
  lag_variance: F64,
  slope_variance: F64,
  time_deviation: F64,
  sharpness: F64,  // Of fits to the same clicks, this is highest at the width that suits the pairs.
}

// Pairs that all came at once say nothing of the slope, which is then still as unsure as this.
const widest_slope_variance = 1e-8

// Fits the line to the clicks in `seen`, and then to ever more of those in `b`, so that it never
// has to be trusted far beyond what it was fitted to.
pub fn extended(
  a: Sample,
  b: Sample,
  seen: Sample,
  rough: Line,
  width: F64,
  edit steps: Int,
) -> Fit? {
  var fit = try Fit.of(a, seen, rough, width, edit steps), size = seen.size()
  var radius = i128((4.0 * fit.time_deviation).to_int_clamped(1, 1 << 62))
  while size < b.size() {
    more = b.between(0, fit.line.at + radius)
    radius *= 2
    if more.size() <= size { continue }
    size = more.size()
    fit = Fit.of(a, more, fit.line, width, edit steps) else break
  }

  fit
}

// Tries the widths from eight times its own down to `finest`, and keeps the one that suits best.
pub fn Fit.with_best_width(self, a: Sample, b: Sample, finest: F64, edit steps: Int) -> Fit {
  var best = self
  for factor in [2.0, 0.5] {
    var fit = self
    while finest <= factor * fit.width <= 8.0 * @width {
      fit = Fit.of(a, b, fit.line, factor * fit.width, edit steps) else break
      if fit.sharpness > best.sharpness { best = fit }
    }
  }

  best
}

// Returns none if the lags near the line are hardly more than those beside it.
fn Fit.of(a: Sample, b: Sample, rough: Line, width: F64, edit steps: Int) -> Fit? {
  var points = List<Point>()
  lags.gather(a, b, rough, 2.0 * width, max_points, edit points)
  steps += steps_to_gather * (b.size() + 4 * points.size)

  var band = Band { offset: 0.0, tilt: 0.0, width }, fit: Fit? = none
  for _ in 0..4 {
    (count, mean) = try band.mean(points)
    by_chance = (F64(points.size) - count) / 3.0
    surplus = count - by_chance
    if surplus < 3.0 * count.sqrt() { return none }

    var squares = 0.0, products = 0.0, central = 0.0
    for point in points {
      if not band.has(point) { continue }
      squares += (point.time - mean.time).powi(2)
      products += (point.time - mean.time) * band.above(point)
      if band.above(point).abs() <= width / 4.0 { central += 1.0 }
    }

    // The points that are there by chance hold the band where it is, so it's moved that much more.
    lag_variance = band.variance(count, surplus)
    leverage = squares / count + lag_variance / widest_slope_variance
    offset = band.offset + band.tilt * mean.time + mean.offset * count / surplus
    tilt = band.tilt + products / surplus / leverage
    band = Band { offset: offset - tilt * mean.time, tilt, width }
    fit = Fit {
      line: rough.through(Point { time: mean.time, offset }, tilt),
      width,
      lag_variance,
      slope_variance: lag_variance / leverage,
      time_deviation: (squares / count).sqrt(),
      sharpness: (central - by_chance / 2.0) / width.sqrt(),
    }
  }

  fit
}
