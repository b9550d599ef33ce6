// Turns a rough line into a close one, by least squares, and measures how widely the pairs scatter.
import ./lags { Sample }
import ./lines { Band, Line, Point, surprise }
import ./offsets { max_offset }
import ./sweep { max_points, steps_to_gather }

// The line's time is the mean of its pairs' times, where its lag and its slope are independent.
pub data Fit {
  line: Line,
  width: F64,  // Nearly all of the pairs are within half of this of the line.
  lag_variance: F64,
  slope_variance: F64,
  from: i128,  // It was fitted to B's clicks from this raw time up to `until`.
  until: i128,
  sharpness: F64,  // Of fits to the same clicks, this is highest at the width that suits the pairs.
}

// Pairs that all came at once say nothing of the slope, which is then still as unsure as this.
const widest_slope_variance = 1e-8

// How many standard deviations a fit's slope may be off by.
pub const sigmas = 5.0

// Once there's a fit, more lags near it are pairs if chance would give as many less than once in
// e^this tries. This many lags are enough to tell.
const least_surprise = 6.0
const enough_points = 1 << 18

// To tell pairs from chance, a fit gathers the lags within two widths either side of its line. Its
// band is one of those four widths, so chance puts a third as many lags in it as there are beside
// it.
const reach_in_widths = 2.0
const widths_beside_band = 2.0 * reach_in_widths - 1.0

// A fit is refused unless its pairs stand this many standard deviations above chance.
const least_sigmas = 3.0

// A band may be widened to this many times the width that it was first given.
pub const most_widening = 8.0

// Fits the line to the pairs in `seen`, and then to ever more of those in `b`, so that it never has
// to be trusted far beyond what it was fitted to. It takes in only clicks that show pairs, since
// lags that are there by chance would make a wrong slope seem sure.
pub fn extended(
  a: Sample,
  b: Sample,
  seen: Sample,
  rough: Line,
  width: F64,
  edit steps: Int,
) -> Fit? {
  (first, last) = try spell_of_pairs(a, seen, rough, width, edit steps)

  // Pairs that fill half of the sample or more are taken to fill it all.
  is_partial = 2 * (last - first) < seen.time_at(seen.to - 1) - seen.time_at(seen.from)
  clicks = if is_partial { seen.between(first, last + 1) } else { seen }
  var fit = try Fit.of(a, clicks, rough, width, edit steps)
  var until = fit.until
  while until <= b.time_at(b.to - 1) {
    until = 2 * b.time_at(b.between(0, until).to) - fit.from + 1
    line = fit.turned_to(a, b.between(fit.until, until), edit steps) else continue
    fit = Fit.of(a, b.between(fit.from, until), line, width, edit steps) else break
  }

  fit
}

// Extends it in the same way to those of B's clicks that came before its own.
pub fn Fit.extended_back(self, a: Sample, b: Sample, edit steps: Int) -> Fit {
  var fit = self, from = @from
  while from > b.time_at(b.from) {
    from = 2 * b.time_at(b.between(0, from).to - 1) - fit.until
    line = fit.turned_to(a, b.between(from, fit.from), edit steps) else continue
    fit = Fit.of(a, b.between(from, fit.until), line, @width, edit steps) else break
  }

  fit
}

// Follows its pairs back from a time, by fits that overlap. If they stray too far from a line, as
// they do if the rate has wandered, it returns the time by which they were on it.
pub fn Fit.strays_until(
  self,
  a: Sample,
  b: Sample,
  time: i128,
  line: Line,
  too_far: F64,
  edit steps: Int,
) -> i128? {
  length = @until - @from
  var fit = self, from = time, misses = 0

  // The pairs have run out once three fits in a row fail.
  while from > b.time_at(b.from) and misses < 3 {
    middle = b.time_at(b.between(0, from).to - 1)
    (from, misses) = (middle - length, misses + 1)
    fit = Fit.of(a, b.between(from, middle + length), fit.line, @width, edit steps) else continue
    if (fit.line.lag - line.lag_at(fit.line.at)).abs() > too_far { return middle }
    misses = 0
  }

  none
}

// The times of the first and last of a line's pairs, which may fill only a part of the sample.
// That's the spell with the most lags beyond what chance and half of the pairs would give, if
// they were evenly spread.
fn spell_of_pairs(a: Sample, b: Sample, line: Line, width: F64, edit steps: Int) -> (i128, i128)? {
  points = points_near(a, b, line, reach_in_widths * width, max_points, edit steps)
  inside = points.filter(point => point.offset.abs() <= width / 2.0)
  by_chance = F64(points.size - inside.size) / widths_beside_band
  length = F64(b.time_at(b.to - 1) - b.time_at(b.from) + 1)
  lags_per_pico = (F64(inside.size) + by_chance) / 2.0 / length

  var start = 0, best: (Int, Int)? = none, most = 0.0
  for k, point in inside {
    excess = F64(k - start) - lags_per_pico * (point.time - inside[start].time)
    if excess < 0.0 { start = k }
    if excess > most { (best, most) = ((start, k), excess) }
  }

  (first, last) = try best
  (line.through(inside[first], 0.0).at, line.through(inside[last], 0.0).at)
}

// The line with the slope that best suits some further clicks, if it has pairs among them.
fn Fit.turned_to(self, a: Sample, b: Sample, edit steps: Int) -> Line? {
  furthest = max(@line.at - b.time_at(b.from), b.time_at(b.to - 1) - @line.at)
  most = sigmas * @slope_variance.sqrt()

  // It looks a few widths beyond where the pairs can be, to see how many lags come by chance.
  reach = 4.0 * @width + most * F64(furthest)
  points = points_near(a, b, @line, reach, enough_points, edit steps)

  // As the band turns, each point enters it at one tilt, and leaves it at another.
  var changes = List<(F64, F64)>()
  for point in points {
    (tilt, play) = (point.offset / point.time, @width / 2.0 / point.time.abs())
    if tilt.abs() - play < most {
      changes.extend([(max(tilt - play, -most), 1.0), (min(tilt + play, most), -1.0)])
    }
  }

  changes.sort_by(change => change.0)
  by_chance = F64(points.size) * @width / (2.0 * reach)
  var best: Line? = none, to_beat = least_surprise + (2.0 * reach / @width).ln(), count = 0.0
  for k in 1..changes.size {
    count += changes[k - 1].1
    tilt = (0.0).clamp(changes[k - 1].0, changes[k].0)
    score = surprise(count, by_chance) - tilt * tilt / @slope_variance / 2.0
    if score > to_beat {
      (best, to_beat) = (Line { ..@line, slope: @line.slope + tilt }, score)
    }
  }

  best
}

// The fit to the same clicks whose width suits their pairs best.
pub fn Fit.with_best_width(self, a: Sample, b: Sample, finest: F64, edit steps: Int) -> Fit? {
  @best_width_where(a, b, finest, edit steps, (_, edit _) => true)
}

// The same, among the fits that keep the lags which are within `window` of its own line. One that
// takes in a second peak moves away from those.
pub fn Fit.with_best_width_keeping(
  self,
  window: F64,
  a: Sample,
  b: Sample,
  finest: F64,
  edit steps: Int,
) -> Fit? {
  // A fit may lose three standard deviations of them by chance. Of a few lags that would be most,
  // so it may never lose over a third, where giving up one of two equal peaks would lose a half.
  held = @lags_within(window, a, b, edit steps)
  least = held - min(3.0 * held.sqrt(), held / 3.0)
  @best_width_where(a, b, finest, edit steps, (fit, edit more_steps) => {
    fit.lags_within(window, a, b, edit more_steps) >= least
  })
}

// Doubles its width as far as it may, and then halves it down to `finest`. Each fit starts from the
// last line that was allowed.
fn Fit.best_width_where(
  self,
  a: Sample,
  b: Sample,
  finest: F64,
  edit steps: Int,
  is_allowed: fn(Fit, edit Int) -> Bool,
) -> Fit? {
  clicks = b.between(@from, @until)
  var fits = List<Fit>()
  for (first, factor) in [(1.0, 2.0), (0.5, 0.5)] {
    var line = @line, width = first * @width
    while finest <= width <= most_widening * @width {
      if Fit.of(a, clicks, line, width, edit steps) is some(fit) and is_allowed(fit, edit steps) {
        line = fit.line
        fits.push(fit)
      }

      width *= factor
    }
  }

  fits.max_by(fit => fit.sharpness)
}

// Whether some detectors' pairs are off its line, as far away as their cables could put them.
pub fn Fit.has_second_peak(self, a: Sample, b: Sample, edit steps: Int) -> Bool {
  // The extra widths leave room for a whole peak at the furthest offset.
  reach = 8.0 * @width + F64(max_offset)
  points = points_near(a, b.between(@from, @until), @line, reach, enough_points, edit steps)
  lines.show_second_peak(points, @width, reach, least_surprise)
}

// How many of its own clicks' lags are this near its line.
pub fn Fit.lags_within(self, reach: F64, a: Sample, b: Sample, edit steps: Int) -> F64 {
  F64(points_near(a, b.between(@from, @until), @line, reach, max_points, edit steps).size)
}

// Returns none if the lags near the line are hardly more than those beside it.
fn Fit.of(a: Sample, b: Sample, rough: Line, width: F64, edit steps: Int) -> Fit? {
  points = points_near(a, b, rough, reach_in_widths * width, max_points, edit steps)
  var band = Band { offset: 0.0, tilt: 0.0, width }, fit: Fit? = none

  // Each move of the band changes which points it has, so it takes a few to settle.
  for _ in 0..4 {
    (count, mean) = try band.mean(points)
    by_chance = (F64(points.size) - count) / widths_beside_band
    surplus = count - by_chance
    if surplus < least_sigmas * count.sqrt() { return none }

    var squares = 0.0, products = 0.0, central = 0.0
    for point in points {
      if not band.has(point) { continue }
      squares += (point.time - mean.time).powi(2)
      products += (point.time - mean.time) * band.above(point)
      if band.above(point).abs() <= width / 4.0 { central += 1.0 }
    }

    // The points that are there by chance hold the band where it is, so it's moved that much more.
    lag_variance = band.variance(count, surplus)
    leverage = squares / count + lag_variance / widest_slope_variance
    offset = band.offset + band.tilt * mean.time + mean.offset * count / surplus
    tilt = band.tilt + products / surplus / leverage
    band = Band { offset: offset - tilt * mean.time, tilt, width }
    fit = Fit {
      line: rough.through(Point { time: mean.time, offset }, tilt),
      width,
      lag_variance,
      slope_variance: lag_variance / leverage,
      from: b.time_at(b.from),
      until: b.time_at(b.to - 1) + 1,
      // A few pairs can look narrow by luck, so this takes off two standard deviations.
      sharpness: (central - by_chance / 2.0 - 2.0 * central.sqrt()) / width.sqrt(),
    }
  }

  fit
}

fn points_near(
  a: Sample,
  b: Sample,
  line: Line,
  reach: F64,
  enough: Size,
  edit steps: Int,
) -> List<Point> {
  var points = List<Point>()
  lines.gather(a, b, line, reach, enough, edit points)
  steps += steps_to_gather * (b.size() + 4 * points.size)
  points
}
