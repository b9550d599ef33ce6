// What's known of the line that the pairs' lags follow. It's a Kalman filter, in which the slope
// takes a random walk.
import ./drift { max_parts }
import ./fit { Fit }
import ./lines { Line, Point, slope_of }

// The variance that the slope gains in a picosecond: 0.3ppb in a second, and up to 10ppm.
const least_wander = 1e-31
const most_wander = 1e-22

// With the least wander, it allows for a change of 20ppb a second while there are no pairs.
const unseen_change = 2e-20

// Noise can put the estimate beyond any rate, but not far.
const max_slope = slope_of(2 * max_parts)

pub type Estimate {
  pub readonly line: Line,
  lag_variance: F64,
  covariance: F64 = 0.0,
  slope_variance: F64,
  wander: F64 = least_wander,
  bias: F64 = 0.0,  // How far recent pairs were above the line, in standard deviations.
}

pub fn Estimate.new(fit: Fit) -> Estimate {
  Estimate { line: fit.line, lag_variance: fit.lag_variance, slope_variance: fit.slope_variance }
}

// How far the pairs may be from the line, this long after its time.
pub fn Estimate.worst_error(self, time: F64) -> F64 {
  5.0 * @variance_after(time, @wander).sqrt() + @worst_bend(time)
}

fn Estimate.variance_after(self, time: F64, wander: F64) -> F64 {
  @lag_variance + time * (2.0 * @covariance + time * (@slope_variance + time * wander / 3.0))
}

// A rate that keeps changing one way takes the pairs much further than a random walk would.
fn Estimate.worst_bend(self, time: F64) -> F64 {
  unseen_change * (@wander / least_wander).sqrt() * time * time / 2.0
}

// Takes in the middle of some pairs, and moves the line's time on to theirs.
pub fn Estimate.update(edit self, middle: Point, variance: F64) {
  // If the pairs have bent away during a gap, the slope is that much less sure.
  time = middle.time
  bend = min(middle.offset.abs(), @worst_bend(time))
  wander = if bend > 0.0 { max(@wander, bend * bend / time.powi(3)) } else { @wander }

  lag_variance = @variance_after(time, wander)
  covariance = @covariance + time * (@slope_variance + time * wander / 2.0)
  total = lag_variance + variance
  pull = middle.offset / total
  line = @line.through(Point { time, offset: pull * lag_variance }, pull * covariance)
  @line = Line { ..line, slope: line.slope.clamp(-max_slope, max_slope) }
  @lag_variance = lag_variance * variance / total
  @covariance = covariance * variance / total
  @slope_variance += time * wander - covariance * covariance / total

  // Pairs that keep falling on one side show that the rate is changing more quickly than it allows.
  @bias = 0.9 * @bias + 0.1 * (middle.offset / total.sqrt()).clamp(-3.0, 3.0)
  if @bias.abs() > 0.7 {
    (@wander, @bias) = (min(8.0 * @wander, most_wander), 0.0)
  } else {
    @wander = max(0.995 * @wander, least_wander)
  }
}
