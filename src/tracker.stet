// Follows the pairs' lags as the streams arrive. It goes by B's raw times, so it doesn't matter to
// it how those are corrected.
import ./estimate { Estimate }
import ./fit { Fit }
import ./lags { Sample }
import ./lines { Band, Point, Rows, surprise }

// It looks this many widths from the line, and further the longer it has seen no pairs.
const least_reach_in_widths = 8.0
const most_extra_reach = 10_000_000.0

// A step takes only its first lags if the step before had enough by itself.
const points_when_bright = 128
const max_points_in_step = 1 << 12
const max_points = 1 << 18

// Chance has to give a row that's as high less than once in e^this tries.
const least_surprise = 22.0

// By how many standard deviations a row that's off the line has to lead those that are nearer.
const sigmas_to_leave = 5.0

// Where a step's points start, and how many of them would be in a row by chance.
data Step { first: Size, by_chance: F64 }

// Allowing for a second peak makes it slower to follow a change of rate. So it does that only if
// there was one at the start, which holds for the whole run, or in the last batch of points.
type SecondPeak = unseen | at_start | in_last_batch

pub type Tracker {
  pub readonly estimate: Estimate,
  pub readonly width: F64,
  points: List<Point> = [],  // Since the estimate last changed.
  steps: List<Step> = [],
  second_peak: SecondPeak,
  batch: List<Point> = [],  // Since it last looked for a second peak.
}

pub fn Tracker.new(fit: Fit, has_second_peak: Bool = false) -> Tracker {
  second_peak: SecondPeak = if has_second_peak { :at_start } else { :unseen }
  Tracker { estimate: Estimate.new(fit), width: fit.width, second_peak }
}

// Takes B's next clicks, which are a *step*, and returns whether the estimate has changed.
pub fn Tracker.observe(edit self, a: Sample, b: Sample) -> Bool {
  (first, reach) = (@points.size, @reach_at(b.time_at(b.from)))
  enough = if first == 0 { points_when_bright } else { first + max_points_in_step }
  lines.gather(a, b, @estimate.line, reach, enough, edit @points)
  if @points.size == first { return false }
  @steps.push(Step { first, by_chance: F64(@points.size - first) * @width / (2.0 * reach) })

  pairs = @latest_pairs(reach)
  if pairs is some((middle, variance)) {
    @estimate.update(middle, variance)
    if @is_on_line(middle.offset) { @look_for_second_peak(reach) }
  }

  if pairs is not none or @points.size >= max_points {
    @points.clear()
    @steps.clear()
  }

  pairs is not none
}

// Whether it's in the middle half of the band.
fn Tracker.is_on_line(self, offset: F64) -> Bool { offset.abs() <= @width / 4.0 }

// A second peak may appear at any time, as when a detector is switched on.
fn Tracker.look_for_second_peak(edit self, reach: F64) {
  if @second_peak is :at_start { return }
  @batch.extend(@points)
  if @batch.size < points_when_bright { return }
  is_seen = lines.show_second_peak(@batch, @width, reach, least_surprise)
  @second_peak = if is_seen { :in_last_batch } else { :unseen }
  @batch.clear()
}

fn Tracker.reach_at(self, time: i128) -> F64 {
  extra = @estimate.worst_error(F64(time - @estimate.line.at))
  least_reach_in_widths * @width + min(extra, most_extra_reach)
}

// Tries each step, each two, each four and so on, so that old noise can't hide new pairs.
fn Tracker.latest_pairs(self, reach: F64) -> (Point, F64)? {
  var count = 1
  while @steps.size % count == 0 {
    if @pairs_in(@steps.last_items(count), reach) is some(pairs) { return pairs }
    count *= 2
  }

  none
}

// The middle of these steps' pairs and its variance, if they stand out.
fn Tracker.pairs_in(self, steps: [Step], reach: F64) -> (Point, F64)? {
  points = @points[steps[0].first..]
  by_chance = steps.sum(step => step.by_chance)
  rows = Rows.new(@width, 0.0, 2.0 * reach, points.size)
  needed = least_surprise + (2.0 * reach / @width).ln()
  offset = try @row_to_follow(points, rows, by_chance, needed)

  var band = Band { offset, tilt: 0.0, width: @width }
  var time = 0.0, variance = 0.0
  for _ in 0..2 {
    (count, mean) = try band.mean(points)
    if surprise(count, by_chance) < needed { return none }
    band.offset += mean.offset * count / (count - by_chance)
    (time, variance) = (mean.time, band.variance(count, count - by_chance))
  }

  (Point { time, offset: band.offset }, variance)
}

// The middle of the highest row, if it stands out. But one that's off the line may be a second
// peak's, so it then has to lead every nearer row clearly, or else those are tried without it.
fn Tracker.row_to_follow(self, points: [Point], rows: Rows, by_chance: F64, needed: F64) -> F64? {
  row = rows.highest(points)
  if surprise(F64(row.height), by_chance) < needed { return none }
  middle = rows.middle(points, row)
  if @is_on_line(middle) { return middle }

  // A second peak that's too new to have been seen leaves some pairs on the line.
  pairs = F64(row.height) - by_chance
  pairs_on_line = F64(points.count(point => point.offset.abs() <= @width / 2.0)) - by_chance
  may_be_new = middle.abs() > @width and pairs_on_line >= lines.least_second_peak * pairs
  if @second_peak is :unseen and not may_be_new { return middle }

  nearer = points.filter(point => point.offset.abs() < max(middle.abs(), @width) - @width / 2.0)
  if nearer.size == points.size { return middle }
  nearer_pairs = max(F64(rows.highest(nearer).height) - by_chance, 0.0)
  if pairs - nearer_pairs >= sigmas_to_leave * (pairs + nearer_pairs).sqrt() { return middle }
  @row_to_follow(nearer, rows, by_chance, needed)
}
