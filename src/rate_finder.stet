// Finds the delay and B's starting rate together. README.md gives the six steps, under "How
// `auto` finds the rate". A RateFinder takes the first, and an Attempt takes the rest.
//
// The work of a sweep grows with the square of its sample's length. So unlike a Finder, this tries
// short samples all the way along, and longer ones as often as it can afford to.
import ./bins
import ./clicks { Clicks }
import ./clock { DriftClock }
import ./drift { Parts, ppb }
import ./finder { default_max_sample_size, sample_end }
import ./fit { Fit }
import ./histogram { Histogram, Peak, Search }
import ./lags { Lags, Sample }
import ./lines { Line, rate_of, slope_of }
import ./span { Picos }
import ./sweep { Limits, steps_to_gather }
import ./track { Track }
import ./windows { Width }
import ./wire { Time }

const smallest_sample = 64
const sample_sizes = List.filled_by(8, k => smallest_sample * 4.pow(k))

// What the samples of one size may take, on average. Short ones can only find a bright link, and
// that needs few tries.
fn steps_per_click(size: Size) -> Int { (size / 512).clamp(16, 96) }

// A line is fitted to this much time after its sample too, since a bright link's sample is too
// short to show the rate well.
const lookahead = 20_000_000_000

// A few pairs just before a long loss show too little of the rate to find the next ones by. Their
// line is taken only if a run is about to end.
fn is_too_brief(fitted: Fit) -> Bool {
  fitted.until - fitted.from < lookahead / 2 and fitted.slope_variance.sqrt() > slope_of(10 * ppb)
}

// A lower peak than this is too rough to show whether it's really two. If it doesn't fit in the
// window, the search waits for a larger sample, until it holds this many clicks.
const height_to_show_shape = 200
const clicks_to_wait_for = 1 << 14

// A peak fits in the window if this share of its pairs are there. That leaves room for its tails
// and for chance, but not for a second peak.
const least_share_in_window = 0.9

// If the delay is negative, A's clicks come after their partners. It waits for the range, up to
// this.
const longest_wait_for_a = 200_000_000_000

// The delay and the rate don't suit the pairs before the raw time `from`, so that time is skipped.
// The fit has used B's clicks up to `until`.
pub data Lock { peak: Peak, rate: Parts, fit: Fit, has_second_peak: Bool, from: Time, until: i128 }

pub data RateSearch { delays: Search, range: Parts }

pub type RateFinder {
  search: RateSearch,
  width: Width,
  // The next samples end after this many of the clicks that are held.
  size: Size = smallest_sample,
  debts: List<Int> = sample_sizes.map(_ => 0),  // Steps that later clicks still have to pay for.
  has_given_up: Bool = false,
  pub readonly start: Time = 0,  // What came before this showed no line, and has been dropped.
}

pub fn RateFinder.new(search: RateSearch, width: Width) -> RateFinder {
  RateFinder { search, width }
}

// Whether the search has dropped just what came before its start.
pub spec fn RateFinder.is_level_with(self, track: Track) -> Bool {
  track.run().is_in_order() and track.has_skipped(@start)
}

// Tries the samples that have arrived. Like a Finder, it drops the clicks once it holds too many.
pub fn RateFinder.look(edit self, edit a: Track, edit b: Track) -> Lock? {
  spec was_level = (old self).is_level_with(old a) and (old self).is_level_with(old b)
  claim a.is_on_from(old a) and b.is_on_from(old b)
  claim if was_level { @is_level_with(a) and @is_level_with(b) }

  have_ended = a.has_ended and b.has_ended
  while sample_end(a, b, @size) is some(end)
      and (have_ended or @a_until(end) <= track.horizon(a, b, 0)) {
    invariant if was_level { @is_level_with(a) and @is_level_with(b) }

    if @try_samples(a, b, end, are_last: false) is some(lock) {
      @skip_before(edit a, edit b, min(lock.from, end))
      return lock
    }

    if @size < default_max_sample_size {
      @size += smallest_sample
    } else {
      @skip_before(edit a, edit b, end)
      @size = smallest_sample
    }
  }

  if not have_ended or @has_given_up { return none }
  @has_given_up = true
  lock = try @try_samples(a, b, i128(max(a.known_until, b.known_until)) + 1, are_last: true)
  @skip_before(edit a, edit b, lock.from)
  lock
}

inline fn RateFinder.skip_before(edit self, edit a: Track, edit b: Track, time: Time) {
  @start = max(@start, time)
  a.skip_before(@start)
  b.skip_before(@start)
}

fn RateFinder.a_until(self, end: i128) -> i128 {
  end + lookahead + min(@search.delays.range, longest_wait_for_a)
}

// Step 1. Samples of one size follow each other, but the last one reaches back from the end of the
// runs.
fn RateFinder.try_samples(edit self, a: Track, b: Track, end: i128, are_last: Bool) -> Lock? {
  for k, size in sample_sizes {
    if @size % size != 0 and not are_last { break }
    @debts[k] = max(@debts[k] - size * steps_per_click(size), 0)
    if @debts[k] > 0 { continue }

    from = if size >= @size {
      @start
    } else {
      sample_end(a, b, @size - size) else panic("an earlier sample ended there")
    }

    var attempt = Attempt {
      search: @search,
      width: @width,
      a: Sample.all(a.clicks).between(0, @a_until(end)),
      b: Sample.all(b.clicks).between(from, end + lookahead),
      is_ending: min(a.known_until, b.known_until) < @a_until(end),
      is_early: @size < clicks_to_wait_for,
    }

    if attempt.lock(end) is some(lock) { return lock }
    @debts[k] = attempt.steps
    if size >= @size { break }
  }

  none
}

// B's clicks from the start of a sample to the end of its lookahead, and A's that may pair with
// them.
type Attempt {
  search: RateSearch,
  width: Width,
  a: Sample,
  b: Sample,
  is_ending: Bool,  // A run ends within the lookahead, so there's no better sample to wait for.
  is_early: Bool,   // The search holds few enough clicks to wait for a larger sample.
  steps: Int = 0,   // The work that it has taken, in a sweep's units.
}

// The width of the row of bins that a peak should fit in.
fn Attempt.row(self) -> F64 { F64(bins.peak_bins * @search.delays.bin) }

// The least width that a fit may have. There's no need to go below the window, or a row if that's
// narrower. Lags are whole picoseconds, so a tiny window still gets a band that has several.
fn Attempt.finest(self) -> F64 { min(@row(), F64(max(@width, 16))) }

// Tries the sample that ends at this time. Any step may refuse it.
fn Attempt.lock(edit self, end: i128) -> Lock? {
  b = @b
  sample = b.between(0, end)
  if sample.size() == 0 { return none }

  line = try @find_line(sample)
  (line_fit, rate) = try @fit_line(sample, line)
  peak = try @find_delay(rate)
  peak_fit = try @fit_to_peak(line_fit, peak, rate)
  @extend_back(peak_fit, peak, end)
}

// Step 2: the line with the most lags in a row of bins.
fn Attempt.find_line(edit self, sample: Sample) -> Line? {
  limits = Limits {
    range: F64(@search.delays.range),
    slope: -slope_of(-@search.range),
    width: @row(),
  }

  if limits.narrowed(@a, sample) is some(narrowed) {
    return sweep.best_line(@a, sample, narrowed, edit @steps)
  }

  // There are too many lags to hold, but a histogram can still find a line that's nearly level.
  times = corrected_times(sample, DriftClock.new(0))
  var counts = Histogram.new(@search.delays)
  peak = try @find_peak(edit counts, Sample.all(times))
  Line { at: sample.time_at(sample.from), lag: F64(peak.delay), slope: 0.0 }
}

// Step 3: that line fitted to the pairs of the sample and its lookahead, and the rate that it
// gives.
fn Attempt.fit_line(edit self, sample: Sample, line: Line) -> (Fit, Parts)? {
  (a, b) = (@a, @b)
  row_fit = try fit.extended(a, b, sample, line, @row(), edit @steps)
  best_fit = try row_fit.with_best_width(a, b, @finest(), edit @steps)
  if is_too_brief(best_fit) and not @is_ending { return none }
  (best_fit, try @search.rate_for(best_fit))
}

// Step 4: whether there's a delay, and which pairs it has, is decided just as for a known rate.
fn Attempt.find_delay(edit self, rate: Parts) -> Peak? {
  corrected = corrected_times(@b, DriftClock.new(rate))
  var counts = Histogram.new(@search.delays)
  peak = try @find_peak(edit counts, Sample.all(corrected))
  counts.aim_window(@a, Sample.all(corrected), peak, @width)
}

// Step 5: the line fitted again to the pairs in this peak's window. If there are several peaks, the
// first fit may be to another, or lie between them.
fn Attempt.fit_to_peak(edit self, line_fit: Fit, peak: Peak, rate: Parts) -> Fit? {
  (a, b) = (@a, @b)
  line = Line { ..line_fit.line, lag: F64(peak.delay) + slope_of(rate) * F64(line_fit.line.at) }
  on_peak = Fit { ..line_fit, line, width: @row() }

  // The window counts for no less than the narrowest fit, and no more than the widest.
  window = F64(@width).clamp(@finest(), fit.most_widening * @row())
  peak_fit = try on_peak.with_best_width_keeping(window, a, b, @finest(), edit @steps)

  if @is_ending or not @is_early or peak.height >= height_to_show_shape { return peak_fit }
  pairs = F64(peak.height - peak.runner_up)
  in_window = peak_fit.lags_within(window, a, b, edit @steps)
  if in_window >= least_share_in_window * pairs { peak_fit } else { none }
}

// Step 6: the clicks before the sample will be counted along the line too, so the delay and the
// starting rate have to suit their pairs. The pilot goes on from the sample's own fit.
fn Attempt.extend_back(edit self, peak_fit: Fit, peak: Peak, end: i128) -> Lock? {
  (a, b) = (@a, @b)
  all_of_b = Sample.all(b.clicks)
  long_fit = peak_fit.extended_back(a, all_of_b, edit @steps)
  rate = try @search.rate_for(long_fit)
  delay = try @delay_for(long_fit, DriftClock.new(rate))

  // Pairs have bent away once they're halfway to the window's edge, or out of their own band if
  // that's further.
  too_far = max(F64(@width), peak_fit.width) / 2.0
  bent_until =
    peak_fit.strays_until(a, all_of_b, b.time_at(b.from), long_fit.line, too_far, edit @steps)
  Lock {
    peak: Peak { ..peak, delay },
    rate,
    fit: peak_fit,
    has_second_peak: peak_fit.has_second_peak(a, b, edit @steps),
    from: Time(bent_until else 0),
    until: end + lookahead,
  }
}

// The delay that puts this clock on a fit's line, if its window has any lags.
fn Attempt.delay_for(self, fitted: Fit, clock: DriftClock) -> Picos? {
  time = Time(fitted.line.at.clamp(fitted.from, fitted.until))
  delay = try lines.picos_of((fitted.line.lag - F64(time - clock.at(time))).round())
  corrected = corrected_times(Sample.all(@b.clicks).between(fitted.from, fitted.until), clock)
  window = Lags { lowest: delay - @width, span: 2 * @width + 1 }
  if lags.clicks_involved(@a, Sample.all(corrected), window) > 0 { delay } else { none }
}

fn Attempt.find_peak(edit self, edit counts: Histogram, b: Sample) -> Peak? {
  @steps += counts.work_for(@a, b) + 8 * steps_to_gather * b.size()
  counts.find_peak(@a, b)
}

// The rate that suits a fit, and that's in range and gives a delay in range, if there's one.
fn RateSearch.rate_for(self, fitted: Fit) -> Parts? {
  (line, range) = (fitted.line, F64(@delays.range))

  // The delay is the lag at time 0. If the pairs began so late that they say little about that,
  // it's taken to be nearer the middle of its range.
  elapsed = F64(line.at + 1)
  trust = range * range / (range * range + fitted.slope_variance * elapsed * elapsed)
  delay = (trust * line.lag_at(0)).clamp(-range, range)
  rate = rate_of((line.lag - delay) / elapsed).clamp(-@range, @range)
  error = max((slope_of(rate) - line.slope).abs() - slope_of(1), 0.0)
  if error <= fit.sigmas * fitted.slope_variance.sqrt() { rate } else { none }
}

fn corrected_times(sample: Sample, clock: DriftClock) -> Clicks {
  var times = Clicks.new()
  sample.clicks.each_burst(sample.from, sample.to, (epoch, ranks) => {
    for rank in ranks { times.push(clock.at(epoch + wire.counter_of(rank)), 0) }
  })

  times
}
