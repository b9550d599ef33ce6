// Finds the delay between two stations, as the peak in a histogram of their lags.
import parallel
import ./bins { Bins, Highest, peak_bins }
import ./lags { Block, Lags, Sample }
import ./slices
import ./span { Picos }
import ./windows { Width }

// These two keep a histogram within about 80 MB, and its sums within an Int.
pub const max_bins_each_way = 8_000_000
pub const max_bin = 1_000_000_000

// Bins beyond each end of the range, so that a peak near an end is seen whole.
const margin_bins = 3 * peak_bins

// A histogram takes no more than about this many lags, which bounds the time that it takes.
const enough_lags = 1 << 28

// How many standard deviations a peak has to stand above the runner-up.
const sigmas = 5

// And how many another window has to stand above the delay's own, for the delay to move there.
const sigmas_to_move = 3

// A click has only one true partner. A peak with many more lags than clicks comes from bins so wide
// that they show when the stations were recording, and not which clicks were pairs. Only the clicks
// with a lag in or next to the peak count, since the rest say nothing about it.
const max_height_per_click = 4

// The delay is looked for up to the range from the center, either way.
pub data Search { range: Picos, bin: Picos, center: Picos = 0 }
  where 0 < bin <= max_bin, 0 <= range <= max_bins_each_way * bin

// The runner-up is the greatest height that's well clear of the peak.
pub data Peak { delay: Picos, height: Int, runner_up: Int }

// The lags between the first clicks of two stations. Bin k counts those from lowest + k * bin up to
// the next bin's.
pub type Histogram {
  search: Search,
  covered: Lags,
  enough: Int,
  counts: Bins,
  a_count: Size = 0,  // How many of each station's clicks are in it.
  b_count: Size = 0,
}

pub fn Histogram.new(search: Search, enough: Int = enough_lags) -> Histogram {
  bins_each_way = search.range.ceil_div(search.bin) + margin_bins
  covered = Lags {
    lowest: search.center - bins_each_way * search.bin,
    span: 2 * bins_each_way * search.bin,
  }

  Histogram { search, covered, enough, counts: Bins.new(2 * bins_each_way) }
}

pub fn Histogram.clear(edit self) {
  @counts.clear()
  (@a_count, @b_count) = (0, 0)
}

// Returns none unless one delay in the range clearly stands out. Comparing with the runner-up, and
// not with the mean, also rejects the row of equal peaks that a pulsed laser makes.
//
// Each call's samples have to start at the first clicks, and include those of the call before,
// unless it has been cleared since.
pub fn Histogram.find_peak(edit self, a: Sample, b: Sample) -> Peak? {
  total = lags.total_if_over(a, b, @covered, @enough) else return @peak_of(a, b)

  // A's first clicks alone would miss a peak if they had no partners, as with a negative delay.
  // Any later sample is larger, and so is thinned too, and starts afresh.
  thinned = a.thinned_to(a.size() * @enough / total)
  @clear()
  @peak_of(Sample { clicks: thinned, from: 0, to: thinned.size() }, b)
}

// About how many lags and bins `find_peak` would go through.
pub fn Histogram.work_for(self, a: Sample, b: Sample) -> Int {
  min(lags.total_if_over(a, b, @covered, 0) else 0, @enough) + @counts.size()
}

fn Histogram.peak_of(edit self, a: Sample, b: Sample) -> Peak? {
  @grow_to(a, b)
  Highest { start, height, runner_up } = @counts.highest()
  if not leads(height, runner_up, sigmas) { return none }

  row = peak_bins * @search.bin
  near = Lags { lowest: @covered.lowest + start * @search.bin - row, span: 3 * row }
  if height > max_height_per_click * lags.clicks_involved(a, b, near) { return none }

  // The peak's tails may be just outside its highest bins.
  from = max(start - peak_bins / 2, 0)
  around = @counts.counts(from, start + peak_bins + peak_bins / 2)
  weights = around.map(count => max(Int(count) * peak_bins - runner_up, 0))
  delay = @weighted_mean(a, b, @covered.lowest + from * @search.bin, weights)
  if (delay - @search.center).abs() > @search.range + @search.bin { return none }
  Peak { delay, height, runner_up }
}

// Moves a peak's delay to where a window of this width holds its pairs.
pub fn Histogram.aim_window(self, a: Sample, b: Sample, peak: Peak, width: Width) -> Peak {
  (delay, bin) = @sharpened(a, b, peak.delay, width)
  Peak { ..peak, delay: out_of_gap(a, b, delay, bin, width) }
}

// A peak's delay may be off by a bin or so, and the pairs would then miss a narrow window. So this
// looks at it with ever finer bins, until a row of them is as narrow as the window, or the peak no
// longer stands out in them. It returns the delay, and the bin that gave it.
fn Histogram.sharpened(self, a: Sample, b: Sample, rough: Picos, width: Width) -> (Picos, Picos) {
  finest = max(2 * width / peak_bins, 1)
  var delay = rough, bin = @search.bin
  while bin > finest {
    finer = max(bin / peak_bins, finest)
    var closer =
      Histogram.new(Search { range: peak_bins * bin, bin: finer, center: delay }, @enough)
    delay = closer.find_peak(a, b)?.delay else break
    bin = finer
  }

  (delay, bin)
}

// A delay is a mean, so it may be in a gap between peaks that a row of its bins showed as one. This
// closes in on the pairs by ever narrower windows, down to the real one.
fn out_of_gap(a: Sample, b: Sample, mean: Picos, bin: Picos, width: Width) -> Picos {
  var delay = mean, reach = peak_bins * bin
  while reach > width {
    range = 2 * reach
    reach = max(reach / peak_bins, width)
    delay = moved_to_pairs(a, b, delay, range, reach)
  }

  delay
}

// Keeps the delay, unless a window of this width has no lags there, or has clearly more at another
// delay within the range.
fn moved_to_pairs(a: Sample, b: Sample, delay: Picos, range: Picos, width: Int) -> Picos {
  bin = (2 * width / peak_bins).clamp(1, max_bin)
  var near = Histogram.new(Search { range, bin, center: delay })
  near.grow_to(a, b)

  counts = near.counts.counts(0, near.counts.size()).map(count => Int(count))
  (own, size) = (counts.size / 2 - width / bin, max(width / bin * 2, 1))
  heights = List.filled_by(counts.size - size + 1, start => counts[start..start + size].sum())
  var best = own
  for start, height in heights {
    if (height, (best - own).abs()) > (heights[best], (start - own).abs()) { best = start }
  }

  if best == own or (heights[own] > 0 and not leads(heights[best], heights[own], sigmas_to_move)) {
    return delay
  }

  near.weighted_mean(a, b, near.covered.lowest + best * bin, counts[best..best + size])
}

// Whether one height is above another by this many standard deviations.
fn leads(height: Int, other: Int, deviations: Int) -> Bool {
  lead = height - other
  lead > 0 and lead * lead >= deviations * deviations * (height + other)
}

// Adds only the lags that the last samples didn't have.
fn Histogram.grow_to(edit self, a: Sample, b: Sample) {
  @add(Sample { ..a, to: @a_count }, Sample { ..b, from: @b_count })
  @add(Sample { ..a, from: @a_count }, b)
  (@a_count, @b_count) = (a.to, b.to)
}

fn Histogram.add(edit self, a: Sample, b: Sample) {
  bin = @search.bin
  edit counts = @counts
  lags.each_block(a, b, @covered, block => {
    if slices.suit(block, bin) {
      slices.add(edit counts, block, bin)
    } else {
      block.each_bin(bin, at => counts.increment(at))
    }
  })
}

// Averages the bins that have these weights. Each stands for the mean of its own lags, and not for
// its middle, so the answer is much finer than a bin, unless many are there by chance.
fn Histogram.weighted_mean(self, a: Sample, b: Sample, lowest: Int, weights: [Int]) -> Int {
  bin = @search.bin
  var totals = [Total {}; 2 * peak_bins]
  weighted = Lags { lowest, span: weights.size * bin }
  lags.each_block(a, b, weighted, block => {
    for part in parallel.map(
      block.a.chunks(1 << 12).list(),
      times => totals_of(times, block, bin),
    ) {
      for at, total in part {
        totals[at].count += total.count
        totals[at].sum += total.sum
      }
    }
  })

  var moment: i128 = 0
  for at, weight in weights {
    if weight > 0 { moment += weight * totals[at].sum / totals[at].count }
  }

  lowest + Int(moment.div_round(weights.sum(), :half_even) else panic("a peak has some weight"))
}

// The lags in one of the bins around a peak.
data Total { count: Int = 0, sum: i128 = 0 }

fn totals_of(a_times: [Int], block: Block, bin: Int) -> [Total; 2 * peak_bins] {
  var totals = [Total {}; 2 * peak_bins]
  lags.each_lag(a_times, block.b, block.span, above => {
    totals[above / bin].count += 1
    totals[above / bin].sum += above
  })

  totals
}
