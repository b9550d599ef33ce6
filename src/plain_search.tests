// The plain way to find the delay, with a new histogram of u32s for each sample.
import ./histogram { Peak, Search }
import ./wire { Time }

const peak_bins = 8
const margin_bins = 24
const sigmas = 5
const max_height_per_click = 4

// Returns none unless one delay in the range clearly stands out. Comparing with the runner-up, and
// not with the mean, also rejects the row of equal peaks that a pulsed laser makes.
pub fn find_peak(all_of_a: [Time], b: [Time], search: Search, enough: Int = 1 << 28) -> Peak? {
  bins_each_way = search.range.ceil_div(search.bin) + margin_bins
  lowest = search.center - bins_each_way * search.bin
  a = thinned(all_of_a, b, lowest, 2 * bins_each_way * search.bin, enough)
  bins = bins_of(a, b, lowest, search.bin, 2 * bins_each_way)
  (start, height, runner_up) = rows_of(bins)
  lead = height - runner_up
  if lead <= 0 or lead * lead < sigmas * sigmas * (height + runner_up) { return none }

  near = lowest + (start - peak_bins) * search.bin
  clicks = clicks_involved(a, b, near, 3 * peak_bins * search.bin)
  if height > max_height_per_click * clicks { return none }

  // The peak's tails may be just outside its highest bins.
  from = max(start - peak_bins / 2, 0)
  around = bins[from..min(start + peak_bins + peak_bins / 2, bins.size)]
  weights = around.map(count => max(Int(count) * peak_bins - runner_up, 0))
  delay = weighted_mean(a, b, lowest + from * search.bin, search.bin, weights)
  if (delay - search.center).abs() > search.range + search.bin { return none }
  Peak { delay, height, runner_up }
}

// A's clicks, or as many as have about enough lags, evenly spread.
pub fn thinned(a: [Time], b: [Time], lowest: Int, span: Int, enough: Int) -> List<Time> {
  total = a.sum(time => count_in(b, time + lowest, span))
  count = if total <= enough { a.size } else { a.size * enough / total }
  List.filled_by(count, k => a[k * a.size / count])
}

fn clicks_involved(a: [Time], b: [Time], lowest: Int, span: Int) -> Int {
  min(
    a.count(time => count_in(b, time + lowest, span) > 0),
    b.count(time => count_in(a, time - lowest - span + 1, span) > 0),
  )
}

fn count_in(times: [Time], from: i128, span: Int) -> Int {
  times.partition_point(time => time < from + span) - times.partition_point(time => time < from)
}

// Bin k counts the lags from lowest + k * bin up to the next bin's.
pub fn bins_of(a: [Time], b: [Time], lowest: Int, bin: Int, size: Size) -> List<u32> {
  var bins = List.filled(size, u32(0))
  each_lag(a, b, lowest, size * bin, above => bins[above / bin] += 1)
  bins
}

// Averages the bins that have these weights. Each stands for the mean of its own lags, and not for
// its middle, so the answer is much finer than a bin.
fn weighted_mean(a: [Time], b: [Time], lowest: Int, bin: Int, weights: [Int]) -> Int {
  var counts = List.filled(weights.size, 0), sums = List.filled(weights.size, i128(0))
  each_lag(a, b, lowest, weights.size * bin, above => {
    counts[above / bin] += 1
    sums[above / bin] += above
  })

  var moment: i128 = 0
  for at, weight in weights {
    if weight > 0 { moment += weight * sums[at] / counts[at] }
  }

  lowest + Int(moment.div_round(weights.sum(), :half_even) else panic("a peak has some weight"))
}

// For each lag that's from `lowest` up to `lowest + span`, says how far above `lowest` it is.
inline fn each_lag(a: [Time], b: [Time], lowest: Int, span: Int, visit: fn(Int)) {
  var first: Size = 0
  for a_time in a {
    from = a_time + lowest
    while first < b.size and b[first] < from { first += 1 }
    for b_time in b[first..] {
      if b_time - from >= span { break }
      visit(Int(b_time - from))
    }
  }
}

// Returns where the highest row starts, its height, and the greatest height well clear of it.
pub fn rows_of(bins: [u32]) -> (Int, Int, Int) {
  (start, height) = highest(bins)
  runner_up = max(
    highest(bins.first_items(max(start - peak_bins, 0))).1,
    highest(bins[min(start + 2 * peak_bins, bins.size)..]).1,
  )

  (start, height, runner_up)
}

// Returns where the row of peak_bins bins with the greatest total starts, and that total.
fn highest(bins: [u32]) -> (Int, Int) {
  var best_start = 0, best_total = 0, total = 0
  for at, count in bins {
    total += count
    if at >= peak_bins { total -= bins[at - peak_bins] }
    if total > best_total {
      (best_start, best_total) = (max(at + 1 - peak_bins, 0), total)
    }
  }

  (best_start, best_total)
}
