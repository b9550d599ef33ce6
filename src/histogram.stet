// Finds the delay between two stations, as the peak in a histogram of B's times minus A's.
import ./bins { Bins, Highest, peak_bins }
import ./span { Picos }
import ./wire { Time }

// These two keep a histogram within about 80 MB, and its sums within an Int.
pub const max_bins_each_way = 8_000_000
pub const max_bin = 1_000_000_000

// Bins beyond each end of the range, so that a peak near an end is seen whole.
const margin_bins = 3 * peak_bins

// A histogram is complete once it has this many differences, which bounds the time that it takes.
const enough_differences = 1 << 28

// How many standard deviations a peak has to stand above the runner-up.
const sigmas = 5

// A click has only one true partner. A peak with many more differences than clicks comes from bins
// so wide that they show when the stations were recording, and not which clicks were pairs.
const max_height_per_click = 4

// The delay is looked for from -range to range.
pub data Search { range: Picos, bin: Picos }
  where 0 < bin <= max_bin, 0 <= range <= max_bins_each_way * bin

// The runner-up is the greatest height that's well clear of the peak.
pub data Peak { delay: Picos, height: Int, runner_up: Int }

// Returns none unless one delay in the range clearly stands out. Comparing with the runner-up, and
// not with the mean, also rejects the row of equal peaks that a pulsed laser makes.
pub fn find_peak(a: [Time], b: [Time], search: Search) -> Peak? {
  bins_each_way = search.range.ceil_div(search.bin) + margin_bins
  lowest = -bins_each_way * search.bin
  counts = histogram(a, b, lowest, search.bin, 2 * bins_each_way)
  Highest { start, height, runner_up } = counts.highest()
  if height > max_height_per_click * min(a.size, b.size) { return none }
  lead = height - runner_up
  if lead <= 0 or lead * lead < sigmas * sigmas * (height + runner_up) { return none }

  // The peak's tails may be just outside its highest bins.
  from = max(start - peak_bins / 2, 0)
  around = counts.counts(from, start + peak_bins + peak_bins / 2)
  weights = around.map(count => max(Int(count) * peak_bins - runner_up, 0))
  delay = weighted_mean(a, b, lowest + from * search.bin, search.bin, weights)
  if delay.abs() > search.range + search.bin { return none }
  Peak { delay, height, runner_up }
}

// Bin k counts the differences from lowest + k * bin up to the next bin's.
fn histogram(a: [Time], b: [Time], lowest: Int, bin: Int, size: Size) -> Bins {
  var counts = Bins.new(size)
  each_difference(a, b, lowest, size * bin, above => counts.increment(above / bin))
  counts
}

// Averages the bins that have these weights. Each stands for the mean of its own differences, and
// not for its middle, so the answer is much finer than a bin.
fn weighted_mean(a: [Time], b: [Time], lowest: Int, bin: Int, weights: [Int]) -> Int {
  var counts = List.filled(weights.size, 0), sums = List.filled(weights.size, i128(0))
  each_difference(a, b, lowest, weights.size * bin, above => {
    counts[above / bin] += 1
    sums[above / bin] += above
  })

  var moment: i128 = 0
  for at, weight in weights {
    if weight > 0 { moment += weight * sums[at] / counts[at] }
  }

  lowest + Int(moment.div_round(weights.sum(), :half_even) else panic("a peak has some weight"))
}

// For each difference that's from `lowest` up to `lowest + span`, says how far above `lowest` it
// is.
inline fn each_difference(a: [Time], b: [Time], lowest: Int, span: Int, visit: fn(Int)) {
  var first: Size = 0, total = 0
  for a_time in a {
    from = a_time + lowest
    while first < b.size and b[first] < from { first += 1 }
    for b_time in b[first..] {
      if b_time - from >= span { break }
      visit(Int(b_time - from))
      total += 1
    }

    if total >= enough_differences { break }
  }
}
