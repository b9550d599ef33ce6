import random
import ./clicks { Clicks }
import ./helpers { clicks_of }
import ./plain_search
import ./wire { Time }

const microsecond = 1_000_000
const search = Search { range: microsecond, bin: 100 }

// About two clicks a microsecond.
fn random_times(seed: Int, count: Size) -> List<Time> {
  var rng = random.new(seed)
  List.filled_by(count, _ => Time(10 * microsecond + rng.below(count * microsecond / 2))).sorted()
}

fn shifted(times: [Time], delay: Int) -> List<Time> { times.map(time => Time(time + delay)) }

fn first(clicks: Clicks, count: Size) -> Sample { Sample { clicks, from: 0, to: count } }

fn find_peak(a: [Time], b: [Time], options: Search) -> Peak? {
  var histogram = Histogram.new(options)
  histogram.find_peak(first(clicks_of(a), a.size), first(clicks_of(b), b.size))
}

test "the histogram matches a count of every lag" (a: List<u8>, b: List<u8>, size: u8) {
  (a_times, b_times) = (a.map(n => Time(n)).sorted(), b.map(n => Time(n)).sorted())
  bin = Int(size % 9) + 1
  var expected = List.filled(48, u32(0))
  for a_time in a_times {
    for b_time in b_times {
      at = Int(b_time - a_time + 24 * bin).floor_div(bin)
      if 0 <= at < 48 { expected[at] += 1 }
    }
  }

  var histogram = Histogram.new(Search { range: 0, bin })
  histogram.grow_to(first(clicks_of(a_times), a.size), first(clicks_of(b_times), b.size))
  expect histogram.counts.counts(0, 48) == expected
}

test "a delay anywhere in the range is found to within a tenth of a bin" {
  delay = each(0, 49, -50, 123_456, -654_321, microsecond, -microsecond)
  a = random_times(1, 2000)
  b = (shifted(a[..200], delay) + random_times(2, 2000)).sorted()
  expect find_peak(a, b, search) is some(peak) and (peak.delay - delay).abs() <= 10
}

test "a histogram that's too small for every lag finds any delay, wherever the pairs are" {
  set_time_limit(120s)

  // Each run is 10 ms, and the pairs are in half of it. There are over 10 million lags.
  wide = Search { range: 400 * microsecond, bin: 1000 }
  var seeds_missed = List<Int>()
  for seed in 0..30 {
    var rng = random.new(seed)
    delay = rng.between(-wide.range, wide.range)
    a = random_times(seed, 20_000)
    first_paired = [0, rng.below(10_000)][seed % 2]
    paired = a[first_paired..first_paired + 10_000].filter(time => time + delay >= 0)
    b = (shifted(paired, delay) + random_times(seed + 100, 20_000)).sorted()
    var histogram = Histogram.new(wide, rng.between(500_000, 5_000_000))
    peak = histogram.find_peak(first(clicks_of(a), a.size), first(clicks_of(b), b.size))
    if not (peak is some(found) and (found.delay - delay).abs() <= wide.bin) {
      seeds_missed.push(seed)
    }
  }

  expect seeds_missed == []
}

test "a peak that's wider than its bins is centered" {
  var rng = random.new(7)
  a = random_times(1, 20_000)
  b = a.map(time => Time(time + 5000 + rng.between(-500, 500) + rng.between(-500, 500))).sorted()
  expect find_peak(a, b, search) is some(peak) and (peak.delay - 5000).abs() <= 50
}

test "unrelated clicks have no peak" {
  seed = each(0..20)
  count = each(0, 1, 100, 5000)
  expect find_peak(random_times(seed, count), random_times(seed + 100, count), search) is none
}

// The lags of any two short samples pile up around zero.
test "wide bins don't mistake the sample's own length for a peak" {
  bin = each(1, 10, 100, 1000) * microsecond
  wide = Search { range: 5000 * bin, bin }
  count = each(30, 300, 4096)
  expect find_peak(random_times(1, count), random_times(2, count), wide) is none
}

// About two clicks a microsecond, in spells of recording. There may be long gaps between those.
fn times_in_spells(edit rng: random.Rng) -> List<Time> {
  spell_size = [300, 3000][rng.below(2)]
  gap = [0, 1000, 30_000][rng.below(3)] * microsecond
  var times = List<Time>(), now = 0
  while times.size < 3000 {
    now += rng.below(gap + 1)
    for _ in 0..rng.between(50, spell_size) {
      now += rng.between(1, microsecond)
      times.push(Time(now))
    }
  }

  times
}

test "unrelated stations have no peak, whenever they record and however they're searched" {
  set_time_limit(120s)

  var seeds_with_peaks = List<Int>()
  for seed in 0..400 {
    var rng = random.new(seed)
    (a, b) = (times_in_spells(edit rng), times_in_spells(edit rng))
    bin = 3.pow(rng.between(4, 18))
    enough = [20_000, 300_000, 1 << 28][rng.below(3)]
    var histogram = Histogram.new(Search { range: bin * rng.below(2000), bin }, enough)
    if histogram.find_peak(first(clicks_of(a), a.size), first(clicks_of(b), b.size)) is not none {
      seeds_with_peaks.push(seed)
    }
  }

  expect seeds_with_peaks == []
}

test "a flash that all four detectors see at both stations is a peak, even among other clicks" {
  flashes = List.filled_by(4000, n => Time(n / 4 * 10 * microsecond + n % 4))
  a = (flashes + random_times(1, each(0, 20_000))).sorted()
  b = (shifted(flashes, 5050) + random_times(2, a.size - flashes.size)).sorted()
  expect find_peak(a, b, search) is some(peak) and (peak.delay - 5050).abs() <= 10
}

test "a delay outside the range isn't reported" {
  a = random_times(1, 2000)
  expect find_peak(a, shifted(a, each(1, -1) * (microsecond + each(300, 2400, 9000))), search)
    is none
}

test "two equal peaks, or a pulsed laser's many, give no answer" {
  a = random_times(1, 2000)
  expect find_peak(a, (shifted(a, 5000) + shifted(a, 90_000)).sorted(), search) is none

  pulses = List.filled_by(5000, n => Time(n * 12_500))
  expect find_peak(pulses, pulses, search) is none
}

test "the widest bins give a delay that has pairs, with any window" {
  a = List.filled_by(200, n => Time(n * 1000 * max_bin))
  b = shifted(a[..100], 3 * max_bin) + shifted(a[100..], -3 * max_bin)
  (a_clicks, b_clicks) = (clicks_of(a), clicks_of(b))
  (a_sample, b_sample) = (Sample.all(a_clicks), Sample.all(b_clicks))
  var histogram = Histogram.new(Search { range: 10 * max_bin, bin: max_bin })
  peak = histogram.find_peak(a_sample, b_sample) else panic("no peak")
  width = each(0, 1, 1000, max_bin, 7 * max_bin, 1 << 59)
  delay = histogram.aim_window(a_sample, b_sample, peak, width).delay
  expect (delay.abs() - 3 * max_bin).abs() <= width
}

test "the true peak is found among a pulsed laser's" {
  on_pulses = [1, 2].map(seed => random_times(seed, 5000).map(t => Time(t - t % 12_500)))
  b = shifted((on_pulses[0][..1000] + on_pulses[1]).sorted(), 30_000)
  expect find_peak(on_pulses[0], b, search)?.delay == 30_000
}

test "the peak is the plain version's" {
  for seed in 0..200 {
    var rng = random.new(seed)
    bin = [1, 7, 100, 128, 5000, 100_000][rng.below(6)]
    wide = Search { range: bin * rng.below(20_000), bin }
    a = random_times(seed, rng.between(1, 600))
    delay = rng.between(-min(wide.range, 10 * microsecond), wide.range)
    b = (shifted(a.first_items(rng.below(600)), delay) + random_times(-seed, 300)).sorted()
    expect find_peak(a, b, wide) == plain_search.find_peak(a, b, wide)
  }
}

// Grows one histogram through samples that end at these times, and checks it after each.
fn expect_plain_growth(a: [Time], b: [Time], options: Search, enough: Int, ends: [i128]) {
  (a_clicks, b_clicks) = (clicks_of(a), clicks_of(b))
  var histogram = Histogram.new(options, enough)
  for end in ends {
    (a_count, b_count) = (a_clicks.count_before(end), b_clicks.count_before(end))
    (a_sample, b_sample) = (a[..a_count], b[..b_count])
    expect histogram.find_peak(first(a_clicks, a_count), first(b_clicks, b_count))
      == plain_search.find_peak(a_sample, b_sample, options, enough)
    (size, lags) = (histogram.counts.size(), histogram.covered)
    kept = plain_search.thinned(a_sample, b_sample, lags.lowest, lags.span, enough)
    expect histogram.counts.counts(0, size)
      == plain_search.bins_of(kept, b_sample, lags.lowest, options.bin, size)
  }
}

test "a histogram that grows is the one that would be made afresh, even once it has enough" {
  for seed in 0..500 {
    var rng = random.new(seed)
    bin = [1, 3, 64][rng.below(3)]
    length = rng.between(1, 3000) * bin
    silence = [Time(0), wire.period - 500, 1 << 60, 1 << 70][rng.below(4)]
    a = List
      .filled_by(rng.below(150), _ => Time(rng.below(length) + silence * rng.below(2)))
      .sorted()
    strays = List.filled_by(rng.below(80), _ => Time(rng.below(length) + silence * rng.below(2)))
    b = (shifted(a.first_items(rng.below(200)), rng.below(99)) + strays).sorted()
    ends = List.filled_by(4, _ => rng.below(2 * length) + silence * rng.below(2)).sorted()
    enough = [1, 40, 500, 1 << 28][rng.below(4)]
    expect_plain_growth(a, b, Search { range: rng.below(400) * bin, bin }, enough, ends)
  }
}

test "a sample of several blocks has the plain version's histogram" {
  a = random_times(1, 80_000)
  b = (shifted(a[..500], 777) + random_times(2, 70_000)).sorted()
  expect_plain_growth(a, b, search, each(200_000, 1 << 28), [1_000_000_000, 1 << 40])
}

test "a wide search, which is counted in slices, has the plain version's histogram and peak" {
  wide = Search { range: 15 * microsecond, bin: 100 }
  a = random_times(1, 6000)
  b = (shifted(a[..each(100, 3000)], 9_876_543) + random_times(2, 6000)).sorted()
  expect_plain_growth(a, b, wide, each(250_000, 1 << 28), [500_000_000, 2_000_000_000, 1 << 40])
}
