import random
import ./plain_search

const microsecond = 1_000_000
const search = Search { range: microsecond, bin: 100 }

// About two clicks a microsecond.
fn random_times(seed: Int, count: Size) -> List<Time> {
  var rng = random.new(seed)
  List.filled_by(count, _ => Time(10 * microsecond + rng.below(count * microsecond / 2))).sorted()
}

fn shifted(times: [Time], delay: Int) -> List<Time> { times.map(time => Time(time + delay)) }

test "the histogram matches a count of every difference" (a: List<u8>, b: List<u8>, size: u8) {
  (a_times, b_times) = (a.map(n => Time(n)).sorted(), b.map(n => Time(n)).sorted())
  bin = Int(size % 9) + 1
  var expected = List.filled(11, u32(0))
  for a_time in a_times {
    for b_time in b_times {
      at = Int(b_time - a_time + 20).floor_div(bin)
      if 0 <= at < 11 { expected[at] += 1 }
    }
  }

  expect histogram(a_times, b_times, -20, bin, 11).counts(0, 11) == expected
}

test "a delay anywhere in the range is found to within a tenth of a bin" {
  delay = each(0, 49, -50, 123_456, -654_321, microsecond, -microsecond)
  a = random_times(1, 2000)
  b = (shifted(a[..200], delay) + random_times(2, 2000)).sorted()
  expect find_peak(a, b, search) is some(peak) and (peak.delay - delay).abs() <= 10
}

test "a peak that's wider than its bins is centered" {
  var rng = random.new(7)
  a = random_times(1, 20_000)
  b = a.map(time => Time(time + 5000 + rng.between(-500, 500) + rng.between(-500, 500))).sorted()
  expect find_peak(a, b, search) is some(peak) and (peak.delay - 5000).abs() <= 50
}

test "unrelated clicks have no peak" {
  seed = each(0..20)
  count = each(0, 1, 100, 5000)
  expect find_peak(random_times(seed, count), random_times(seed + 100, count), search) is none
}

// The differences of any two short samples pile up around zero.
test "wide bins don't mistake the sample's own length for a peak" {
  bin = each(1, 10, 100, 1000) * microsecond
  wide = Search { range: 5000 * bin, bin }
  count = each(30, 300, 4096)
  expect find_peak(random_times(1, count), random_times(2, count), wide) is none
}

test "a delay outside the range isn't reported" {
  a = random_times(1, 2000)
  expect find_peak(a, shifted(a, each(1, -1) * (microsecond + each(300, 2400, 9000))), search)
    is none
}

test "two equal peaks, or a pulsed laser's many, give no answer" {
  a = random_times(1, 2000)
  expect find_peak(a, (shifted(a, 5000) + shifted(a, 90_000)).sorted(), search) is none

  pulses = List.filled_by(5000, n => Time(n * 12_500))
  expect find_peak(pulses, pulses, search) is none
}

test "the true peak is found among a pulsed laser's" {
  on_pulses = [1, 2].map(seed => random_times(seed, 5000).map(t => Time(t - t % 12_500)))
  b = shifted((on_pulses[0][..1000] + on_pulses[1]).sorted(), 30_000)
  expect find_peak(on_pulses[0], b, search)?.delay == 30_000
}

test "the peak is the plain version's" {
  for seed in 0..200 {
    var rng = random.new(seed)
    bin = [1, 7, 100, 128, 5000, 100_000][rng.below(6)]
    wide = Search { range: bin * rng.below(20_000), bin }
    a = random_times(seed, rng.between(1, 600))
    delay = rng.between(-min(wide.range, 10 * microsecond), wide.range)
    b = (shifted(a.first_items(rng.below(600)), delay) + random_times(-seed, 300)).sorted()
    expect find_peak(a, b, wide) == plain_search.find_peak(a, b, wide)
  }
}
