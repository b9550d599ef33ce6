import random
import ./plain_search

test "the counts and the highest rows are those of a plain list" {
  for seed in 0..300 {
    var rng = random.new(seed)
    size = max(page_size * rng.below(5) + rng.between(-10, 50), peak_bins)
    var bins = Bins.new(size), expected = List.filled(size, u32(0))
    for _ in 0..rng.below(12) {
      // Most heaps are near the edge of a page, and some pass a byte's range, or tie.
      middle = if rng.chance(0.8) { page_size * rng.below(5) } else { rng.below(size) }
      at = (middle + rng.between(-20, 20)).clamp(0, size - 1)
      for _ in 0..[1, 3, 255, 256, 600][rng.below(5)] {
        bins.increment(at)
        expected[at] += 1
      }
    }

    expect bins.counts(-5, size + 5) == expected
    (start, height, runner_up) = plain_search.rows_of(expected)
    expect bins.highest() == Highest { start, height, runner_up }
  }
}

test "bytes that are added in parts carry into the counts" {
  var rng = random.new(1), bins = Bins.new(9000), expected = List.filled(9000, u32(0))
  bounds = [5, 70, 4100, 8999]
  for _ in 0..4 {
    more = rng.bytes(9000)
    bins.add_in_parts(
      bounds,
      (k, edit bytes) => add_bytes(edit bytes, more[bounds[k]..bounds[k + 1]]),
    )
    for at in 5..8999 { expected[at] += more[at] }
  }

  expect bins.counts(0, 9000) == expected
}
