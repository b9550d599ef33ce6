import random

// Some clicks are in heaps, which make counts that pass a byte's range. Some are at a cell's edge.
fn any_times(edit rng: random.Rng, length: Int, bin: Int) -> List<Int> {
  var times = List<Int>()
  for _ in 0..rng.below(60) {
    time = rng.below(length)
    edge = max(time - time % (cell_size * bin) + rng.between(-1, 1), 0)
    times.grow_by(
      [1, 1, 1, 12, 40][rng.below(5)],
      if rng.chance(0.5) { min(edge, length - 1) } else { time },
    )
  }

  times.sorted()
}

test "slices count each lag once, in its bin" {
  set_time_limit(120s)

  for seed in 0..150 {
    var rng = random.new(seed)
    bin = [1, 3, 100, max_bin][rng.below(4)]
    size = max(cell_size * [0, 14, 15, 16, 29, 30, 50][rng.below(7)] + rng.between(-2, 70), 8)
    var counts = Bins.new(size), expected = List.filled(size, u32(0))
    for _ in 0..3 {
      a = [0] + any_times(edit rng, rng.between(1, 40 * cell_size) * bin, bin)
      b = any_times(edit rng, a[a.size - 1] + size * bin, bin)
      for a_time in a {
        for b_time in b {
          if 0 <= b_time - a_time < size * bin { expected[(b_time - a_time) / bin] += 1 }
        }
      }

      add(edit counts, Block { a, b, span: size * bin }, bin)
    }

    expect counts.counts(0, size) == expected
  }
}
