fn pairs_of(a: [Time], b: [Time], delay: Picos, width: Picos) -> List<(Int, Int)> {
  var pairs = [Pair { a: 9, b: 9 }].list()  // What an earlier call left mustn't matter.
  _ = pair_up(a, b, Window { delay, width }, edit pairs)
  pairs.map(pair => (Int(pair.a), Int(pair.b)))
}

test "the window includes both of its ends" {
  expect pairs_of([100], [each(147, 150, 153)], 50, 3) == [(0, 0)]
  expect pairs_of([100], [each(100, 146, 154)], 50, 3).is_empty()
  expect pairs_of([100], [50], -50, 0) == [(0, 0)]
}

test "a click with several candidates takes only the earliest" {
  expect pairs_of([10], [8, 10, 12], 0, 2) == [(0, 0)]
  expect pairs_of([10, 10, 10], [10, 10], 0, 0) == [(0, 0), (1, 1)]
}

// Tries every way to give A's first click a partner, or none.
fn most_pairs(a: [Time], b: [Time], delay: Int, width: Int) -> Int {
  first = a.first() else return 0
  var best = most_pairs(a[1..], b, delay, width)
  for at, time in b {
    if (time - first - delay).abs() <= width {
      best = max(best, 1 + most_pairs(a[1..], b[..at] + b[at + 1..], delay, width))
    }
  }

  best
}

fn crowded(numbers: [u8]) -> List<Time> { numbers.first_items(6).map(n => Time(n % 16)).sorted() }

test "no other choice makes more pairs" (a: List<u8>, b: List<u8>, shift: u8, size: u8) {
  (a_times, b_times) = (crowded(a), crowded(b))
  (delay, width) = (Int(shift % 7) - 3, Int(size % 4))
  expect pairs_of(a_times, b_times, delay, width).size == most_pairs(a_times, b_times, delay, width)
}

test "clicks whose times agree only in their low 64 bits aren't a pair" {
  far: Time = 1 << 64
  expect pairs_of([5, far + 9], [far + 5, far + 9], 0, 1) == [(1, 1)]
  expect pairs_of([far + 5, far + 9], [5, far + 9], 0, 1) == [(1, 1)]
}
