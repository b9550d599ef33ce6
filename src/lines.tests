import random
import ./helpers { clicks_of }
import ./wire { Time }

test "gathering finds just the lags that are within reach, however late they are" {
  for seed in 0..200 {
    var rng = random.new(seed)
    start = i128(1) << rng.between(20, 110)
    a = List.filled_by(100, _ => Time(start + rng.below(1 << 20))).sorted()
    b = List.filled_by(rng.below(100), _ => Time(start + rng.below(1 << 20))).sorted()
    line = Line {
      at: start,
      lag: F64(rng.between(-9000, 9000)),
      slope: F64(rng.between(-4, 4)) / 4096.0,
    }

    var expected = List<Point>(), points = List<Point>()
    for b_time in b {
      for a_time in a {
        offset = F64(b_time - a_time) - line.lag_at(b_time)
        if offset.abs() <= 5000.0 { expected.push(Point { time: F64(b_time - start), offset }) }
      }
    }

    (a_clicks, b_clicks) = (clicks_of(a), clicks_of(b))
    gather(Sample.all(a_clicks), Sample.all(b_clicks), line, 5000.0, 1 << 20, edit points)
    expect points == expected
  }
}

test "the highest row is found among points that are far apart" {
  var rng = random.new(1)
  scattered = List.filled_by(300, k => Point { time: F64(k), offset: 1e9 * (rng.float() - 0.5) })
  points =
    scattered + List.filled_by(30, k => Point { time: 1e6 * F64(k), offset: -7e6 + 500.0 * F64(k) })
  rows = Rows.new(800.0, 5e-4, 1e9, points.size)
  row = rows.highest(points)
  expect 30 <= row.height < 36 and (rows.middle(points, row) + 7e6).abs() < 1e-3
}

test "a rate and its slope give each other" (rate: Parts) { expect rate_of(slope_of(rate)) == rate }

test "a line can be moved on by a thousand years" {
  moved = Line { at: 5, lag: 1.0, slope: 0.0 }.through(
    Point { time: F64(i128(3) << 74), offset: 2.0 },
    0.5,
  )
  expect moved == Line { at: (3 << 74) + 5, lag: 3.0, slope: 0.5 }
}
