import ./helpers { decode, simulated }

const millisecond = Span { picos: 1_000_000_000 }

fn click_times(settings: Settings, side: Side) -> List<Time> {
  events = decode(simulated(settings, side))
  events.filter(event => event.kind is :click(_)).map(event => event.time)
}

test "B sees each pair a delay after A does" {
  delay = each(5000, -5000)
  settings = Settings {
    duration: millisecond,
    noise: 0,
    losses: 0,
    jitter: Span { picos: 0 },
    delay: Span { picos: delay },
  }

  (a, b) = (click_times(settings, :a), click_times(settings, :b))
  expect 900 < a.size < 1100
  expect every at in 0..900 { b[at] - a[at] == delay }
}

// At these rates, clicks and notices often fall in the same picosecond.
test "a stream is valid even when it's crowded" {
  settings = Settings {
    seed: each(0..3),
    duration: Span { picos: 20_000_000 },
    pairs: 1_000_000_000,
    noise: 1_000_000_000,
    losses: 1_000_000_000,
    loss_length: Span { picos: each(1, 500) },
  }

  expect decode(simulated(settings, :a)).last() == Event { time: 20_000_000, kind: :end }
}

test "a silent station still reports its rollovers" {
  settings = Settings { duration: Span { picos: 2 * wire.period }, pairs: 0, noise: 0, losses: 0 }
  expect simulated(settings, :b)[4..] == [0x80, 0x80, 0x20, 0, 0, 0]
}

test "a drift moves each of B's times, and none of A's" {
  steady = Settings { duration: millisecond, losses: 5000, loss_length: Span { picos: 1_000_000 } }
  (first, last) = each((5, 5), (-100, -100), (0, 3), (2, -7))
  settings = Settings {
    ..steady,
    drift: Drift { parts: first * drift.ppm },
    drift_to: if last == first { none } else { Drift { parts: last * drift.ppm } },
  }

  span = 2 * millisecond.picos
  expect simulated(settings, :a) == simulated(steady, :a)
  expect decode(simulated(settings, :b)) == decode(simulated(steady, :b)).map(event => {
    gain = event.time * (first * span + (last - first) * event.time)
    Event { ..event, time: event.time + gain.floor_div(span * 1_000_000) }
  })
}

test "a crowded stream is still valid if B's clock is slow" {
  settings = Settings {
    duration: Span { picos: 2 * wire.period },
    pairs: 1_000_000_000,
    noise: 1_000_000_000,
    losses: 1_000_000_000,
    loss_length: Span { picos: 1 },
    drift: Drift { parts: -drift.max_parts },
  }

  expect decode(simulated(settings, :b)).last() == Event { time: 536_817_224, kind: :end }
}
