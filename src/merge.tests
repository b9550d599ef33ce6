import random
import ./clicks { Clicks }
import ./helpers { any_trial, times_of }
import ./pairing
import ./wire { Event, Time }

// The clicks from this index on, as far as they're in one burst.
fn burst_from(run: [Event], index: Int) -> Clicks {
  var burst = Clicks.new()
  for event in run[index..] {
    if event.time / wire.period != run[index].time / wire.period { break }
    if event.kind is :click(detector) { burst.push(event.time, detector) }
  }

  burst
}

fn expect_plain_answer(a: Clicks, b: Clicks, window: Window) {
  (a_ranks, b_ranks) = (a.front(a.size()), b.front(b.size()))
  var pairs = List<Pair>()
  settled = pairing.pair_up(times_of(a), times_of(b), window, edit pairs)
  var expected = List.filled(settled.a, unpaired)
  for pair in pairs {
    expected[pair.a] = 4 * detector_of(a_ranks.ranks[pair.a]) + detector_of(b_ranks.ranks[pair.b])
  }

  var outcomes = List.filled(a.size() + clicks.slack, u8(0))
  expect pair_up(a_ranks, b_ranks, window, edit outcomes) == settled
  expect outcomes[..settled.a] == expected
}

test "each click has the outcome that the plain pair_up gives it" {
  set_time_limit(120s)

  for seed in 0..2000 {
    var rng = random.new(seed)
    trial = any_trial(edit rng, 400)
    for _ in 0..3 {
      index = rng.below(trial.a.size)
      near = trial.b.partition_point(event => event.time < trial.a[index].time + trial.window.delay)
      a = burst_from(trial.a, index)
      b = burst_from(trial.b, (near + rng.between(-40, 40)).clamp(0, trial.b.size - 1))
      if a.size() > 0 and b.size() > 0 { expect_plain_answer(a, b, trial.window) }
    }
  }
}

test "the tally counts each outcome" (seed: Int, size: u16) {
  var rng = random.new(seed)
  kinds = rng.between(1, 17)
  outcomes = List.filled_by(size, _ => u8(rng.below(kinds)))
  expect tally(outcomes).list() == List.filled_by(16, kind => outcomes.count(it => it == kind))
}

// Correcting for a drift can give clicks the same time, with their detectors in any order.
test "of clicks with the same time, the first is paired first" {
  for seed in 0..2000 {
    var rng = random.new(seed), a = Clicks.new(), b = Clicks.new(), time: Time = 0
    for _ in 0..100 {
      time += rng.below([2, 5, 40][seed % 3])
      if rng.chance(0.6) { a.push(time, wire.Detector(rng.below(4))) }
      if rng.chance(0.9) { b.push(time, wire.Detector(rng.below(4))) }
    }

    expect_plain_answer(a, b, Window { delay: rng.between(-1, 1), width: rng.below(3) })
  }
}
