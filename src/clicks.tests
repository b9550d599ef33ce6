import random
import ./helpers { any_trial, clicks_of, times_of }

test "clicks match a plain list of times, as they're added and dropped" {
  for seed in 0..100 {
    var rng = random.new(seed), clicks = Clicks.new(), expected = List<Time>()
    for event in any_trial(edit rng, 200).a {
      if event.kind is :click(detector) {
        clicks.push(event.time, detector)
        expected.push(event.time)
      }

      if rng.chance(0.1) {
        count = rng.below(expected.size + 1)
        if rng.chance(0.5) {
          clicks.drop(count)
        } else {
          expect times_of(clicks.take_first(count)) == expected[..count]
        }

        expected.remove_range(0, count)
      }

      if rng.chance(0.2) { clicks.compact() }
      index = rng.below(expected.size + 1)
      time = i128(expected.get(index) else event.time) + rng.between(-1, 1)
      expect times_of(clicks) == expected
      expect clicks.time_at(index) == expected.get(index)
      expect clicks.count_before(time) == expected.count(each_time => each_time < time)
    }
  }
}

test "the front is the rest of the first burst" {
  var clicks = clicks_of([1, 2, 3, wire.period + 4])
  clicks.drop(1)
  expect clicks.front(9).count == 2 and clicks.front(1).count == 1
  clicks.drop(2)
  last = clicks.front(9)
  expect last.epoch == wire.period and last.count == 1 and last.ranks.size >= 1 + slack
}

test "appended clicks follow on, whether or not the earlier ones fit in front of them" {
  var clicks = clicks_of([1, 2, wire.period + 3, 2 * wire.period + 4]), later = Clicks.new()
  clicks.drop(1)
  later.reset(each(0, 2, 3, 50), 2)
  later.push(5, 0)
  later.push(wire.period + 6, 0)
  clicks.append(later, 2 * wire.period)

  expected: List<Time> = [
    2,
    wire.period + 3,
    2 * wire.period + 4,
    2 * wire.period + 5,
    3 * wire.period + 6,
  ]
  expect times_of(clicks) == expected
  for index, time in expected { expect clicks.count_before(time) == index }
}
