import random
import ./decoder { Decoder }
import ./helpers { Action, encode, feed_whole, run_of }
import ./model
import ./wire { Detector, Event }

// Feeds the stations in a random order, a few bytes at a time.
fn counts_of(
  a_run: [Event],
  b_run: [Event],
  window: Window,
  seed: Int = 0,
  start: Time = 0,
) -> Counts {
  var a = Track.new(), a_decoder = Decoder.new(), a_bytes = encode(a_run)
  var b = Track.new(), b_decoder = Decoder.new(), b_bytes = encode(b_run)
  var matcher = Matcher.new(window, start), rng = random.new(seed)
  while not (a.has_ended and b.has_ended) {
    feed_whole(edit a, edit a_decoder, take_some(edit a_bytes, rng.below(20)))
    feed_whole(edit b, edit b_decoder, take_some(edit b_bytes, rng.below(20)))
    matcher.advance(edit a, edit b, matcher.horizon(a, b))
  }

  matcher.counts
}

fn take_some(edit bytes: List<u8>, count: Int) -> List<u8> {
  rest = bytes.split_off(min(count, bytes.size))
  replace(edit bytes, rest)
}

test "time that's lost at either station is excluded at both" {
  // On A's clock, A loses 10 to 20, B loses 15 to 30, and B ends at 50.
  a = run_of([(5, :click(0)), (5, :toggle), (10, :toggle), (5, :click(1)), (5, :click(2))], 69)
  b = run_of([(105, :click(3)), (7, :click(1)), (3, :toggle), (15, :toggle), (0, :click(2))], 19)
  counts = counts_of(a, b, Window { delay: 100, width: 6 })
  expect counts.usable_time == 30
  expect counts.usable_a_clicks == 2 and counts.usable_b_clicks == 2
  expect counts.pair_count() == 2 and counts.pairs[0][3] == 1 and counts.pairs[2][2] == 1
}

test "a pair doesn't straddle a loss, however short" {
  a = run_of([(5, :click(0)), (1, :toggle), (1, :toggle)], 20)
  b = run_of([(8, :click(0))], 20)
  expect counts_of(a, b, Window { delay: 0, width: 10 }).pair_count() == 0
}

test "runs that don't overlap have no usable time" {
  run = run_of([(5, :click(0))], 20)
  expect counts_of(run, run, Window { delay: each(-26, 26, 1000), width: 2000 }) == Counts {}
}

// Events are a few picoseconds apart, so that ties and the edges of windows and losses are common.
fn crowded_run(edit rng: random.Rng) -> List<Event> {
  steps = List.filled_by(rng.below(40), _ => {
    action: Action = if rng.chance(0.15) { :toggle } else { :click(Detector(rng.below(4))) }
    (Time(rng.below(5)), action)
  })

  run_of(steps, Time(rng.below(20)))
}

test "the counts match a plain model, however the bytes arrive" {
  for seed in 0..3000 {
    var rng = random.new(seed)
    (a, b) = (crowded_run(edit rng), crowded_run(edit rng))
    (delay, width) = (rng.between(-12, 12), rng.below(8))
    expect counts_of(a, b, Window { delay, width }, seed)
      == model.expected_counts(a, b, delay, width)
  }
}

test "the counts match the model when measuring starts late, even after 2^70 ps" {
  silence: Time = each(0, (1 << 28) - 20, (1 << 64) - 20, 1 << 70)
  for seed in 0..300 {
    var rng = random.new(seed)
    (a, b) = (crowded_run(edit rng), crowded_run(edit rng))
    (delay, width, start) = (rng.between(-12, 12), rng.below(8), rng.below(30))
    (late_a, late_b) = (after(silence, a), after(silence, b))
    expect counts_of(late_a, late_b, Window { delay, width }, seed, silence + start)
      == model.expected_counts(a, b, delay, width, start)
  }
}

fn after(silence: Time, run: [Event]) -> List<Event> {
  run.map(event => Event { ..event, time: silence + event.time })
}

test "clicks aren't kept while the other station is silent, losing data or finished" {
  notice: List<u8> = each([], [0x10, 0, 0, 0], [0x20, 0, 0, 0])
  var a = Track.new(), a_decoder = Decoder.new(), b = Track.new(), b_decoder = Decoder.new()
  feed_whole(edit a, edit a_decoder, concat([wire.start_record, notice]))
  if not a.has_ended { feed_whole(edit a, edit a_decoder, [0x80]) }
  feed_whole(
    edit b,
    edit b_decoder,
    encode(run_of([(Time(10), Action.click(0))].repeat(1000), 0)[..1000]),
  )

  var matcher = Matcher.new(Window { delay: 0, width: 20 }, 0)
  matcher.advance(edit a, edit b, matcher.horizon(a, b))
  expect b.clicks.size() <= 3
}
