import random
import sim
import tasks
import ./auto_links { auto }
import ./drift { Drift, ppb }
import ./feeding { Feeder, Outcome, given, measure, most_held }
import ./helpers {
  Action, any_long_trial, any_offsets, any_trial, decode, encode, offsets_by, run_of, second,
  simulated,
}
import ./plain
import ./simulator { Settings }
import ./span { Span }
import ./wire { Event }

const search = Search { range: 1_000_000, bin: 100 }

fn measure_run(setup: Setup, settings: Settings, piece_size: Size) -> Outcome {
  measure(setup, simulated(settings, :a), simulated(settings, :b), piece_size)
}

const lossy = Settings {
  duration: Span { picos: 10_000_000_000 },
  losses: 1000,
  loss_length: Span { picos: 100_000_000 },
}

test "the delay, the running totals and the counts don't depend on the size of the reads" {
  setup = Setup { delay: :unknown(search), width: 1000, progress_interval: 1_000_000_000 }
  (whole, pieces) = (measure_run(setup, lossy, 1 << 20), measure_run(setup, lossy, each(3, 4099)))
  expect whole.news.count(item => item is :progress(_, _, _)) == 10
  expect pieces.news == whole.news and pieces.counts == whole.counts
}

test "simulated runs have the plain version's counts and running totals" {
  settings = Settings { ..lossy, noise: 4_000_000, duration: Span { picos: 4_000_000_000 } }
  window = Window { delay: settings.delay.picos, width: each(200, 1000, 100_000) }
  (a, b) = (decode(simulated(settings, :a)), decode(simulated(settings, :b)))
  outcome =
    measure_run(Setup { ..given(window), progress_interval: 900_000_000 }, settings, 1 << 14)
  marks = List.filled_by(4, k => i128(k + 1) * 900_000_000)
  expect outcome.news
    == marks.map(mark => News.progress(mark, plain.counts(a, b, window, 0, mark), none))
  expect outcome.counts == plain.counts(a, b, window, 0, 1 << 124)
}

test "generated runs have the plain version's counts" {
  set_time_limit(120s)

  for seed in 0..600 {
    var rng = random.new(seed)
    trial = any_trial(edit rng, 1200)
    setup = given(trial.window)
    piece_size = [37, 601, 1 << 16][seed % 3]
    expect measure(setup, encode(trial.a), encode(trial.b), piece_size).counts
      == plain.counts(trial.a, trial.b, trial.window, 0, 1 << 124)
  }
}

// Switches at random between catching up and taking stretches, which are counted later.
fn measure_in_stretches(setup: Setup, a: [u8], b: [u8], edit rng: random.Rng) -> Outcome {
  piece_sizes = Side.all.map(_ => rng.between(1, 300))
  var feeder = Feeder { session: Session.new(setup), a, b }, stretches = Deque<Stretch>()
  while feeder.session.wanted() is some(side) {
    feeder.feed(side, piece_sizes[Int(side)])
    if feeder.session.wanted() is not none
        and rng.chance(0.9)
        and feeder.session.take_stretch() is some(stretch) {
      stretches.push_back(stretch)
      continue
    }

    while stretches.pop_front() is some(stretch) {
      feeder.session.add(stretch.count().0, item => feeder.news.push(item))
    }

    feeder.catch_up()
  }

  expect feeder.damage == []
  feeder.finish()
}

test "counting in stretches gives the same counts and running totals" {
  set_time_limit(120s)

  for seed in 0..600 {
    var rng = random.new(seed)
    trial = any_trial(edit rng, 400)
    length =
      max(trial.a[trial.a.size - 1].time, trial.b[trial.b.size - 1].time - trial.window.delay)
    interval = Interval.of(Int.of(length / rng.between(1, 400) + 1) else 0)
    setup = Setup { ..given(trial.window), progress_interval: interval }
    (a, b) = (encode(trial.a), encode(trial.b))
    (plainly, apart) = (measure(setup, a, b, 1 << 16), measure_in_stretches(setup, a, b, edit rng))
    expect apart.counts == plainly.counts and apart.news == plainly.news
  }
}

fn fades_in(news: [News]) -> List<(i128, i128)> {
  news.filter_map(item => if item is :faded(fade) { (fade.from, fade.until) } else { none })
}

test "the warning is the plain version's, whatever the reads, the stretches and the interval" {
  set_time_limit(120s)

  for seed in 0..1000 {
    var rng = random.new(seed)
    trial = any_long_trial(edit rng)
    (a, b) = (encode(trial.a), encode(trial.b))
    interval = Interval.of([0, 0, tenth / 3, tenth, 7 * tenth / 2, 10 * tenth][rng.below(6)])
    setup = Setup { ..given(trial.window), progress_interval: interval }
    plainly = measure(setup, a, b, [3, 601, 1 << 16][seed % 3])
    expect fades_in(plainly.news).first() == plain.faded_block(trial.a, trial.b, trial.window, 0)
    expect fades_in(plainly.news).size <= 1
    expect measure_in_stretches(setup, a, b, edit rng).news == plainly.news
  }
}

// A run with 400 clicks in its first tenth of a second, and then these steps.
fn bright_start(steps: [(Time, Action)], last_wait: Time) -> List<u8> {
  encode(run_of([(Time(1_000_000), Action.click(0))].repeat(400) + steps, last_wait))
}

fn fades_of(a: [u8], b: [u8]) -> List<(i128, i128)> {
  fades_in(measure(Setup { delay: :given(0), width: 1000 }, a, b, 1 << 16).news)
}

test "a block is judged if either run lasts to its end" {
  ending_at_block = bright_start([], 2 * tenth - 400_000_001)
  ending_before = bright_start([], 2 * tenth - 400_000_002)
  expect fades_of(ending_at_block, ending_at_block) == [(tenth, 2 * tenth)]
  expect fades_of(ending_before, ending_before) == []

  // A loss shortens the first block, so the second has enough usable time before either run ends.
  loss = [(Time(1), Action.toggle), (Time(tenth / 2), Action.toggle)]
  (short, long) = (bright_start(loss, 12 * tenth / 10), bright_start(loss, 15 * tenth / 10))
  expect fades_of(short, short) == []
  expect fades_of(short, long) == [(tenth, 2 * tenth)] and fades_of(long, short).size == 1
}

test "silences and losses of a thousand years take no time" {
  years: Time = 1000 * 365 * 864_000 * i128(tenth)
  sparse = encode(run_of([(years, Action.click(0))].repeat(50), years))
  expect fades_of(sparse, sparse) == []

  silent = bright_start([], years)
  expect fades_of(silent, silent) == [(tenth, 2 * tenth)]

  lost = bright_start([(Time(tenth), Action.toggle), (years, Action.toggle)], years)
  expect fades_of(lost, bright_start([], 2 * years)) == [(tenth, years + 2 * tenth)]
}

// Takes two stretches and adds their tallies in this order. Returns the pairs, or none if it
// stopped.
fn pairs_after_adding(order: [Int], catches_up: Bool = true) -> Int? {
  stream = encode(run_of([(Time(10), Action.click(0))].repeat(6), 0))
  tasks.isolated(() => {
    var session = Session.new(Setup { delay: :given(0), width: 0 }), tallies = List<Tally>()
    for piece in [stream[..12], stream[12..20], stream[20..]] {
      for side in Side.all { session.feed(side, piece) }
      if tallies.size < 2 { tallies.push((try session.take_stretch()).count().0) }
    }

    for at in order {
      session.add(tallies[at], _ => {})
    }

    if catches_up {
      session.catch_up(_ => {})
    }

    session.counts()?.pair_count()
  }) catch tasks.StopReport(_) {
    none
  }
}

test "a tally that's left out, repeated or out of order stops the count" {
  sim.allow_panics(7)

  expect pairs_after_adding([0, 1]) == 6
  expect pairs_after_adding([0, 1], catches_up: false) is none
  orders: List<List<Int>> = [[], [0], [1], [1, 0], [0, 0], [0, 1, 1]]
  for order in orders { expect pairs_after_adding(order) is none }
}

test "finding the delay loses no pairs, compared with knowing it" {
  settings = Settings { ..lossy, delay: Span { picos: each(-700_000, 0, 700_000) } }
  searched = measure_run(Setup { delay: :unknown(search), width: 1000 }, settings, 4096)
  [:found(peak, 0, none)] = searched.news else panic("expected only the delay")
  expect (peak.delay - settings.delay.picos).abs() <= 15
  expect searched.counts
    == measure_run(Setup { delay: :given(peak.delay), width: 1000 }, settings, 4096).counts
}

test "a delay that's found gives nearly the true delay's pairs, whatever the bins and the window" {
  set_time_limit(120s)

  var seeds_with_lost_pairs = List<Int>()
  for seed in 0..60 {
    var rng = random.new(seed)
    (bin, width) = (2.pow(rng.between(7, 18)), 2.pow(rng.between(4, 14)))
    (delay, jitter) = (rng.between(-1_000_000, 1_000_000), rng.below(min(width, 2 * bin)))
    settings = Settings {
      seed,
      duration: Span { picos: 20_000_000_000 },
      pairs: [200_000, 500_000][rng.below(2)],
      noise: 500_000,
      delay: Span { picos: delay },
      jitter: Span { picos: jitter },
    }

    setup = Setup { delay: :unknown(Search { range: 2_000_000, bin }), width }
    found = measure_run(setup, settings, 1 << 16).counts?.pair_count() else panic("no delay")
    known = measure_run(given(Window { delay, width }), settings, 1 << 16).pairs()
    if 100 * found < 97 * known { seeds_with_lost_pairs.push(seed) }
  }

  expect seeds_with_lost_pairs == []
}

test "every pair that the source sent is counted, once" {
  settings = Settings { ..lossy, noise: 0, losses: 0 }
  counts = measure_run(Setup { delay: :unknown(search), width: 1000 }, settings, 4096).counts
    else panic("no delay")
  b_clicks = decode(simulated(settings, :b)).count(event => event.kind is :click(_))
  expect counts.pair_count() == b_clicks
}

test "little more than a piece is held, even if the delay is most of the run" {
  delay = each(-8_000_000_000, 8_000_000_000)
  settings = Settings { ..lossy, delay: Span { picos: delay } }
  (a, b) = (simulated(settings, :a), simulated(settings, :b))
  expect most_held(Setup { delay: :given(delay), width: 1000 }, a, b, 400) <= 110
}

test "if the pairs begin after the largest sample, measuring starts where that ended" {
  set_time_limit(120s)

  // A clicks every 3 us. B is silent until A's last 1000 clicks, and sees those 777 ps sooner.
  period: Time = 3_000_000
  click = [(period, Action.click(0))]
  unseen = finder.default_max_sample_size + 100
  a = encode(run_of(click.repeat(unseen + 1000), 0))
  b = encode(run_of([(Time((unseen + 1) * period - 777), Action.click(0))] + click.repeat(999), 0))

  outcome = measure(Setup { delay: :unknown(search), width: 0 }, a, b, 1 << 16)
  [:still_searching, :found(peak, start, none)] =
    outcome.news else panic("expected a warning first")
  expect peak.delay == -777 and start == (finder.default_max_sample_size + 1) * period
  expect outcome.counts?.pair_count() == 1000
  expect outcome.counts?.usable_time == 1099 * period + 1 - 777
}

test "time that the search skipped isn't part of the first block's usable time" {
  set_time_limit(120s)

  // As above, with a silence afterward. The search skips 3.145731 s.
  period: Time = 3_000_000
  click = [(period, Action.click(0))]
  unseen = finder.default_max_sample_size + 100
  a = run_of(click.repeat(unseen + 1000), 10 * tenth)
  b = run_of([(Time((unseen + 1) * period), Action.click(0))] + click.repeat(999), 10 * tenth)

  news = measure(Setup { delay: :unknown(search), width: 0 }, encode(a), encode(b), 1 << 16).news
  expect fades_in(news) == [(32 * tenth, 33 * tenth)]
}

test "with a known rate, generated runs have the plain version's counts of the corrected times" {
  set_time_limit(120s)

  for seed in 0..600 {
    var rng = random.new(seed)
    trial = any_trial(edit rng, 1200)
    rate = rng.between(-100, 100) * 10.pow(rng.below(10))
    b = plain.corrected(trial.b, time => plain.divided(time, rate))
    setup = Setup { ..given(trial.window), rate }
    expect measure(setup, encode(trial.a), encode(trial.b), [37, 601, 1 << 16][seed % 3]).counts
      == plain.counts(trial.a, b, trial.window, 0, 1 << 124)
  }
}

// A few events around 10000 and 10001, which become one time at 100ppm.
fn crowded_run(edit rng: random.Rng, toggle_chance: F64) -> List<Event> {
  var steps = List<(Time, Action)>()
  for k in 0..rng.between(1, 12) {
    wait = if k == 0 { rng.between(9997, 10_000) } else { Int(rng.chance(0.3)) }
    steps.push(
      (
        Time(wait),
        if rng.chance(toggle_chance) { :toggle } else { :click(wire.Detector(rng.below(4))) },
      )
    )
  }

  run_of(steps, Time(rng.below(3)))
}

// Compares the counts of two crowded runs with the plain version's. B's is cut short for odd seeds.
fn expect_crowded_counts(seed: Int, b_toggle_chance: F64, rate: Parts?, most_offset: Int) {
  var rng = random.new(seed)
  (a, b) = (crowded_run(edit rng, 0.05), crowded_run(edit rng, b_toggle_chance))
  window = Window { delay: rng.between(-1, 1), width: rng.below(3) }
  a_offsets = offsets_by(_ => rng.between(-most_offset, most_offset))
  b_offsets = offsets_by(_ => rng.between(-most_offset, most_offset))
  var session = Session.new(Setup { ..given(window), rate, a_offsets, b_offsets })
  session.feed(:a, encode(a))

  // Without its end record, the run ends at the record before that.
  sent = if seed % 2 == 0 { b[..] } else { b[..b.size - 1] }
  for piece in encode(sent).chunks(rng.between(1, 20)) {
    session.feed(:b, piece)
    session.catch_up(_ => {})
  }

  session.feed(:b, none) catch _ { expect seed % 2 == 1 }
  session.catch_up(_ => {})
  ended = b[..b.size - 1] + [Event { time: sent[sent.size - 1].time, kind: :end }]
  (new_a, new_b) = (plain.shifted(a, a_offsets), plain.shifted(ended, b_offsets, rate else 0))
  expect session.counts() == plain.counts(new_a, new_b, window, 0, 1 << 124)
}

test "any events that get the same time are counted as the plain version does, even after damage" {
  set_time_limit(120s)

  for seed in 0..20_000 {
    expect_crowded_counts(seed, 0.5, drift.max_parts, most_offset: 0)
  }
}

test "clicks that move onto each other, a loss or the end are counted as the plain version does" {
  set_time_limit(120s)

  for seed in 0..20_000 {
    rate: Parts? = if seed % 3 == 0 { none } else { drift.max_parts }
    expect_crowded_counts(seed, 0.3, rate, most_offset: 2)
  }
}

test "the warning and the running totals go by the corrected times" {
  set_time_limit(120s)

  for seed in 0..100 {
    var rng = random.new(seed)
    trial = any_long_trial(edit rng)
    rate = rng.between(1, drift.max_parts)
    fast =
      trial.b.map(event => Event { ..event, time: event.time + event.time * rate / drift.whole })

    (a, setup) = (encode(trial.a), Setup { ..given(trial.window), progress_interval: tenth / 2 })
    expect measure(Setup { ..setup, rate }, a, encode(fast), 601).news
      == measure(setup, a, encode(trial.b), 601).news
  }
}

test "with offsets, generated runs have the plain version's counts of the new times" {
  set_time_limit(120s)

  for seed in 0..600 {
    var rng = random.new(seed)
    trial = any_trial(edit rng, 1200)
    (a_offsets, b_offsets) = (any_offsets(edit rng), any_offsets(edit rng))
    rate: Parts? = if seed % 2 == 0 { none } else { rng.between(-100, 100) * 10.pow(rng.below(10)) }
    (a, b) = (plain.shifted(trial.a, a_offsets), plain.shifted(trial.b, b_offsets, rate else 0))
    setup = Setup { ..given(trial.window), rate, a_offsets, b_offsets }
    piece_size = [37, 601, 1 << 16][seed % 3]
    expect measure(setup, encode(trial.a), encode(trial.b), piece_size).counts
      == plain.counts(a, b, trial.window, 0, 1 << 124)
  }
}

test "with offsets, the warning is the plain version's for the new times" {
  set_time_limit(120s)

  for seed in 0..200 {
    var rng = random.new(seed)
    trial = any_long_trial(edit rng)
    (a_offsets, b_offsets) = (any_offsets(edit rng), any_offsets(edit rng))
    (a, b) = (plain.shifted(trial.a, a_offsets), plain.shifted(trial.b, b_offsets))
    setup = Setup { ..given(trial.window), a_offsets, b_offsets }
    news = measure(setup, encode(trial.a), encode(trial.b), 61).news
    expect fades_in(news).first() == plain.faded_block(a, b, trial.window, 0)
  }
}

test "with offsets, the delay, the rates and the totals are those of streams with the new times" {
  set_time_limit(120s)

  for seed in 0..40 {
    var rng = random.new(seed)
    (delay, rate) = if seed % 4 == 0 {
      (Delay.unknown(search), 0)
    } else {
      (auto, rng.between(-9000, 9000) * ppb)
    }

    settings = Settings { seed, pairs: 5000, noise: 5000, losses: 0, drift: Drift { parts: rate } }
    offsets = Side.all.map(_ => any_offsets(edit rng))
    sent = Side.all.map(side => {
      cables = offsets_by(detector => -offsets[Int(side)][detector])
      plain.shifted(decode(simulated(settings, side)), cables)
    })

    (a, b) = (plain.shifted(sent[0], offsets[0]), plain.shifted(sent[1], offsets[1]))
    setup = Setup { delay, width: 1000, progress_interval: second / 1000 }
    expected = measure(setup, encode(a), encode(b))
    with_offsets = Setup { ..setup, a_offsets: offsets[0], b_offsets: offsets[1] }
    outcome = measure(with_offsets, encode(sent[0]), encode(sent[1]), [7, 601, 1 << 20][seed % 3])
    expect outcome.news == expected.news and outcome.counts == expected.counts
    expect outcome.pairs() > 4500
  }
}

test "clicks don't pile up without limit while the other run's end is in doubt" {
  set_time_limit(120s)

  dark = encode(run_of([], 2 * leaps.hour))
  burst = encode(run_of([(Time(1), Action.click(0))].repeat(1 << 16), 0))
  var session = Session.new(Setup { delay: :given(0), width: 1000 })
  session.feed(:a, dark)
  session.feed(:b, burst[..4])
  for _ in 0..max_held_in_doubt >> 16 {
    expect session.wanted() == :b
    session.feed(:b, burst[4..burst.size - 4] + [0x80])
    session.catch_up(_ => {})
  }

  expect session.wanted() == :a
  session.feed(:a, none)
  session.catch_up(_ => {})
  expect session.held() <= 1
}

test "a click is held once, whether it's waiting to be shifted, corrected or counted" {
  stream = encode(run_of([(Time(1000), Action.click(2))].repeat(10), 0))
  b_offsets: Offsets = each(no_offsets, [0, 0, 500, 5000])
  rate: Parts? = each(none, drift.ppm)
  var session = Session.new(Setup { delay: :given(0), width: 1000, rate, b_offsets })
  session.feed(:b, stream[..stream.size - 4])
  expect session.held() == 10
  session.catch_up(_ => {})
  expect session.held() == 10
}
