// The plain way to count: with both runs whole and in memory, and every time in full. Unlike the
// model, it's quick enough for long runs, and its pairs come from pairing.pair_up.
import ./clicks { Pair }
import ./matcher { Counts }
import ./offsets { Offsets }
import ./pairing
import ./windows { Window }
import ./wire { Event, Time }

// The stretches in which a station was recording, from `start` on its own clock.
fn recorded(run: [Event], start: i128) -> List<(i128, i128)> {
  var stretches = List<(i128, i128)>(), since: i128? = 0
  for event in run {
    match event.kind {
      :click(_) => {}
      :resume => since = event.time
      :loss | :end => if since.take() is some(from) {
        stretches.push((max(from, start), event.time))
      }
    }
  }

  stretches
}

fn clicks_within(run: [Event], from: i128, to: i128) -> List<Event> {
  first = run.partition_point(event => event.time < from)
  end = run.partition_point(event => event.time < to)
  run[first..end].filter(event => event.kind is :click(_))
}

fn detector_of(event: Event) -> Int {
  :click(detector) = event.kind else panic("only clicks are paired")
  detector
}

// The counts from when each station's own clock has reached `start`, up to `until` on A's.
pub fn counts(a: [Event], b: [Event], window: Window, start: i128, until: i128) -> Counts {
  var totals = Counts {}, pairs = List<Pair>()
  b_stretches = recorded(b, start)
  for (a_from, a_to) in recorded(a, start) {
    for (b_from, b_to) in b_stretches {
      from = max(a_from, b_from - window.delay)
      to = min(min(a_to, b_to - window.delay), until)
      if from >= to { continue }

      a_clicks = clicks_within(a, from, to)
      b_clicks = clicks_within(b, from + window.delay, to + window.delay)
      totals.usable_time += to - from
      totals.usable_a_clicks += a_clicks.size
      totals.usable_b_clicks += b_clicks.size
      (a_times, b_times) = (a_clicks.map(click => click.time), b_clicks.map(click => click.time))
      _ = pairing.pair_up(a_times, b_times, window, edit pairs)
      for pair in pairs {
        totals.pairs[detector_of(a_clicks[pair.a])][detector_of(b_clicks[pair.b])] += 1
      }
    }
  }

  totals
}

// The start and end of the first block in which the pairs have faded. It tries every tenth of a
// second in turn.
pub fn faded_block(a: [Event], b: [Event], window: Window, start: i128) -> (i128, i128)? {
  tenth = 100_000_000_000
  last_end = max(a[a.size - 1].time, b[b.size - 1].time - window.delay)
  var from = 0, before = Counts {}, first: (F64, F64)? = none
  for k in 1..=Int(last_end / tenth) {
    totals = counts(a, b, window, start, k * tenth)
    time = F64(totals.usable_time - before.usable_time)
    if time == 0.0 { continue }

    pairs = F64(totals.pair_count() - before.pair_count())
    a_clicks = F64(totals.usable_a_clicks - before.usable_a_clicks)
    b_clicks = F64(totals.usable_b_clicks - before.usable_b_clicks)
    surplus = pairs - a_clicks * b_clicks * 2.0 * F64(window.width) / time
    if first is some((first_surplus, first_time)) {
      if time < first_time { continue }
      if surplus / time < first_surplus / first_time / 4.0 { return (i128(from), i128(k * tenth)) }
    } else {
      if surplus <= 0.0 or surplus < 10.0 * pairs.sqrt() { continue }
      first = (surplus, time)
    }

    (from, before) = (k * tenth, totals)
  }

  none
}

// A run with each of its times corrected. Losses that then overlap become one.
pub fn corrected(run: [Event], correct: fn(Time) -> i128) -> List<Event> {
  var events = List<Event>(), losses = List<(i128, i128)>(), lost_since: i128? = none
  for event in run {
    time = correct(event.time)
    if event.kind is :click(_) | :end { events.push(Event { ..event, time: Time(time) }) }
    if event.kind is :resume | :end and lost_since.take() is some(start) {
      losses.push((start, max(time, start + 1)))
    }

    if event.kind is :loss {
      is_overlapping = losses.last() is some(last) and last.1 > time
      lost_since = if is_overlapping { losses.pop()?.0 } else { time }
    }
  }

  end = events.pop() else panic("a run has an end")
  for (from, to) in losses {
    events.push(Event { time: Time(from), kind: :loss })
    if to < end.time { events.push(Event { time: Time(to), kind: :resume }) }
  }

  events.sorted_by(event => event.time) + [end]
}

// A time divided by 1 + rate, and rounded up. The rate is in millionths of a ppb.
pub fn divided(time: i128, rate: Int) -> i128 {
  time.mul_div(10.pow(15), 10.pow(15) + rate, :ceiling) else panic("a Time has room to spare")
}

// A run with each click moved by its detector's offset, and then corrected if there's a rate.
// Clicks that end up before 0 are left out, since an Event can't hold them.
pub fn shifted(run: [Event], offsets: Offsets, rate: Int = 0) -> List<Event> {
  clicks = run
    .filter(event => event.kind is :click(_))
    .map(click => (click.time - offsets[detector_of(click)], click.kind))
    .sorted_by(click => click.0)
    .filter_map(((time, kind)) => some(Event { time: try Time.of(divided(time, rate)), kind }))
  notices = corrected(run.filter(event => event.kind is not :click(_)), time => divided(time, rate))
  (notices + clicks).sorted_by(event => event.time)
}
