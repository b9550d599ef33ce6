import random { Rng }
import ./clicks { Clicks }
import ./decoder { Decoder }
import ./encoder { Encoder }
import ./offsets { Offsets, max_offset, no_offsets }
import ./simulator { PerSecond, Settings, Simulator }
import ./track { Track }
import ./windows { Window }
import ./wire { Detector, Event, Kind, Side, Time }

pub const second = 1_000_000_000_000

pub fn encode(events: [Event]) -> List<u8> {
  var encoder = Encoder.new()
  for event in events { encoder.add(event) }
  encoder.take_bytes()
}

pub fn stream(events: [(Time, Kind)]) -> List<u8> {
  encode(events.map(((time, kind)) => Event { time, kind }))
}

pub fn decode(bytes: [u8], piece_size: Int = 1 << 16) -> List<Event> {
  var decoder = Decoder.new(), events = List<Event>()
  for piece in bytes.chunks(piece_size) { decoder.feed(piece, event => events.push(event)) }
  decoder.finish()
  events
}

pub fn simulated(settings: Settings, side: Side) -> List<u8> {
  var station = Simulator.new(settings, side), bytes = List<u8>()
  while station.next() is some(piece) { bytes.append(piece) }
  bytes
}

// Gives a track all of these bytes, even those from a leap that's in doubt.
pub fn feed_whole(edit track: Track, edit decoder: Decoder, bytes: [u8]) {
  taken = track.feed(edit decoder, bytes)
  track.feed_all(edit decoder, bytes[taken..])
}

pub fn track_of(bytes: [u8]) -> Track {
  var track = Track.new(), decoder = Decoder.new()
  feed_whole(edit track, edit decoder, bytes)
  track
}

pub fn simulated_track(settings: Settings, side: Side) -> Track {
  track_of(simulated(settings, side))
}

// The run of a station whose clock slips: each time from `from` on is later by one rollover.
pub fn slipped(run: [Event], from: Time) -> List<Event> {
  run.map(event => {
    if event.time < from { event } else { Event { ..event, time: event.time + wire.period } }
  })
}

pub fn clicks_of(times: [Time]) -> Clicks {
  var clicks = Clicks.new()
  for time in times { clicks.push(time, 0) }
  clicks
}

pub fn times_of(clicks: Clicks) -> List<Time> {
  var times = List<Time>()
  clicks.each_burst(0, clicks.size(), (epoch, ranks) => {
    for rank in ranks { times.push(epoch + wire.counter_of(rank)) }
  })

  times
}

// What a station does next. A toggle begins a loss or ends one.
pub type Action = click(Detector) | toggle

// Makes a whole, valid run from actions and the waits before them. An action that can't share its
// picosecond with the one before it waits for the next, and a click during a loss is left out.
pub fn run_of(steps: [(Time, Action)], last_wait: Time) -> List<Event> {
  var events = List<Event>(), time: Time = 0, is_losing = false, last_order = -1
  for (wait, action) in steps {
    order = if action is :click(detector) { 2 + Int(detector) } else { Int(not is_losing) }
    time += if wait == 0 and order <= last_order { 1 } else { wait }
    last_order = order
    match action {
      :click(detector) => if not is_losing { events.push(Event { time, kind: :click(detector) }) }
      :toggle => {
        events.push(Event { time, kind: if is_losing { :resume } else { :loss } })
        is_losing = not is_losing
      }
    }
  }

  events + [Event { time: time + last_wait + 1, kind: :end }]
}

pub data Trial { a: List<Event>, b: List<Event>, window: Window }

fn one_of(edit rng: Rng, choices: [Int]) -> Int { choices[rng.below(choices.size)] }

// Makes two runs of about `size` events, with a window to count them in. They range from crowded to
// a click in several periods, and have ties, losses and long silences. Many of their pairs are just
// inside or outside the window, or on either side of a rollover.
pub fn any_trial(edit rng: Rng, size: Size) -> Trial {
  gap = one_of(edit rng, [3, 40, 5000, 400_000, 8_000_000, 1 << 30])
  width = one_of(edit rng, [0, 1, gap / 200, gap / 200, gap / 10, 3 * gap, 1 << 28, 1 << 59])
  delay = rng.between(-1000, 1000) * one_of(edit rng, [0, 1, gap / 50, 1 << 18, 1 << 40])
  (a_chance, b_chance) = (one_of(edit rng, [1, 6, 6, 10]), one_of(edit rng, [1, 6, 6, 10]))
  jitter = min(width, gap) + 1

  var a = List<(Time, Action)>(), b = List<(Time, Action)>()
  var now = i128(max(-delay, 0) + jitter + max(wire.period - rng.below(gap * size + 1), 0))
  for _ in 0..size {
    now += rng.below(gap)
    if rng.below(size) == 0 { now += i128(rng.below(1 << 40)) << one_of(edit rng, [0, 26]) }
    if rng.below(size) == 0 { now += wire.period - 1 - now % wire.period }
    b_time = now + delay + one_of(edit rng, [-jitter, 1 - jitter, 0, jitter - 1, jitter])
    if rng.below(10) < a_chance { act(edit a, edit rng, Time(now), gap) }
    if rng.below(10) < b_chance { act(edit b, edit rng, Time(b_time), gap) }
  }

  Trial { a: run_at(a, Time(gap)), b: run_at(b, Time(gap)), window: Window { delay, width } }
}

fn act(edit actions: List<(Time, Action)>, edit rng: Rng, time: Time, gap: Int) {
  actions.push((time, :click(Detector(rng.below(4)))))
  if rng.below(400) == 0 {
    actions.push((time, :toggle))
    actions.push((time + rng.below(20 * gap), :toggle))
  }
}

// Makes two runs of a few seconds, in which the source and the noise come and go. Many of their
// clicks, losses and ends are on a multiple of 0.1 s or just beside one, and many of their windows
// are wide enough for pairs to come by chance.
pub fn any_long_trial(edit rng: Rng) -> Trial {
  tenth = 100_000_000_000
  width = one_of(edit rng, [0, 1000, tenth / 20_000, tenth / 2000, tenth / 200])
  delay = one_of(edit rng, [0, 123_400, -123_400, 3 * tenth, -5 * tenth / 2])

  var a = List<(Time, Action)>(), b = List<(Time, Action)>(), now = max(-delay, 0) + tenth / 10
  for _ in 0..rng.between(3, 10) {
    end = (now / tenth + one_of(edit rng, [1, 1, 2, 5, 12])) * tenth
      + one_of(edit rng, [0, 0, -1, 1, rng.below(tenth)])
    for k in 0..one_of(edit rng, [0, 0, 25, 100, 100, 160, 400]) {
      time = if k == 0 { end - 1 } else { rng.between(now, max(now, end - 1)) }
      a.push((Time(time), :click(0)))
      b.push((Time(time + delay + one_of(edit rng, [-width, 0, width])), :click(0)))
    }

    for _ in 0..one_of(edit rng, [0, 0, 3, 200]) {
      a.push((Time(rng.between(now, end)), :click(1)))
      b.push((Time(rng.between(now, end) + delay), :click(1)))
    }

    if rng.below(8) == 0 {
      a.extend([(Time(now), Action.toggle), (Time(end), Action.toggle)])
    }

    if rng.below(8) == 0 {
      b.extend([now, end].map(time => (Time(time + delay), Action.toggle)))
    }

    now = end
  }

  waits = [0, 0, tenth, rng.below(30 * tenth)]
  Trial {
    a: run_at(a, Time(one_of(edit rng, waits))),
    b: run_at(b, Time(one_of(edit rng, waits))),
    window: Window { delay, width },
  }
}

// Like run_of, for actions that come with their times, in any order.
fn run_at(actions: [(Time, Action)], last_wait: Time) -> List<Event> {
  var steps = List<(Time, Action)>(), due: Time = 0, last_order = -1, is_losing = false
  for (time, action) in actions.sorted_by(((time, _)) => time) {
    order = if action is :click(detector) { 2 + Int(detector) } else { Int(not is_losing) }
    wait = max(time - due, i128(Int(order <= last_order)))
    steps.push((Time(wait), action))
    (due, last_order) = (Time(due + wait), order)
    if action is :toggle { is_losing = not is_losing }
  }

  run_of(steps, last_wait)
}

pub fn offsets_by(offset_of: fn(Int) -> Int) -> Offsets {
  var offsets = no_offsets
  for detector in 0..offsets.size { offsets[detector] = offset_of(detector) }
  offsets
}

// Some are equal, and some are at the ends of their range.
pub fn any_offsets(edit rng: Rng) -> Offsets {
  most = one_of(edit rng, [0, 3, 100, 10_000, max_offset, max_offset])
  offsets_by(_ => one_of(edit rng, [-most, 0, most, rng.between(-most, most)]))
}

// A run with no losses, as it would be if each detector's clicks were stamped this much later.
pub fn with_cables(run: [Event], lateness: Offsets) -> List<Event> {
  end = run[run.size - 1]
  clicks = run.filter_map(event => {
    :click(detector) = event.kind else return none
    some((event.time + lateness[detector], detector))
  })

  clicks
      .filter(((time, _)) => time < end.time)
      .sorted()
      .map(((time, detector)) => Event { time: Time(time), kind: :click(detector) })
    + [end]
}

// A run with one more loss, and without the clicks in it.
pub fn with_loss(run: [Event], from: Time, until: Time) -> List<Event> {
  run.filter(event => event.time < from)
    + [Event { time: from, kind: :loss }, Event { time: until, kind: :resume }]
    + run.filter(event => event.time >= until)
}

// A run with no losses, whose source sends only this many pairs a second from one time until
// another.
pub fn dimmed(
  settings: Settings,
  side: Side,
  pairs: PerSecond,
  from: Int,
  until: Int,
) -> List<Event> {
  bright = decode(simulated(settings, side))
  dim = decode(simulated(Settings { ..settings, pairs }, side))
  bright.filter(event => event.time < from)
    + dim.filter(event => from <= event.time < until)
    + bright.filter(event => event.time >= until)
}
