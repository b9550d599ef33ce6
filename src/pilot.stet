// Chooses the rates that keep B's corrected clock on a Tracker's estimate.
//
// A step starts at B's first click that isn't in one yet, so a silence has none, and where a read
// ends makes no difference. Correcting stays a step's length behind that. So the clicks of A's that
// the step needs haven't been counted and dropped, and it can change the rate in time for its own
// pairs.
import ./corrector { Corrector }
import ./drift { Parts }
import ./lags { Sample }
import ./lines { rate_of }
import ./rate_finder { Lock }
import ./track { Track }
import ./tracker { Tracker }
import ./wire { Time }

const step_length = 1_000_000_000

// A *slew* removes the clock's error by running at another rate for a while. A small error is
// mostly noise, and takes about as long to remove as it took to see, within these limits.
const shortest_gentle_slew = 10 * step_length
const longest_gentle_slew = 100 * step_length

// An error that would lose pairs takes a step, or as long as it needs at this slope.
const steepest_slew = 5e-5

pub type Pilot {
  tracker: Tracker,
  delay: Int,
  start: i128,     // Where counting starts, on A's clock.
  observed: i128,  // The raw time up to which B's clicks have been used.
  slew_end: i128? = none,
}

pub fn Pilot.new(lock: Lock, start: i128) -> Pilot {
  Pilot {
    tracker: Tracker.new(lock.fit, lock.has_second_peak),
    delay: lock.peak.delay,
    start,
    observed: lock.until,
  }
}

// The raw time that B can be corrected up to before the rate may have to change.
pub fn Pilot.limit(self, corrector: Corrector) -> Time {
  raw = corrector.raw
  var limit = min(i128(raw.known_until), @slew_end else raw.known_until)
  if @next_step(raw) is some(from) {
    limit = min(limit, from - step_length)
  } else if not raw.has_ended {
    limit = min(limit, raw.known_until - step_length)
  }

  Time(max(limit, corrector.until))
}

fn Pilot.next_step(self, raw: Track) -> Time? {
  raw.clicks.time_at(raw.clicks.count_before(@observed))
}

// Call this once B is corrected up to the limit. It returns the rate to go on at, or none if more
// has to arrive first.
pub fn Pilot.next_rate(edit self, a: Track, corrector: Corrector) -> Parts? {
  (raw, clock, now) = (corrector.raw, corrector.clock, corrector.until)
  if @slew_end is some(end) and (now == end or (raw.has_ended and now == raw.known_until)) {
    @slew_end = none
    return rate_of(@tracker.estimate.line.slope)
  }

  from = try @next_step(raw)
  until = from + step_length
  (a_from, a_until) = (max(clock.at(now) - @delay, @start), clock.at(until + step_length) - @delay)
  if not has_reached(raw, until) or not has_reached(a, a_until) { return none }

  @observed = until
  last_seen = @tracker.estimate.line.at
  a_clicks = Sample.all(a.clicks).between(a_from, max(a_from, a_until))
  if not @tracker.observe(a_clicks, Sample.all(raw.clicks).between(from, until)) {
    return clock.rate
  }

  line = @tracker.estimate.line
  error = line.lag_at(now) - F64(now - clock.at(now) + @delay)
  length = slew_length(error, @tracker.width, line.at - last_seen)
  @slew_end = now + length
  rate_of(line.slope + error / F64(length))
}

fn has_reached(track: Track, time: i128) -> Bool { track.has_ended or track.known_until >= time }

fn slew_length(error: F64, width: F64, time_to_see: i128) -> i128 {
  if error.abs() <= width / 4.0 {
    return time_to_see.clamp(shortest_gentle_slew, longest_gentle_slew)
  }

  max(
    (error.abs() / steepest_slew).to_int()
      else panic("the pairs were within a few steps of the clock"),
    step_length,
  )
}
