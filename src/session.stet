// One measurement, from two streams of bytes to counts. It says which stream it needs next, and so
// never has to hold much more than a piece of each.
part marks, sharing, station, proofs/session

import ./clicks { Clicks }
import ./clock { DriftClock }
import ./correction { Correction, are_joined }
import ./corrector { Corrector, stays_filled }
import ./drift { Parts }
import ./fading { Fade, Watch, tenth }
import ./finder { Finder }
import ./histogram { Peak, Search }
import ./leaps { Intake }
import ./matcher { Counts, Matcher, lost_time_adds_nothing, starts_from_zero }
import ./offsets { Offsets, no_offsets }
import ./pilot { Pilot }
import ./rate_finder { RateFinder, RateSearch }
import ./reading { Reading, Run }
import ./rules { Measurement }
import ./shifter { Shifter, stays_shifted }
import ./shifting { Shifting }
import ./span { Picos }
import ./track { Piece, Track }
import ./windows { Width, Window }
import ./wire { Side, Time }

pub type Delay = given(Picos) | unknown(Search) | unknown_with_rate(RateSearch)

// What there is to tell the user while the streams are still arriving. It has B's rate only if that
// wasn't known.
pub type News =
  | still_searching  // The first full sample had no peak.
  | found(Peak, start: Time, rate: Parts?)
  | progress(time: i128, Counts, rate: Parts?)  // The totals up to a time on A's clock.
  | faded(Fade)

type Stage = searching(Finder) | searching_with_rate(RateFinder) | matching(Matcher)

pub type Interval = Picos where it > 0

// How two streams are to be counted. Clicks are moved by their detectors' offsets. If B's clock has
// a known rate, its times are then corrected for that.
pub data Setup {
  delay: Delay,
  width: Width,
  progress_interval: Interval? = none,
  rate: Parts? = none,
  a_offsets: Offsets = no_offsets,
  b_offsets: Offsets = no_offsets,
} where rate is none or delay is not :unknown_with_rate(_)

pub type Session {
  a: Station,
  b: Station,
  width: Width,
  reporter: Reporter,
  stage: Stage,
  pilot: Pilot? = none,
  tallies: ProofOnly<List<Tally>> = proof_only([]),  // Those that other cores have handed in.
}
  claim @a.corrector is none
  claim if @stage is :searching_with_rate(finder) {
    @b.corrector is none and finder.is_level_with(@a.track) and finder.is_level_with(@b.track)
  }
  claim if @stage is :searching(finder) {
    finder.is_ahead_of(@a.track) and finder.is_ahead_of(@b.track)
  }
  claim if @stage is :matching(matcher) {
    matcher.window.width == @width
      and matcher.start <= matcher.now - matcher.time_owed <= matcher.now
  }

  // The window never changes, nor the delay and the start once they're known.
  claim every method {
    @width == old @width
      and if old @stage is :matching(was) {
        @stage is :matching(matcher) and matcher.window == was.window and matcher.start == was.start
      }
  }

  // The offsets never change.
  claim every method {
    @a.shifting() == (old self).a.shifting() and @b.shifting() == (old self).b.shifting()
  }

  // B's clock has no jump where its rate changes, and a rate that was given, or none, stays.
  claim if @b.correction() is some(correction) { are_joined(correction.clocks) }
  claim every method {
    if (old self).has_fixed_rate() {
      @has_fixed_rate() and @b.correction() == (old self).b.correction()
    }
  }

  // Nothing else counts as reading a stream.
  claim every method except [feed, join] {
    @a.bytes() == (old self).a.bytes() and @b.bytes() == (old self).b.bytes()
  }

  // Whatever the rest of the streams turn out to hold, the counts so far are right.
  claim if @stage is :matching(matcher) {
    every m: Measurement {
      if may_measure(m, matcher, @a.track, @b.track) {
        is_right(m, matcher, @a.track, @b.track, @tallies)
      }
    }
  }

spec fn Session.has_fixed_rate(self) -> Bool {
  @pilot is none and @stage is not :searching_with_rate(_)
}

spec fn may_measure(m: Measurement, matcher: Matcher, a: Track, b: Track) -> Bool {
  m.is_sound()
    and a.may_become(m.a)
    and b.may_become(m.b)
    and m.delay == matcher.window.delay
    and m.width == matcher.window.width
    and m.start == matcher.start
}

spec fn is_right(m: Measurement, matcher: Matcher, a: Track, b: Track, tallies: [Tally]) -> Bool {
  matcher.is_in(m, a, b)
    and if tallies.all(tally => tally.is_right_for(m)) {
      matcher.counts.are_totals(m, matcher.now - matcher.time_owed)
    }
}

// The runs that the streams' bytes stand for, and the window and start that they're counted with.
spec fn Session.measurement(self, matcher: Matcher) -> Measurement {
  Measurement {
    a: @a.run(),
    b: @b.run(),
    delay: matcher.window.delay,
    width: @width,
    start: matcher.start,
  }
}

spec fn Session.station(self, side: Side) -> Station {
  if side is :a { @a } else { @b }
}

// Whether one station has had these bytes since an earlier state, and the other has had nothing.
spec fn Session.has_read(self, earlier: Session, side: Side, bytes: [u8]) -> Bool {
  @station(side).bytes() == earlier.station(side).bytes() + bytes
    and if side is :a { identical(@b, earlier.b) } else { identical(@a, earlier.a) }
}

pub spec fn Session.is_open(self, side: Side) -> Bool { @station(side).intake.is_open }

pub fn Session.new(setup: Setup) -> Session {
  claim result.a.bytes() == []
    and result.b.bytes() == []
    and result.tallies == []
    and result.width == setup.width
  claim result.a.shifting() == shifting_for(setup.a_offsets, none)
    and result.b.shifting() == shifting_for(setup.b_offsets, setup.rate)
  claim result.has_fixed_rate() == (setup.delay is not :unknown_with_rate(_))
  claim if setup.rate is some(parts) {
    result.b.correction() == Correction { clocks: [DriftClock.new(parts)], start: 0 }
  } else {
    result.b.correction() is none
  }

  claim if setup.delay is :given(picos) {
    result.stage is :matching(matcher)
      and matcher.window.delay == picos
      and matcher.start == max(0, -picos)
  }

  width = setup.width
  stage: Stage = match setup.delay {
    :given(picos) => :matching(Matcher.new(Window { delay: picos, width }, 0))
    :unknown(search) => :searching(Finder.new(search, width))
    :unknown_with_rate(search) => :searching_with_rate(RateFinder.new(search, width))
  }

  prove every m: Measurement { Counts {}.are_totals(m, m.start) } by { starts_from_zero(m) }
  start = if stage is :matching(matcher) { matcher.start } else { 0 }
  Session {
    a: Station.new(setup.a_offsets, none),
    b: Station.new(setup.b_offsets, setup.rate),
    width,
    reporter: Reporter {
      progress_interval: setup.progress_interval,
      watch: Watch.new(width, start),
    },
    stage,
  }
}

// The final counts. There are none if the delay was never found.
pub fn Session.counts(self) -> Counts? {
  // They're exactly those of the whole streams, if each tally from another core was right.
  claim if @stage is :matching(matcher) {
    m = @measurement(matcher)
    m.is_sound()
      and result is some(counts)
      and if @tallies.all(tally => tally.is_right_for(m)) {
        every until: i128 {
          if until >= matcher.now { counts.are_totals(m, until) }
        }
      }
  }

  :matching(matcher) = @stage else return none
  is_finished = @a.track.has_ended
    and @b.track.has_ended
    and matcher.counted_until() >= matcher.horizon(@a.track, @b.track)
  if not is_finished { panic("some of the measurement hasn't been counted") }
  proof has_counted_all(self, matcher)
  matcher.counts
}

// A station's track, with the times that it sent.
pub fn Session.track(self, side: Side) -> read Track {
  if side is :a { @a.decoded() } else { @b.decoded() }
}

// How far a station's stream has been decoded and shifted, on A's clock once the delay is known.
pub fn Session.time_reached(self, side: Side) -> i128 {
  delay = if side is :b and @stage is :matching(matcher) { matcher.window.delay } else { 0 }
  time = if side is :a { @a.shifted().known_until } else { @b.shifted().known_until }
  if side is :b and @b.corrector is some(corrector) { return corrector.clock.at(time) - delay }
  time - delay
}

// How many clicks and notices are waiting to be shifted, corrected or counted.
pub fn Session.held(self) -> Int { @a.held() + @b.held() }

// Returns the station that's behind. A stream whose run has ended is read last, since its writer
// may keep it open until the other is finished too.
pub fn Session.wanted(self) -> Side? {
  claim if result is some(side) { @is_open(side) } else { not @is_open(:a) and not @is_open(:b) }

  match (@can_wait(@a), @can_wait(@b)) {
    (false, false) => if @time_reached(:a) <= @time_reached(:b) { :a } else { :b }
    (false, true) => :a
    (true, false) => :b
    (true, true) => if @a.intake.is_open { :a } else if @b.intake.is_open { :b } else { none }
  }
}

// While the end of one run is in doubt, the other's clicks pile up. So that stream is left for last
// only until this many have.
const max_held_in_doubt = 1 << 22

fn Session.can_wait(self, station: Station) -> Bool {
  station.decoded().has_ended or (station.intake.has_sent_end and @held() < max_held_in_doubt)
}

// Whether any more bytes could only be damage.
pub fn Session.has_both_ends(self) -> Bool {
  (@a.intake.has_sent_end or not @a.intake.is_open)
    and (@b.intake.has_sent_end or not @b.intake.is_open)
}

// Takes a stream's next piece, or none at its end. If that shows damage, the station's run ends at
// its last good record, or before a leap that came just earlier. The session can carry on with the
// other.
pub fn Session.feed(edit self, side: Side, piece: [u8]?) {
  spec reading = Reading {}.after((old self).station(side).bytes() + (piece else []))
  proved require @is_open(side)
  claim @has_read(old self, side, piece else [])

  // A damaged or unfinished stream is never passed off as a good one, and a good one is accepted.
  claim succeeds == if piece is none { reading.is_whole() } else { not reading.is_damaged }
  claim @is_open(side) == (succeeds and piece is not none)

  edit station = if side is :a { @a } else { @b }
  station.feed(piece)
}

// Does all that it can with what has arrived.
pub fn Session.catch_up<E>(edit self, tell: fn(News) fails E) {
  @a.shift()
  @b.shift()
  @search_with_rate(tell)
  @correct()
  @search(tell)
  @count_to_horizon(tell)
  if @stage is :matching(matcher) { @reporter.pass_changes(matcher.now) }
}

fn Session.correct(edit self) {
  delay = if @stage is :matching(matcher) { matcher.window.delay } else { 0 }
  @b.correct(edit @pilot, @a.track, (time, rate) => @reporter.changes.push_back(Change {
    time: time - delay,
    rate,
  }))
}

fn Session.search_with_rate<E>(edit self, tell: fn(News) fails E) {
  :searching_with_rate(finder) = edit @stage else return
  had_dropped = finder.start > 0
  found = finder.look(edit @a.track, edit @b.track)
  skipped = finder.start
  if skipped > 0 and not had_dropped { tell(:still_searching) }
  lock = found else return

  // Counting starts after all that was skipped, on B's corrected clock too.
  start = if skipped == 0 { 0 } else { max(skipped, DriftClock.new(lock.rate).at(skipped - 1) + 1) }
  tell(:found(lock.peak, start, lock.rate))
  @b.start_correcting(lock.rate, skipped)
  matcher = start_matching(Window { delay: lock.peak.delay, width: @width }, start, edit @reporter)
  proof starts_right(matcher, @a.track, @b.track, @tallies)
  @pilot = Pilot.new(lock, matcher.start)
  @reporter.rate = lock.rate
  @stage = :matching(matcher)
}

fn Session.search<E>(edit self, tell: fn(News) fails E) {
  :searching(finder) = edit @stage else return
  had_dropped = finder.start > 0
  found = finder.look(edit @a.track, edit @b.track)
  start = finder.start
  if start > 0 and not had_dropped { tell(:still_searching) }
  peak = found else return

  tell(:found(peak, start, none))
  matcher = start_matching(Window { delay: peak.delay, width: @width }, start, edit @reporter)
  proof starts_right(matcher, @a.track, @b.track, @tallies)
  @stage = :matching(matcher)
}

// Returns a matcher for the clicks from `start` on, and watches for a fade from the same time.
fn start_matching(window: Window, start: Time, edit reporter: Reporter) -> Matcher {
  matcher = Matcher.new(window, start)
  reporter.watch = Watch.new(window.width, matcher.start)
  matcher
}

fn Session.count_to_horizon<E>(edit self, tell: fn(News) fails E) {
  :matching(matcher) = edit @stage else return
  if matcher.time_owed != 0 { panic("a stretch's tally hasn't been added") }
  horizon = matcher.horizon(@a.track, @b.track)
  prove every m: Measurement {
    if may_measure(m, matcher, @a.track, @b.track) {
      matcher.can_reach(m, @a.track, @b.track, horizon)
    }
  }

  advance(
    edit matcher,
    edit @a.track,
    edit @b.track,
    horizon,
    @reporter.marks(),
    (mark, counts) => @reporter.note(mark, counts, tell),
  )
}

// Counts up to a time, and reports the counts at each mark on the way.
fn advance<E>(
  edit matcher: Matcher,
  edit a: Track,
  edit b: Track,
  until: i128,
  marks: Marks,
  report: fn(i128, Counts) fails E,
) {
  claim a.is_on_from(old a) and b.is_on_from(old b) and matcher.now >= old matcher.now
  claim if succeeds { matcher.now == max(old matcher.now, until) }
  claim if until <= old matcher.now { matcher.counts == old matcher.counts }
  claim every m: Measurement {
    if (old matcher).can_reach(m, old a, old b, until) {
      matcher.is_in(m, a, b)
        and matcher.counts.have_added(old matcher.counts, m, old matcher.now, matcher.now)
    }
  }

  while marks.next(matcher, a, b, until) is some(mark) {
    invariant a.is_on_from(old a)
      and b.is_on_from(old b)
      and old matcher.now <= matcher.now <= max(old matcher.now, until)
    invariant every m: Measurement {
      if (old matcher).can_reach(m, old a, old b, until) {
        matcher.is_in(m, a, b)
          and matcher.counts.have_added(old matcher.counts, m, old matcher.now, matcher.now)
      }
    }

    matcher.advance(edit a, edit b, mark)
    report(mark, matcher.counts)
  }

  matcher.advance(edit a, edit b, until)
}
