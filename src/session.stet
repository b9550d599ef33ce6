// One measurement, from two streams of bytes to counts. It says which stream it needs next, and so
// never has to hold much more than a piece of each.
import ./decoder { Decoder }
import ./finder { Finder }
import ./histogram { Peak, Search }
import ./matcher { Counts, Matcher }
import ./pairing { Width, Window }
import ./span { Picos }
import ./track { Track }
import ./wire { Side, Time }

type Station { decoder: Decoder = Decoder.new(), track: Track = Track.new(), is_open: Bool = true }

pub type Delay = given(Picos) | unknown(Search)

// What there is to tell the user while the streams are still arriving.
pub type News =
  | still_searching  // The first full sample had no peak.
  | found(Peak, start: Time)
  | progress(time: i128, Counts)  // The totals up to a time on A's clock.

type Stage = searching(Finder) | matching(Matcher)

pub type Interval = Picos where it > 0

pub type Session {
  a: Station = Station {},
  b: Station = Station {},
  width: Width,
  progress_interval: Interval?,
  stage: Stage,
}

pub fn Session.new(delay: Delay, width: Width, progress_interval: Interval? = none) -> Session {
  stage: Stage = match delay {
    :given(picos) => :matching(Matcher.new(Window { delay: picos, width }, 0))
    :unknown(search) => :searching(Finder.new(search))
  }

  Session { width, progress_interval, stage }
}

// There are none until the delay is known.
pub fn Session.counts(self) -> Counts? {
  if @stage is :matching(matcher) { matcher.counts } else { none }
}

pub fn Session.track(self, side: Side) -> read Track {
  if side is :a { @a.track } else { @b.track }
}

// Returns the station that's behind. A stream whose run has ended is read last, since its writer
// may keep it open until the other is finished too.
pub fn Session.wanted(self) -> Side? {
  match (@a.track.has_ended, @b.track.has_ended) {
    (false, false) => {
      delay = if @stage is :matching(matcher) { matcher.window.delay } else { 0 }
      if @a.track.known_until <= @b.track.known_until - delay { :a } else { :b }
    }
    (false, true) => :a
    (true, false) => :b
    (true, true) => if @a.is_open { :a } else if @b.is_open { :b } else { none }
  }
}

// Takes a stream's next piece, or none at its end. If that shows damage, the station's run ends at
// its last good record, and the session can carry on with the other.
pub fn Session.feed(edit self, side: Side, piece: [u8]?) {
  edit station = if side is :a { @a } else { @b }
  station.is_open = false
  if piece is some(bytes) {
    station.track.feed(edit station.decoder, bytes)
    station.is_open = true
  } else {
    station.track.end()
    station.decoder.finish()
  }
}

// Does all that it can with what has arrived.
pub fn Session.catch_up<E>(edit self, tell: fn(News) fails E) {
  if edit @stage is :searching(finder) {
    had_dropped = finder.start > 0
    peak = finder.look(edit @a.track, edit @b.track)
    start = finder.start
    if start > 0 and not had_dropped { tell(:still_searching) }
    if peak is some(found) {
      tell(:found(found, start))
      @stage = :matching(Matcher.new(Window { delay: found.delay, width: @width }, start))
    }
  }

  if edit @stage is :matching(matcher) {
    horizon = matcher.horizon(@a.track, @b.track)
    while @progress_interval is some(interval) {
      mark = (matcher.now / interval + 1) * interval
      if mark > horizon { break }
      matcher.advance(edit @a.track, edit @b.track, mark)
      tell(:progress(mark, matcher.counts))
    }

    matcher.advance(edit @a.track, edit @b.track, horizon)
  }
}
