// One measurement, from two streams of bytes to counts. It says which stream it needs next, and so
// never has to hold much more than a piece of each.
import ./decoder { Decoder }
import ./matcher { Matcher }
import ./pairing { Window }
import ./track { Track }
import ./wire { Side }

type Station { decoder: Decoder = Decoder.new(), track: Track = Track.new(), is_open: Bool = true }

pub type Session { a: Station = Station {}, b: Station = Station {}, pub readonly matcher: Matcher }

pub fn Session.new(window: Window) -> Session { Session { matcher: Matcher.new(window, 0) } }

pub fn Session.track(self, side: Side) -> read Track {
  if side is :a { @a.track } else { @b.track }
}

// Returns the station that's behind. A stream whose run has ended is read last, since its writer
// may keep it open until the other is finished too.
pub fn Session.wanted(self) -> Side? {
  match (@a.track.has_ended, @b.track.has_ended) {
    (false, false) => {
      is_a_behind = @a.track.known_until <= @b.track.known_until - @matcher.window.delay
      if is_a_behind { :a } else { :b }
    }
    (false, true) => :a
    (true, false) => :b
    (true, true) => if @a.is_open { :a } else if @b.is_open { :b } else { none }
  }
}

// Takes a stream's next piece, or none at its end. If that shows damage, the station's run ends at
// its last good record, and the session can carry on with the other.
pub fn Session.feed(edit self, side: Side, piece: [u8]?) {
  edit station = if side is :a { @a } else { @b }
  station.is_open = false
  if piece is some(bytes) {
    station.track.feed(edit station.decoder, bytes)
    station.is_open = true
  } else {
    station.track.end()
    station.decoder.finish()
  }
}

// Counts all that it can of what has arrived.
pub fn Session.catch_up(edit self) {
  @matcher.advance(edit @a.track, edit @b.track, @matcher.horizon(@a.track, @b.track))
}
