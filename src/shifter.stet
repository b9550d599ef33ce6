// Moves a station's events on from the track that they're decoded into, and subtracts each
// detector's offset from its clicks' times on the way.
import ./clicks { Clicks }
import ./offsets { Offsets }
import ./sorter { Sorter }
import ./track { Track }
import ./wire { Time }

// A click that moves to before this time is outside the run. It's -1 if a correction for drift is
// going to round that up to 0.
pub type Earliest = Int where -1 <= it <= 0

pub type Shifter {
  pub raw: Track = Track.new(),
  sorter: Sorter,  // Has the clicks that one which is still to come may overtake.
  lead: Int,       // The furthest that any event moves back.
  earliest: Earliest,
}

pub fn Shifter.new(offsets: Offsets, earliest: Earliest) -> Shifter {
  var lead = 0
  for offset in offsets { lead = max(lead, offset) }
  Shifter { sorter: Sorter.new(offsets), lead, earliest }
}

// Moves all that it can. Clicks that end up outside the run are left out.
pub fn Shifter.advance(edit self, edit track: Track) {
  track.clicks.compact()
  while @raw.clicks.size() > 0 {
    burst = @raw.clicks.front(@raw.clicks.size())
    release(edit @sorter, edit track.clicks, @earliest, burst.epoch - @lead)
    @sorter.add(burst)
    @raw.clicks.drop(burst.count)
  }

  while not @raw.edges.is_empty() {
    spec notice = @raw.notices[@raw.passed().notices]
    track.add_edge(@raw.pass_edge(), proof_only(notice))
  }

  // A damaged run may end at a click's own time, and still has that click.
  known_until = if @raw.has_ended { @raw.known_until } else { max(@raw.known_until - @lead, 0) }
  until = if @raw.has_ended { @raw.known_until + 1 } else { @raw.known_until - @lead }
  release(edit @sorter, edit track.clicks, @earliest, until)
  track.reach(Time(known_until), @raw.has_ended)
}

fn release(edit sorter: Sorter, edit shifted: Clicks, earliest: Earliest, until: i128) {
  while sorter.take_before(until) is some((time, detector)) {
    if time >= earliest { shifted.push(Time(max(time, 0)), detector) }
  }
}
