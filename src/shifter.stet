// Moves a station's events on from the track that they're decoded into, and subtracts each
// detector's offset from its clicks' times on the way.
part proofs/shifter

import ./clicks { Clicks }
import ./offsets { Offsets }
import ./reading { Tag, are_as_sent, has_all_before, in_order, tag_at }
import ./shifting { Shifting, all_moved, from_start }
import ./sorter { Sorter, waits_in_order }
import ./track { Track }
import ./wire { Time }

// A click that moves to before this time is outside the run. It's -1 if a correction for drift is
// going to round that up to 0.
pub type Earliest = Int where -1 <= it <= 0

pub type Shifter {
  pub raw: Track = Track.new(),
  sorter: Sorter,  // Has the clicks that one which is still to come may overtake.
  lead: Int,       // The furthest that any event moves back.
  earliest: Earliest,
  until: i128,  // The new time that it has reached.
}
  claim @lead >= 0 and every k in 0..4 { @sorter.offsets[k] <= @lead }

pub spec fn Shifter.shifting(self) -> Shifting {
  Shifting { offsets: @sorter.offsets, earliest: @earliest }
}

// Whether the track has just the events that have been moved, and the rest can't come before them.
pub spec fn Shifter.has_filled(self, track: Track) -> Bool {
  track.run().is_in_order()
    and if track.has_ended {
      @raw.has_ended
        and track.known_until == @raw.known_until
        and track.run() == @shifting().of(@raw.run(), @raw.known_until)
    } else {
      @sorter.sent == @raw.past().clicks
        and track.notices == @raw.past().notices
        and has_released(@sorter, track.clicks, @earliest, @until)
        and @sorter.holds_none_before(@until)
        and @raw.holds_none_before(@until + @lead)
        and @until + @lead <= @raw.known_until
        and track.known_until == max(@until, 0)
    }
}

pub fn Shifter.new(offsets: Offsets, earliest: Earliest) -> Shifter {
  lead = max(offsets.max() else 0, 0)
  Shifter { sorter: Sorter.new(offsets), lead, earliest, until: -lead }
}

// How many clicks and notices it has yet to move.
pub fn Shifter.held(self) -> Int { @raw.held() + @sorter.held() }

// Moves all that it can. Clicks that end up outside the run are left out.
pub fn Shifter.advance(edit self, edit track: Track) {
  proved require @has_filled(track) and @raw.run().is_up_to(@raw.known_until)
  claim @has_filled(track) and track.extends(old track) and @raw.is_on_from(old @raw)
  claim @shifting() == (old self).shifting()

  if track.has_ended { return }
  track.clicks.compact()
  @sort_clicks(edit track.clicks)
  move_edges(edit @raw, edit track)

  // A damaged run may end at a click's own time, and still has that click.
  spec from = @until
  @until = if @raw.has_ended { @raw.known_until + 1 } else { @raw.known_until - @lead }
  release(edit @sorter, edit track.clicks, @earliest, proof_only(from), @until)
  track.reach(Time(@until.clamp(0, @raw.known_until)), @raw.has_ended)
  proof {
    waits_in_order(@sorter)
    keeps_order(@sorter.taken, @earliest)
    if @raw.has_ended { has_taken_all(@sorter, @raw.known_until) }
  }
}

// Gives the sorter each burst that has arrived, once it has released what that can't overtake.
fn Shifter.sort_clicks(edit self, edit shifted: Clicks) {
  proved require @raw.run().is_up_to(@raw.known_until) and @until + @lead <= @raw.known_until
  proved require @raw.holds_none_before(@until + @lead) and @sorter.holds_none_before(@until)
  proved require @sorter.sent == @raw.past().clicks
    and has_released(@sorter, shifted, @earliest, @until)
  claim @raw.clicks.added == old @raw.clicks.added
    and @raw.clicks.passed() == @raw.clicks.added.size
  claim @sorter.sent == @raw.clicks.added and @sorter.holds_none_before(@until)
  claim has_released(@sorter, shifted, @earliest, @raw.known_until - @lead)
  claim has_all_before(old shifted.added, shifted.added, max(@until, 0))
    and shifted.passed() == (old shifted).passed()

  while @raw.clicks.size() > 0 {
    invariant @raw.clicks.is_on_from(old @raw.clicks)
    invariant @sorter.sent == @raw.past().clicks and @sorter.holds_none_before(@until)
    invariant every k in @raw.clicks.passed()..@raw.clicks.added.size {
      every click in @sorter.taken { click.time < @raw.clicks.added[k].time - @lead }
    }

    burst = @raw.clicks.front(@raw.clicks.size())
    first = burst.epoch + wire.counter_of(burst.ranks[..burst.count][0])
    release(edit @sorter, edit shifted, @earliest, proof_only(@until), first - @lead)
    prove @sorter.sent + burst.ranks[..burst.count].map(rank => tag_at(burst.epoch, rank))
      == @raw.clicks.added[..@raw.clicks.passed() + burst.count]
    @sorter.add(burst)
    @raw.clicks.drop(burst.count)
  }
}

fn release(
  edit sorter: Sorter,
  edit shifted: Clicks,
  earliest: Earliest,
  from: ProofOnly<i128>,
  until: i128,
) {
  proved require has_released(sorter, shifted, earliest, until) and sorter.holds_none_before(from)
  claim has_released(sorter, shifted, earliest, until)
    and sorter.holds_none_before(max(from, until))
  claim has_all_before(old shifted.added, shifted.added, max(from, 0))
    and shifted.passed() == (old shifted).passed()

  loop {
    invariant has_released(sorter, shifted, earliest, until) and sorter.holds_none_before(from)

    (time, detector) = sorter.take_before(until) else return
    if time >= earliest { shifted.push(Time(max(time, 0)), detector) }
  }
}

fn move_edges(edit raw: Track, edit track: Track) {
  proved require track.notices == raw.past().notices
  claim track.notices == raw.notices and track.passed() == (old track).passed()
  claim raw.is_on_from(old raw) and raw.passed().notices == raw.notices.size

  while not raw.edges.is_empty() {
    invariant track.notices == raw.past().notices and track.passed() == (old track).passed()

    spec notice = raw.notices[raw.passed().notices]
    track.add_edge(raw.pass_edge(), proof_only(notice))
  }
}
