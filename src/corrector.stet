// Moves B's events from the track that they're decoded into to the one that's counted, and corrects
// their times on the way.
import ./clicks { Clicks, Ranks }
import ./clock { DriftClock }
import ./correction { Correction, are_joined }
import ./drift { Parts }
import ./reading { Run, Tag }
import ./track { Edge, Track }
import ./wire { Time }

// A notice's corrected time, and the time that it was given, which may be 1 ps later.
data Notice { exact: Time, time: Time }

pub type Corrector {
  pub raw: Track,
  pub readonly clock: DriftClock,
  pub readonly until: Time = 0,  // The raw time that it has reached.
  start: Time,
  last_notice: Notice? = none,
  pub readonly correction: ProofOnly<Correction>,
}

// Takes over a track that has skipped what came before `start`. Also returns the corrected track.
pub fn take_over(take raw: Track, rate: Parts, start: Time) -> (Corrector, Track) {
  clock = DriftClock.new(rate)
  spec correction = Correction { clocks: [clock], start }
  track = Track.after(proof_only(correction.of(raw.past())), raw.is_recording)
  (Corrector { raw, clock, start, correction: proof_only(correction) }, track)
}

// The new rate applies from the time that has been reached.
pub fn Corrector.change_rate(edit self, rate: Parts) {
  require @until >= @start

  @clock = @clock.changed_at(@until, rate)
  @correction = proof_only(Correction { clocks: @correction.clocks + [@clock], start: @start })
}

// Moves the events up to and including a raw time.
pub fn Corrector.advance(edit self, edit track: Track, until: Time) {
  require @until <= until <= @raw.known_until

  track.clicks.compact()
  move_clicks(edit @raw.clicks, edit track.clicks, @raw.clicks.count_before(until + 1), @clock)
  while @raw.edges.first() is some(edge) and edge.time <= until { @move_edge(edit track) }
  @until = until
  track.reach(@clock.at(until), @raw.has_ended and @raw.held() == 0)
}

fn move_clicks(edit raw: Clicks, edit corrected: Clicks, count: Size, clock: DriftClock) {
  var left = count
  while left > 0 {
    moved = add_burst(edit corrected, raw.front(left), clock)
    raw.drop(moved)
    left -= moved
  }
}

// Adds as many of a burst's clicks as stay in one period, and returns how many that is.
fn add_burst(edit corrected: Clicks, burst: Ranks, clock: DriftClock) -> Size {
  first = wire.counter_of(burst.ranks[0])
  near = clock.changed_at(burst.epoch + first, clock.rate)
  start = Int(near.time % wire.period)
  count = correct_ranks(burst.ranks[..burst.count], near, start, edit corrected.room(burst.count))
  corrected.commit(near.time - start, count)
  count
}

// The clock starts at the first of the ranks, whose counter becomes `start`.
fn correct_ranks(ranks: [u32], clock: DriftClock, start: Int, edit corrected: [u32]) -> Size {
  (first, hint) = (wire.counter_of(ranks[0]), clock.hint())
  for k, rank in ranks {
    counter = start + clock.moves_in(wire.counter_of(rank) - first, hint)
    if counter >= wire.period { return k }
    corrected[k] = u32(counter * 16 + rank % 16)
  }

  ranks.size
}

fn Corrector.move_edge(edit self, edit track: Track) {
  spec code = @raw.notices[@raw.passed().notices].code
  edge = @raw.pass_edge()
  exact = @clock.at(edge.time)
  var time = exact
  if @last_notice is some(last) {
    time = max(max(exact, last.exact + Int(edge.is_recording)), last.time)
  }

  @last_notice = Notice { exact, time }
  track.add_edge(Edge { ..edge, time }, proof_only(Tag { time, code }))
}
