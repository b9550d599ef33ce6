// Moves B's events from the track that they're decoded into to the one that's counted, and corrects
// their times on the way.
part proofs/corrector

import ./clicks { Clicks, Ranks }
import ./clock { DriftClock, runs_evenly, runs_on }
import ./correction { Correction, are_joined, keeps_order, never_runs_backward }
import ./drift { Parts }
import ./reading { Run, Tag, tag_at }
import ./track { Edge, Track }
import ./wire { Time }

// A notice's corrected time, and the time that it was given, which may be 1 ps later.
data Notice { exact: Time, time: Time }

pub type Corrector {
  pub raw: Track,
  pub readonly clock: DriftClock,
  pub readonly until: Time = 0,  // The raw time that it has reached.
  start: Time,
  last_notice: Notice? = none,
  pub readonly correction: ProofOnly<Correction>,
}
  claim are_joined(@correction.clocks) and @correction.start == @start
  claim @correction.clocks.last() == @clock and @clock.from <= @until

// Whether the track has just the events that have been moved, each with its corrected time.
pub spec fn Corrector.has_filled(self, track: Track) -> Bool {
  @has_moved_clicks(track, @until)
    and @has_moved_notices(track, @until)
    and @raw.holds_none_before(@until)
    and @until <= @raw.known_until
    and (@raw.has_ended or @start <= @raw.known_until)
    and track.known_until == @clock.shows(@until)
    and track.run().is_in_order()
    and if track.has_ended { @raw.has_ended and track.run() == @correction.of(@raw.run()) }
}

// Takes over a track that has skipped what came before `start`. Also returns the corrected track.
pub fn take_over(take raw: Track, rate: Parts, start: Time) -> (Corrector, Track) {
  proved require raw.run().is_in_order() and raw.has_skipped(start)
  claim result.0.has_filled(result.1) and identical(result.0.raw, raw)
  claim result.0.correction == Correction { clocks: [DriftClock.new(rate)], start }
  claim result.1.has_passed_only(result.0.correction.time(start - 1) + 1)

  clock = DriftClock.new(rate)
  spec correction = Correction { clocks: [clock], start }
  track = Track.after(proof_only(correction.of(raw.past())), raw.is_recording)
  proof {
    keeps_order(correction, raw.past())
    skips_alike(correction, raw.past(), raw.notices)
    runs_evenly(clock, 0, 0)
  }

  (Corrector { raw, clock, start, correction: proof_only(correction) }, track)
}

// The new rate applies from the time that has been reached.
pub fn Corrector.change_rate(edit self, rate: Parts, track: ProofOnly<Track>) {
  require @until >= @start

  // What has been corrected already stays as it is.
  proved require @has_filled(track)
  claim @has_filled(track) and identical(@raw, old @raw)

  @clock = @clock.changed_at(@until, rate)
  @correction = proof_only(Correction { clocks: @correction.clocks + [@clock], start: @start })
  proof runs_evenly(@clock, @until, @until)
  proof keeps_the_past(old @correction, @clock, @raw.notices, track.notices.size)
}

// Moves the events up to and including a raw time.
pub fn Corrector.advance(edit self, edit track: Track, until: Time) {
  require @until <= until <= @raw.known_until

  proved require @has_filled(track) and @raw.run().is_in_order()
  claim @has_filled(track) and track.extends(old track) and @raw.is_on_from(old @raw)
  claim @correction == old @correction

  track.clicks.compact()
  move_clicks(edit @raw.clicks, edit track.clicks, @raw.clicks.count_before(until + 1), @clock)
  while @raw.edges.first() is some(edge) and edge.time <= until {
    invariant @has_moved_clicks(track, until) and @has_moved_notices(track, until)
    invariant @raw.is_on_from(old @raw) and @raw.passed_clicks(old @raw, until + 1)
    invariant track.passed() == (old track).passed()

    @move_edge(edit track, proof_only(until))
  }

  @until = until
  track.reach(@clock.at(until), @raw.has_ended and @raw.held() == 0)
  proof keeps_order(@correction, @raw.run())
  proof comes_later(old self, old track, self, track)
}

fn move_clicks(edit raw: Clicks, edit corrected: Clicks, count: Size, clock: DriftClock) {
  proved require count <= raw.added.size - raw.passed()
  claim raw.added == old raw.added and raw.passed() == (old raw).passed() + count
  claim has_added(corrected, old corrected, (old raw).held()[..count], clock)

  var left = count
  while left > 0 {
    invariant 0 <= left <= count
      and raw.added == old raw.added
      and raw.passed() == (old raw).passed() + count - left
    invariant has_added(corrected, old corrected, (old raw).held()[..count - left], clock)

    moved = add_burst(edit corrected, raw.front(left), clock)
    raw.drop(moved)
    left -= moved
  }
}

// Adds as many of a burst's clicks as stay in one period, and returns how many that is.
fn add_burst(edit corrected: Clicks, burst: Ranks, clock: DriftClock) -> Size {
  proved require burst.count <= burst.ranks.size
  proved require every k in 0..burst.count { tag_at(burst.epoch, burst.ranks[k]).is_click() }
  claim result <= burst.count
  claim has_added(
    corrected,
    old corrected,
    burst.ranks[..result].map(rank => tag_at(burst.epoch, rank)),
    clock,
  )

  first = wire.counter_of(burst.ranks[0])
  near = clock.changed_at(burst.epoch + first, clock.rate)
  start = Int(near.time % wire.period)
  count = correct_ranks(burst.ranks[..burst.count], near, start, edit corrected.room(burst.count))
  prove every k in 0..count {
    near.shows(burst.epoch + burst.ranks[k] / 16) == clock.shows(burst.epoch + burst.ranks[k] / 16)
  } by {
    runs_on(clock, near, burst.epoch + burst.ranks[k] / 16)
  }

  corrected.commit(near.time - start, count)
  count
}

// The clock starts at the first of the ranks, whose counter becomes `start`.
fn correct_ranks(ranks: [u32], clock: DriftClock, start: Int, edit corrected: [u32]) -> Size {
  claim result <= ranks.size and result <= corrected.size
  claim every k in 0..result { is_corrected(ranks, clock, start, k, corrected[k]) }

  (first, hint) = (wire.counter_of(ranks[0]), clock.hint())
  for k, rank in ranks {
    counter = start + clock.moves_in(wire.counter_of(rank) - first, hint)
    if counter >= wire.period { return k }
    corrected[k] = u32(counter * 16 + rank % 16)
  }

  ranks.size
}

fn Corrector.move_edge(edit self, edit track: Track, until: ProofOnly<Time>) {
  proved require @has_moved_notices(track, until)
    and @raw.edges.first() is some(next)
    and next.time <= until
  claim @has_moved_notices(track, until) and @raw.is_on_from(old @raw)
  claim identical(@raw.clicks, old @raw.clicks) and identical(track.clicks, old track.clicks)
  claim track.passed() == (old track).passed()

  spec code = @raw.notices[@raw.passed().notices].code
  edge = @raw.pass_edge()
  exact = @clock.at(edge.time)
  var time = exact
  if @last_notice is some(last) {
    time = max(max(exact, last.exact + Int(edge.is_recording)), last.time)
  }

  @last_notice = Notice { exact, time }
  track.add_edge(Edge { ..edge, time }, proof_only(Tag { time, code }))
}
