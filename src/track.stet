// What has been decoded of one station's run, and isn't dealt with yet.
part track_terms

import ./clicks { Clicks }
import ./decoder { Decoder }
import ./leaps
import ./reading {
  Reading, Run, Tag, adds_clicks, adds_later_tags, damage_is_final, has_all_before, in_order,
  reads_apart, reads_in_parts, run_in, starts_with_leap, tag_of,
}
import ./rules { was_recording }
import ./wire { Event, Time }

// From this time on, the station is recording or it isn't.
pub data Edge { time: Time, is_recording: Bool }

pub type Track {
  pub clicks: Clicks = Clicks.new(),
  pub readonly edges: Deque<Edge> = Deque(),
  pub readonly is_recording: Bool = true,  // Up to the first of the edges.
  pub readonly known_until: Time = 0,      // Every click and edge before this has arrived.
  pub readonly has_ended: Bool = false,
  pub readonly click_count: Int = 0,
  lost_since: Time? = none,
  pub readonly lost_time: i128 = 0,

  // Every notice so far, even those whose edges have been passed.
  pub readonly notices: ProofOnly<List<Tag>> = proof_only([]),
}
  // The edges are the last of the notices, and is_recording is what the one before them said.
  claim @edges.size <= @notices.size
  claim every k, edge in @edges.items() {
    edge.is_notice(@notices[@notices.size - @edges.size + k])
  }
  claim @is_recording
    == (@edges.size == @notices.size or @notices[@notices.size - @edges.size - 1].code == 0)

spec fn Edge.is_notice(self, notice: Tag) -> Bool {
  @time == notice.time and 0 <= notice.code <= 2 and @is_recording == (notice.code == 0)
}

pub fn Track.new() -> Track { Track {} }

// Holds nothing, as if this much of a run had been dealt with.
pub fn Track.after(past: ProofOnly<Run>, is_recording: Bool) -> Track {
  proved require is_recording
    == (past.notices.size == 0 or past.notices[past.notices.size - 1].code == 0)

  Track {
    clicks: Clicks.after(proof_only(past.clicks)),
    is_recording,
    notices: proof_only(past.notices),
  }
}

pub fn Track.held(self) -> Int { @clicks.size() + @edges.size }

// Returns a time, up to `until`, such that no click or edge lies from `from` to just before it.
pub fn Track.quiet_until(self, from: i128, until: i128) -> i128 {
  var end = until
  if @clicks.time_at(@clicks.count_before(from)) is some(time) { end = min(end, time) }
  if @edges.first() is some(edge) { end = min(end, edge.time) }
  end
}

// Adds the events that a piece of the stream completes. If it's damaged, the run ends at the last
// good record. It stops before a leap that's in doubt, and returns how many bytes it took.
pub fn Track.feed(edit self, edit decoder: Decoder, piece: [u8]) -> Size {
  proved require @has_got(decoder.given)
  claim if succeeds { may_stop_at(result, decoder, piece) }
  claim Reading { ..decoder.reading(), is_damaged: fails }
    == (old decoder).reading().after(if succeeds { piece[..result] } else { piece })
  claim @known_until == decoder.now() and @passed() == (old self).passed()
  claim if succeeds { @has_got(decoder.given) }
  claim if fails {
    @has_ended and @run() == run_in(decoder.given).ended_by(@known_until)
  }

  @clicks.compact()
  size = @decode(edit decoder, piece) catch damage {
    @known_until = decoder.now()
    @end()
    fail damage
  }

  @known_until = decoder.now()
  size
}

// Takes the few bytes that `feed` left, once they're to be counted after all.
pub fn Track.feed_all(edit self, edit decoder: Decoder, bytes: [u8]) {
  proved require @has_got(decoder.given)
  claim Reading { ..decoder.reading(), is_damaged: fails } == (old decoder).reading().after(bytes)
  claim @known_until == decoder.now() and @passed() == (old self).passed()
  claim if succeeds { @has_got(decoder.given) }

  decoder.feed(bytes, event => {
    invariant @has_got(decoder.given) and @passed() == (old self).passed()

    @add(event)
  }) catch damage {
    @known_until = decoder.now()
    @end()
    fail damage
  }

  @known_until = decoder.now()
}

spec fn may_stop_at(size: Int, decoder: Decoder, piece: [u8]) -> Bool {
  size == piece.size
    or (0 <= size < piece.size and starts_with_leap(decoder.reading().partial + piece[size..]))
}

// Takes clicks in bulk, and the record after them by itself. Where few clicks come in a row, it's
// quicker to feed a stretch of records in the ordinary way.
fn Track.decode(edit self, edit decoder: Decoder, piece: [u8]) -> Size {
  spec start = (old decoder).reading()
  proved require @has_got(decoder.given)
  claim if succeeds { may_stop_at(result, decoder, piece) }
  claim Reading { ..decoder.reading(), is_damaged: fails }
    == start.after(if succeeds { piece[..result] } else { piece })
  claim @has_got(decoder.given) and @passed() == (old self).passed()

  var at: Size = 0
  while at < piece.size {
    invariant at <= piece.size and decoder.reading() == start.after(piece[..at])

    spec before = decoder.given
    count = decoder.feed_clicks(piece[at..], edit @clicks.room((piece.size - at) / 4))
    spec clicks = @clicks.written(decoder.epoch, count)
    prove decoder.given == before + clicks
    proof adds_clicks(before, clicks)
    @clicks.commit(decoder.epoch, count)
    @click_count += count
    proof reads_in_parts(start, piece, at, at + 4 * count)
    at += 4 * count

    next_byte = piece.get(at) else break
    if leaps.is_in_doubt(decoder, piece[at..]) { break }
    is_sparse = count < 8 and not decoder.is_mid_record()
    end = min(at + if is_sparse { 256 } else { decoder.bytes_to_finish(next_byte) }, piece.size)
    proof {
      reads_in_parts(start, piece, at, end)
      damage_is_final(start, piece, end)
    }

    size = @feed_plainly(edit decoder, piece[at..end])
    proof reads_in_parts(start, piece, at, at + size)
    at += size
  }

  at
}

// Stops at the next leap, so that `decode` can ask whether it's in doubt. This is a function so
// that its closure has a small proof of its own.
inline fn Track.feed_plainly(edit self, edit decoder: Decoder, bytes: [u8]) -> Size {
  proved require @has_got(decoder.given)
  claim if succeeds { result <= bytes.size }
  claim Reading { ..decoder.reading(), is_damaged: fails }
    == (old decoder).reading().after(if succeeds { bytes[..result] } else { bytes })
  claim @has_got(decoder.given) and @passed() == (old self).passed()

  decoder.feed_until(bytes, leaps.is_leap, event => {
    invariant @has_got(decoder.given) and @passed() == (old self).passed()

    @add(event)
  })
}

// A piece from the middle of a stream, which was decoded before the bytes ahead of it were. That
// takes a guess at the decoder's state, which `join` checks.
pub type Piece {
  head: List<u8>,  // These first bytes only served to make the guess.
  after_head: Decoder,
  after_all: Decoder,
  track: Track,  // The rest, with its times counted from the head's last rollover.
  pub readonly bytes: ProofOnly<List<u8>>,
}
  claim @head.is_prefix_of(@bytes)
  claim @after_all.reading() == @after_head.reading().restarted().after(@bytes[@head.size..])
  claim @track.has_got(@after_all.given)
    and @track.passed() == Passed { clicks: 0, notices: 0 }
    and not @track.has_ended

// A wrong guess has almost always failed, or fallen into step with the records, within this.
const head_size = 64

// Room for the clicks that a track still holds when the piece is joined to it.
const headroom = 1 << 14

// Returns none unless some guess makes it all good records, from before the run's end, and with no
// leap in doubt. It reuses the memory of `spare`.
pub fn Piece.decode(bytes: [u8], take spare: Clicks) -> Piece? {
  claim if result is some(piece) { piece.bytes == bytes }

  head = bytes.first_items(head_size)
  var track = Track { clicks: spare }
  for is_losing in [false, true] {
    for skipped in 0..min(wire.max_record_size, head.size) {
      var decoder = Decoder.guess(is_losing)
      decoder.feed(head[skipped..], _ => {}) catch _ { continue }
      decoder.restart()
      after_head = copy decoder

      track = Track { clicks: take track.clicks }
      track.clicks.reset(headroom, bytes.size / 4)
      size = track.decode(edit decoder, bytes[head.size..]) catch _ { continue }
      if head.size + size == bytes.size and not track.has_ended {
        return Piece { head, after_head, after_all: decoder, track, bytes: proof_only(bytes) }
      }
    }
  }

  none
}

// Does what `feed` would with the piece's bytes. If its guess was wrong, or its head may have a
// leap in doubt, returns false and changes nothing.
pub fn Track.join(edit self, edit decoder: Decoder, take piece: Piece) -> Bool {
  spec start = (old decoder).reading()
  proved require @has_got(decoder.given)
  claim if result {
    decoder.reading() == start.after(piece.bytes) and @known_until == decoder.now()
  } else {
    identical(decoder, old decoder) and identical(self, old self)
  }

  claim @has_got(decoder.given) and @passed() == (old self).passed()

  var probe = copy decoder, events = List<Event>()
  probe.feed(piece.head, event => {
    invariant probe.given == decoder.given + events.map(each_event => tag_of(each_event))

    events.push(event)
  }) catch _ {
    return false
  }

  if not probe.is_like(piece.after_head) { return false }

  // Piece.decode has looked for leaps only after the head.
  if leaps.may_be_in_doubt(probe.epoch - decoder.epoch, piece.after_all.offset) { return false }

  proof {
    reads_apart(probe.reading(), piece.bytes[piece.head.size..])
    reads_in_parts(start, piece.bytes, piece.head.size, piece.bytes.size)
    adds_later_tags(probe.given, piece.after_all.given, probe.epoch)
  }

  @clicks.compact()
  @add_events(events, decoder.given)
  @add_edges(piece.track, probe.epoch)
  @click_count += piece.track.click_count
  @clicks.append(take piece.track.clicks, probe.epoch)
  probe.follow(piece.after_all)
  decoder = probe
  @known_until = decoder.now()
  true
}

fn Track.add_events(edit self, events: [Event], given: ProofOnly<List<Tag>>) {
  proved require @has_got(given)
  claim @has_got(given + events.map(event => tag_of(event))) and @passed() == (old self).passed()

  for at, event in events {
    invariant @has_got(given + events[..at].map(each_event => tag_of(each_event)))
      and @passed() == (old self).passed()

    @add(event)
  }
}

fn Track.add_edges(edit self, later: Track, epoch: Time) {
  proved require later.passed().notices == 0 and not later.notices.any(notice => notice.code == 2)
  claim @notices == old @notices + later.notices.map(notice => notice.later_by(epoch))
  claim @clicks.added == old @clicks.added
    and @has_ended == old @has_ended
    and @passed() == (old self).passed()

  for at, edge in later.edges {
    invariant @notices == old @notices + later.notices[..at].map(notice => notice.later_by(epoch))

    @add(Event { time: epoch + edge.time, kind: if edge.is_recording { :resume } else { :loss } })
  }
}

// Ends the run where it has got to, unless it has ended already.
pub fn Track.end(edit self) {
  claim @has_ended and @known_until == old @known_until and @passed() == (old self).passed()
  claim @run()
    == if old @has_ended {
      (old self).run()
    } else {
      (old self).run().with_tag(Tag { time: @known_until, code: 2 })
    }

  if not @has_ended { @end_at(@known_until) }
}

inline fn Track.add(edit self, event: Event) {
  claim @run() == (old self).run().with_tag(tag_of(event)) and @passed() == (old self).passed()
  claim @has_ended == (old @has_ended or event.kind is :end)

  match event.kind {
    :click(detector) => {
      @clicks.push(event.time, detector)
      @click_count += 1
    }
    :loss => {
      @add_edge(Edge { time: event.time, is_recording: false }, proof_only(tag_of(event)))
      @lost_since = event.time
    }
    :resume => @add_edge(Edge { time: event.time, is_recording: true }, proof_only(tag_of(event)))
    :end => @end_at(event.time)
  }
}

fn Track.end_at(edit self, time: Time) {
  @add_edge(Edge { time, is_recording: false }, proof_only(Tag { time, code: 2 }))
  @has_ended = true
}

pub fn Track.add_edge(edit self, edge: Edge, notice: ProofOnly<Tag>) {
  proved require edge.is_notice(notice)

  if @lost_since.take() is some(start) { @lost_time += edge.time - start }
  @edges.push_back(edge)
  @notices = proof_only(@notices + [notice])
}

// For a track that's filled by a Shifter or a Corrector, and not from a stream.
pub fn Track.reach(edit self, time: Time, has_ended: Bool) {
  (@known_until, @has_ended) = (time, has_ended)
}

pub fn Track.pass_edge(edit self) -> Edge {
  edge = @edges.pop_front() else panic("there's no edge to pass")
  @is_recording = edge.is_recording
  edge
}

// Afterward, is_recording says whether the station was recording at this time.
pub fn Track.pass_edges(edit self, time: i128) {
  claim @is_on_from(old self)
    and @passed_notices(old self, time)
    and identical(@clicks, old @clicks)
  claim if @edges.first() is some(edge) { edge.time > time }

  while @edges.first() is some(edge) and edge.time <= time {
    @is_recording = edge.is_recording
    @edges.pop_front()
  }
}

pub fn Track.skip_to(edit self, time: i128) {
  claim @is_on_from(old self) and @passed_clicks(old self, time) and @passed_notices(old self, time)

  @clicks.drop_before(time)
  @pass_edges(time)
}

// Like skip_to, but keeps the edges that are at that very time.
pub fn Track.skip_before(edit self, time: i128) {
  claim @is_on_from(old self)
    and @passed_clicks(old self, time)
    and @passed_notices(old self, time - 1)

  @clicks.drop_before(time)
  @pass_edges(time - 1)
}

// Like skip_to, but returns a track of what was skipped.
pub fn Track.take_before(edit self, time: i128) -> Track {
  claim @is_on_from(old self) and @passed_clicks(old self, time) and @passed_notices(old self, time)
  claim result.run()
    == Run { clicks: @clicks.added[..@passed().clicks], notices: @notices[..@passed().notices] }
  claim result.passed() == (old self).passed()

  clicks = @clicks.take_first(@clicks.count_before(time))
  is_recording = @is_recording
  var edges = Deque<Edge>()
  while @edges.first() is some(edge) and edge.time <= time {
    invariant edges.items() + @edges.items() == old @edges.items()
    invariant every passed in edges.items() { passed.time <= time }

    edges.push_back(edge)
    @is_recording = edge.is_recording
    @edges.pop_front()
  }

  Track {
    clicks,
    edges,
    is_recording,
    notices: proof_only(@notices[..@notices.size - @edges.size]),
  }
}

// The time on A's clock before which both tracks are complete, if B's clock reads `delay` more.
// Once both have ended, it's the later of their ends.
pub fn horizon(a: Track, b: Track, delay: Int) -> i128 {
  (a_until, b_until) = (i128(a.known_until), b.known_until - delay)
  match (a.has_ended, b.has_ended) {
    (false, false) => min(a_until, b_until)
    (false, true) => a_until
    (true, false) => b_until
    (true, true) => max(a_until, b_until)
  }
}
