// What has been decoded of one station's run, and isn't dealt with yet.
import ./clicks { Clicks }
import ./decoder { Decoder }
import ./wire { Event, Time }

// From this time on, the station is recording or it isn't.
pub data Edge { time: Time, is_recording: Bool }

pub type Track {
  pub clicks: Clicks = Clicks.new(),
  pub readonly edges: Deque<Edge> = Deque(),
  pub readonly is_recording: Bool = true,  // Up to the first of the edges.
  pub readonly known_until: Time = 0,      // Every click and edge before this has arrived.
  pub readonly has_ended: Bool = false,
  pub readonly click_count: Int = 0,
  lost_since: Time? = none,
  pub readonly lost_time: i128 = 0,
}

pub fn Track.new() -> Track { Track {} }

pub fn Track.held(self) -> Int { @clicks.size() + @edges.size }

// Adds the events that a piece of the stream completes. If it's damaged, the run ends at the last
// good record.
pub fn Track.feed(edit self, edit decoder: Decoder, piece: [u8]) {
  @clicks.compact()
  @decode(edit decoder, piece) catch damage {
    @known_until = decoder.now()
    @end()
    fail damage
  }

  @known_until = decoder.now()
}

// Takes clicks in bulk, and the record after them by itself. Where few clicks come in a row, it's
// quicker to feed a stretch of records in the ordinary way.
fn Track.decode(edit self, edit decoder: Decoder, piece: [u8]) {
  var at: Size = 0
  while at < piece.size {
    count = decoder.feed_clicks(piece[at..], edit @clicks.room((piece.size - at) / 4))
    @clicks.commit(decoder.epoch, count)
    @click_count += count
    at += 4 * count

    next_byte = piece.get(at) else break
    is_sparse = count < 8 and not decoder.is_mid_record()
    end = min(at + if is_sparse { 256 } else { decoder.bytes_to_finish(next_byte) }, piece.size)
    decoder.feed(piece[at..end], event => @add(event))
    at = end
  }
}

// A piece from the middle of a stream, which was decoded before the bytes ahead of it were. That
// takes a guess at the decoder's state, which `join` checks.
pub type Piece {
  head: List<u8>,  // These first bytes only served to make the guess.
  after_head: Decoder,
  after_all: Decoder,
  track: Track,  // The rest, with its times counted from the head's last rollover.
}

// A wrong guess has almost always failed, or fallen into step with the records, within this.
const head_size = 64

// Room for the clicks that a track still holds when the piece is joined to it.
const headroom = 1 << 14

// Returns none unless some guess makes it all good records, from before the run's end. It reuses
// the memory of `spare`.
pub fn Piece.decode(bytes: [u8], take spare: Clicks) -> Piece? {
  head = bytes.first_items(head_size)
  var track = Track { clicks: spare }
  for is_losing in [false, true] {
    for skipped in 0..min(wire.max_record_size, head.size) {
      var decoder = Decoder.guess(is_losing)
      decoder.feed(head[skipped..], _ => {}) catch _ { continue }
      decoder.restart()
      after_head = copy decoder

      track = Track { clicks: take track.clicks }
      track.clicks.reset(headroom, bytes.size / 4)
      track.decode(edit decoder, bytes[head.size..]) catch _ { continue }
      if not track.has_ended { return Piece { head, after_head, after_all: decoder, track } }
    }
  }

  none
}

// Does what `feed` would with the piece's bytes. If its guess was wrong, returns false and changes
// nothing.
pub fn Track.join(edit self, edit decoder: Decoder, take piece: Piece) -> Bool {
  var probe = copy decoder, events = List<Event>()
  probe.feed(piece.head, event => events.push(event)) catch _ { return false }
  if not probe.is_like(piece.after_head) { return false }

  @clicks.compact()
  for event in events { @add(event) }
  for edge in piece.track.edges {
    @add(Event {
      time: probe.epoch + edge.time,
      kind: if edge.is_recording { :resume } else { :loss },
    })
  }

  @click_count += piece.track.click_count
  @clicks.append(take piece.track.clicks, probe.epoch)
  probe.follow(piece.after_all)
  decoder = probe
  @known_until = decoder.now()
  true
}

// Ends the run where it has got to, unless it has ended already.
pub fn Track.end(edit self) {
  if not @has_ended { @end_at(@known_until) }
}

inline fn Track.add(edit self, event: Event) {
  match event.kind {
    :click(detector) => {
      @clicks.push(event.time, detector)
      @click_count += 1
    }
    :loss => {
      @add_edge(Edge { time: event.time, is_recording: false })
      @lost_since = event.time
    }
    :resume => @add_edge(Edge { time: event.time, is_recording: true })
    :end => @end_at(event.time)
  }
}

fn Track.end_at(edit self, time: Time) {
  @add_edge(Edge { time, is_recording: false })
  @has_ended = true
}

fn Track.add_edge(edit self, edge: Edge) {
  if @lost_since.take() is some(start) { @lost_time += edge.time - start }
  @edges.push_back(edge)
}

// Afterward, is_recording says whether the station was recording at this time.
pub fn Track.pass_edges(edit self, time: i128) {
  while @edges.first() is some(edge) and edge.time <= time {
    @is_recording = edge.is_recording
    @edges.pop_front()
  }
}

pub fn Track.skip_to(edit self, time: i128) {
  @clicks.drop_before(time)
  @pass_edges(time)
}

// Like skip_to, but returns a track of what was skipped.
pub fn Track.take_before(edit self, time: i128) -> Track {
  clicks = @clicks.take_first(@clicks.count_before(time))
  var earlier = Track { clicks, is_recording: @is_recording }
  while @edges.first() is some(edge) and edge.time <= time {
    earlier.edges.push_back(edge)
    @is_recording = edge.is_recording
    @edges.pop_front()
  }

  earlier
}

// The time on A's clock before which both tracks are complete, if B's clock reads `delay` more.
// Once both have ended, it's the later of their ends.
pub fn horizon(a: Track, b: Track, delay: Int) -> i128 {
  (a_until, b_until) = (i128(a.known_until), b.known_until - delay)
  match (a.has_ended, b.has_ended) {
    (false, false) => min(a_until, b_until)
    (false, true) => a_until
    (true, false) => b_until
    (true, true) => max(a_until, b_until)
  }
}
