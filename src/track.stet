// What has been decoded of one station's run, and isn't dealt with yet.
import ./decoder { Decoder }
import ./wire { Detector, Event, Time }

// From this time on, the station is recording or it isn't.
pub data Edge { time: Time, is_recording: Bool }

pub type Track {
  all_times: List<Time> = [],
  all_detectors: List<Detector> = [],
  first: Size = 0,  // The clicks before this one are dropped.
  pub readonly edges: Deque<Edge> = Deque(),
  pub readonly is_recording: Bool = true,  // Up to the first of the edges.
  pub readonly known_until: Time = 0,      // Every click and edge before this has arrived.
  pub readonly has_ended: Bool = false,
  pub readonly click_count: Int = 0,
  lost_since: Time? = none,
  pub readonly lost_time: i128 = 0,
}

pub fn Track.new() -> Track { Track {} }

pub fn Track.times(self) -> [Time] { @all_times[@first..] }
pub fn Track.detectors(self) -> [Detector] { @all_detectors[@first..] }

// Adds the events that a piece of the stream completes. If it's damaged, the run ends at the last
// good record.
pub fn Track.feed(edit self, edit decoder: Decoder, piece: [u8]) {
  @all_times.remove_range(0, @first)
  @all_detectors.remove_range(0, @first)
  @first = 0

  decoder.feed(piece, event => @add(event)) catch damage {
    @known_until = decoder.now()
    @end()
    fail damage
  }

  @known_until = decoder.now()
}

// Ends the run where it has got to, unless it has ended already.
pub fn Track.end(edit self) {
  if not @has_ended { @end_at(@known_until) }
}

inline fn Track.add(edit self, event: Event) {
  match event.kind {
    :click(detector) => {
      @all_times.push(event.time)
      @all_detectors.push(detector)
      @click_count += 1
    }
    :loss => {
      @add_edge(Edge { time: event.time, is_recording: false })
      @lost_since = event.time
    }
    :resume => @add_edge(Edge { time: event.time, is_recording: true })
    :end => @end_at(event.time)
  }
}

fn Track.end_at(edit self, time: Time) {
  @add_edge(Edge { time, is_recording: false })
  @has_ended = true
}

fn Track.add_edge(edit self, edge: Edge) {
  if @lost_since.take() is some(start) { @lost_time += edge.time - start }
  @edges.push_back(edge)
}

pub fn Track.count_before(self, time: i128) -> Size {
  @times().partition_point(click_time => click_time < time)
}

pub fn Track.drop_clicks(edit self, count: Size) {
  require count <= @times().size

  @first += count
}

pub fn Track.drop_clicks_before(edit self, time: i128) { @drop_clicks(@count_before(time)) }

// Afterward, is_recording says whether the station was recording at this time.
pub fn Track.pass_edges(edit self, time: i128) {
  while @edges.first() is some(edge) and edge.time <= time {
    @is_recording = edge.is_recording
    @edges.pop_front()
  }
}

pub fn Track.skip_to(edit self, time: i128) {
  @drop_clicks_before(time)
  @pass_edges(time)
}

// The time on A's clock before which both tracks are complete, if B's clock reads `delay` more.
// Once both have ended, it's the later of their ends.
pub fn horizon(a: Track, b: Track, delay: Int) -> i128 {
  (a_until, b_until) = (i128(a.known_until), b.known_until - delay)
  match (a.has_ended, b.has_ended) {
    (false, false) => min(a_until, b_until)
    (false, true) => a_until
    (true, false) => b_until
    (true, true) => max(a_until, b_until)
  }
}
