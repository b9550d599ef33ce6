// Walks along two stations' tracks together, and counts pairs wherever both were recording.
//
// Times here are on A's clock. B's clock reads the delay more for the same moment.
import ./pairing { Pair, Window }
import ./track { Track }
import ./wire { Time, detector_count }

pub data Counts {
  usable_time: i128 = 0,
  usable_a_clicks: Int = 0,
  usable_b_clicks: Int = 0,
  // By A's detector, and then B's.
  pairs: [[Int; detector_count]; detector_count] = [[0; detector_count]; detector_count],
}

pub fn Counts.pair_count(self) -> Int { @pairs.sum(row => row.sum()) }

pub type Matcher {
  pub readonly window: Window,
  pub readonly now: i128,  // The counts cover the clicks before this time.
  pub readonly counts: Counts = Counts {},
  scratch: List<Pair> = [],
}

// Measuring begins once both stations' own clocks have reached `start`.
pub fn Matcher.new(window: Window, start: Time) -> Matcher {
  Matcher { window, now: max(start, start - window.delay) }
}

// How far the matcher can go with what has arrived.
pub fn Matcher.horizon(self, a: Track, b: Track) -> i128 { track.horizon(a, b, @window.delay) }

// Counts up to a time that's no later than the horizon, and drops the clicks that can't be in any
// later pair.
pub fn Matcher.advance(edit self, edit a: Track, edit b: Track, until: i128) {
  delay = @window.delay
  if @counts.usable_time == 0 {
    // One station starts a delay before the other, and that part of its run has no counterpart.
    a.skip_to(@now)
    b.skip_to(@now + delay)
  }

  while @now < until {
    a.pass_edges(@now)
    b.pass_edges(@now + delay)
    var next = until
    if a.edges.first() is some(edge) { next = min(next, edge.time) }
    if b.edges.first() is some(edge) { next = min(next, edge.time - delay) }

    if a.is_recording and b.is_recording {
      @count_usable(edit a, edit b, next)
      drop_before(edit a, edit b, next - @window.width, delay)
    } else {
      // This also drops the clicks that were waiting, so that no pair straddles a loss.
      drop_before(edit a, edit b, next, delay)
    }

    @now = next
  }
}

// Counts the stretch from now to `end`, through which both stations were recording.
fn Matcher.count_usable(edit self, edit a: Track, edit b: Track, end: i128) {
  a_count = a.count_before(end)
  b_count = b.count_before(end + @window.delay)
  @counts.usable_time += end - @now
  @counts.usable_a_clicks += a_count - a.count_before(@now)
  @counts.usable_b_clicks += b_count - b.count_before(@now + @window.delay)

  settled = pairing.pair_up(a.times()[..a_count], b.times()[..b_count], @window, edit @scratch)
  (a_detectors, b_detectors) = (a.detectors(), b.detectors())
  for pair in @scratch { @counts.pairs[a_detectors[pair.a]][b_detectors[pair.b]] += 1 }
  a.drop_clicks(settled.a)
  b.drop_clicks(settled.b)
}

fn drop_before(edit a: Track, edit b: Track, time: i128, delay: Int) {
  a.drop_clicks_before(time)
  b.drop_clicks_before(time + delay)
}
