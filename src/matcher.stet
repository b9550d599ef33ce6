// Walks along two stations' tracks together, and counts pairs wherever both were recording.
//
// Times here are on A's clock. B's clock reads the delay more for the same moment.
import ./clicks { Clicks }
import ./merge
import ./pairing { Window }
import ./track { Track }
import ./wire { Time, detector_count }

pub data Counts {
  usable_time: i128 = 0,
  usable_a_clicks: Int = 0,
  usable_b_clicks: Int = 0,
  // By A's detector, and then B's.
  pairs: [[Int; detector_count]; detector_count] = [[0; detector_count]; detector_count],
}

pub fn Counts.pair_count(self) -> Int { @pairs.sum(row => row.sum()) }

pub fn Counts.add(edit self, more: Counts) {
  @usable_time += more.usable_time
  @usable_a_clicks += more.usable_a_clicks
  @usable_b_clicks += more.usable_b_clicks
  for a in 0..detector_count {
    for b in 0..detector_count { @pairs[a][b] += more.pairs[a][b] }
  }
}

// How many of A's clicks are paired before their outcomes are added up.
const batch_size = 1 << 13

pub type Matcher {
  pub readonly window: Window,
  start: i128,
  pub readonly now: i128,  // The counts cover the clicks before this time.
  pub readonly counts: Counts = Counts {},
  outcomes: List<u8> = [],  // Scratch space.
}

// Measuring begins once both stations' own clocks have reached `start`.
pub fn Matcher.new(window: Window, start: Time) -> Matcher {
  now = max(start, start - window.delay)
  Matcher { window, start: now, now }
}

// How far the matcher can go with what has arrived.
pub fn Matcher.horizon(self, a: Track, b: Track) -> i128 { track.horizon(a, b, @window.delay) }

// Counts up to a time that's no later than the horizon, and drops the clicks that can't be in any
// later pair.
pub fn Matcher.advance(edit self, edit a: Track, edit b: Track, until: i128) {
  delay = @window.delay
  if @now == @start {
    // One station starts a delay before the other, and that part of its run has no counterpart.
    a.skip_to(@now)
    b.skip_to(@now + delay)
  }

  while @now < until {
    a.pass_edges(@now)
    b.pass_edges(@now + delay)
    var next = until
    if a.edges.first() is some(edge) { next = min(next, edge.time) }
    if b.edges.first() is some(edge) { next = min(next, edge.time - delay) }

    if a.is_recording and b.is_recording {
      @count_usable(edit a.clicks, edit b.clicks, next)
      drop_before(edit a, edit b, next - @window.width, delay)
    } else {
      // This also drops the clicks that were waiting, so that no pair straddles a loss.
      drop_before(edit a, edit b, next, delay)
    }

    @now = next
  }
}

// Returns a time from now up to the horizon, and near that, which no pair can straddle because
// neither station clicked in the window's width before it. A crowded window may have none.
pub fn Matcher.quiet_time(self, a: Track, b: Track) -> i128? {
  var time = @horizon(a, b)
  for _ in 0..256 {
    if time <= @now { return @now }
    (a_last, b_last) = (last_before(a.clicks, time), last_before(b.clicks, time + @window.delay))
    lasts: List<i128?> = [a_last, b_last.map(last => last - @window.delay)]
    last = lasts.filter_map(each_last => each_last).max() else return time
    if last < time - @window.width { return time }
    time = last
  }

  none
}

fn last_before(clicks: Clicks, time: i128) -> i128? {
  i128(try clicks.time_at(try Size.of(clicks.count_before(time) - 1)))
}

// Moves on to a quiet time without counting. It returns a matcher to count that far from zero,
// whose counts have to be added afterward.
pub fn Matcher.hand_over(edit self, quiet_time: i128) -> Matcher {
  Matcher { window: @window, start: @start, now: replace(edit @now, quiet_time) }
}

pub fn Matcher.add(edit self, counts: Counts) { @counts.add(counts) }

// Counts the stretch from now to `end`, through which both stations were recording.
fn Matcher.count_usable(edit self, edit a: Clicks, edit b: Clicks, end: i128) {
  var a_count = a.count_before(end), b_count = b.count_before(end + @window.delay)
  @counts.usable_time += end - @now
  @counts.usable_a_clicks += a_count - a.count_before(@now)
  @counts.usable_b_clicks += b_count - b.count_before(@now + @window.delay)

  @outcomes.grow_to(min(a_count, batch_size) + clicks.slack, 0)
  while a_count > 0 and b_count > 0 {
    var filled: Size = 0
    while a_count > 0 and b_count > 0 and filled < batch_size {
      a_burst = a.front(min(a_count, batch_size - filled))
      settled = merge.pair_up(a_burst, b.front(b_count), @window, edit @outcomes[filled..])
      a.drop(settled.a)
      b.drop(settled.b)
      (a_count, b_count, filled) = (a_count - settled.a, b_count - settled.b, filled + settled.a)
    }

    for outcome, count in merge.tally(@outcomes[..filled]) {
      @counts.pairs[outcome / detector_count][outcome % detector_count] += count
    }
  }
}

fn drop_before(edit a: Track, edit b: Track, time: i128, delay: Int) {
  a.clicks.drop_before(time)
  b.clicks.drop_before(time + delay)
}
