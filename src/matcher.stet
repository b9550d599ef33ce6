// Walks along two stations' tracks together, and counts pairs wherever both were recording.
//
// Times here are on A's clock. B's clock reads the delay more for the same moment.
part proofs/matcher

import ./clicks { Clicks }
import ./merge
import ./place { Place, is_cut, is_gap, partners_are_waiting, skips_to_gap, stops_waiting }
import ./reading { Tag, has_all_before, in_order }
import ./rules { Measurement }
import ./track { Track, knows_recording }
import ./windows { Window }
import ./wire { Time, detector_count }

pub data Counts {
  usable_time: i128 = 0,
  usable_a_clicks: Int = 0,
  usable_b_clicks: Int = 0,
  // By A's detector, and then B's.
  pairs: [[Int; detector_count]; detector_count] = [[0; detector_count]; detector_count],
}

// Whether these are just what the measurement has before a time.
pub spec fn Counts.are_totals(self, m: Measurement, until: Int) -> Bool {
  @usable_time == m.usable_time(until)
    and @usable_a_clicks == m.usable_clicks(m.a.clicks, 0, until)
    and @usable_b_clicks == m.usable_clicks(m.b.clicks, m.delay, until)
    and every x in 0..4 {
      every y in 0..4 { @pairs[x][y] == m.pairs_before(until, 4 * x + y) }
    }
}

// Whether these are the earlier counts, plus just what the measurement has between two times.
pub spec fn Counts.have_added(
  self,
  earlier: Counts,
  m: Measurement,
  from: Int,
  until: Int,
) -> Bool {
  @usable_time - earlier.usable_time == m.usable_time(until) - m.usable_time(from)
    and @usable_a_clicks - earlier.usable_a_clicks
      == m.usable_clicks(m.a.clicks, 0, until) - m.usable_clicks(m.a.clicks, 0, from)
    and @usable_b_clicks - earlier.usable_b_clicks
      == m.usable_clicks(m.b.clicks, m.delay, until) - m.usable_clicks(m.b.clicks, m.delay, from)
    and every x in 0..4 {
      every y in 0..4 {
        @pairs[x][y] - earlier.pairs[x][y]
          == m.pairs_before(until, 4 * x + y) - m.pairs_before(from, 4 * x + y)
      }
    }
}

pub fn Counts.pair_count(self) -> Int { @pairs.sum(row => row.sum()) }

pub spec fn Counts.is_sum_of(self, first: Counts, second: Counts) -> Bool {
  @usable_time == first.usable_time + second.usable_time
    and @usable_a_clicks == first.usable_a_clicks + second.usable_a_clicks
    and @usable_b_clicks == first.usable_b_clicks + second.usable_b_clicks
    and every x in 0..4 {
      every y in 0..4 { @pairs[x][y] == first.pairs[x][y] + second.pairs[x][y] }
    }
}

pub fn Counts.add(edit self, more: Counts) {
  claim @is_sum_of(old self, more)

  @usable_time += more.usable_time
  @usable_a_clicks += more.usable_a_clicks
  @usable_b_clicks += more.usable_b_clicks
  for a in 0..detector_count {
    for b in 0..detector_count { @pairs[a][b] += more.pairs[a][b] }
  }
}

fn Counts.add_pairs(edit self, by_outcome: [Int; 16]) {
  claim self == Counts { ..old self, pairs: @pairs }
  claim every x in 0..4 {
    every y in 0..4 { @pairs[x][y] == (old @pairs)[x][y] + by_outcome[4 * x + y] }
  }

  for outcome, count in by_outcome {
    invariant every x in 0..4 {
      every y in 0..4 {
        @pairs[x][y]
          == (old @pairs)[x][y] + if 4 * x + y < outcome { by_outcome[4 * x + y] } else { 0 }
      }
    }

    @pairs[outcome / detector_count][outcome % detector_count] += count
  }
}

// How many of A's clicks are paired before their outcomes are added up.
const batch_size = 1 << 13

pub type Matcher {
  pub readonly window: Window,
  pub readonly start: i128,
  pub readonly now: i128,  // The clicks before this time have been counted, or handed over.
  pub readonly time_owed: i128 = 0,  // The last of that time, whose counts are still to be added.
  pub readonly counts: Counts = Counts {},
  outcomes: List<u8> = [],  // Scratch space.
}

// Whether the tracks are of this measurement's runs, and have been dealt with up to now.
pub spec fn Matcher.is_in(self, m: Measurement, a: Track, b: Track) -> Bool {
  m.is_sound()
    and m.delay == @window.delay
    and m.width == @window.width
    and m.start == @start
    and a.is_part_of(m.a, @now)
    and b.is_part_of(m.b, @now + m.delay)
    and place_of(a.clicks, b.clicks, @now).is_reached(m)
}

// Whether they also have all that's needed to count up to a time.
pub spec fn Matcher.can_reach(self, m: Measurement, a: Track, b: Track, until: Int) -> Bool {
  @is_in(m, a, b)
    and (until <= @now or (a.has_all_before(m.a, until) and b.has_all_before(m.b, until + m.delay)))
}

// Measuring begins once both stations' own clocks have reached `start`.
pub fn Matcher.new(window: Window, start: Time) -> Matcher {
  claim result.start == max(start, start - window.delay) and result.window == window

  now = max(start, start - window.delay)
  Matcher { window, start: now, now }
}

// How far the matcher can go with what has arrived.
pub fn Matcher.horizon(self, a: Track, b: Track) -> i128 { track.horizon(a, b, @window.delay) }

// Counts up to a time that's no later than the horizon, and drops the clicks that can't be in any
// later pair.
pub fn Matcher.advance(edit self, edit a: Track, edit b: Track, until: i128) {
  claim @now == max(old @now, until) and a.is_on_from(old a) and b.is_on_from(old b)
  claim if until <= old @now { @counts == old @counts }

  // Whatever the rest of the runs turn out to be, it adds just what they have in this time.
  claim every m: Measurement {
    if (old self).can_reach(m, old a, old b, until) {
      @is_in(m, a, b) and @counts.have_added(old @counts, m, old @now, @now)
    }
  }

  delay = @window.delay
  if @now == @start {
    // One station starts a delay before the other, and that part of its run has no counterpart.
    a.skip_to(@now)
    b.skip_to(@now + delay)
    prove every m: Measurement {
      if (old self).can_reach(m, old a, old b, until) {
        @is_in(m, a, b) and (until <= @now or is_ready(m, self, a, b, until))
      }
    } by {
      skips_to_start(m, self, old a, old b, a, b, until)
    }
  }

  while @now < until {
    invariant every m: Measurement {
      if (old self).can_reach(m, old a, old b, until) {
        @is_in(m, a, b)
          and (until <= @now or is_ready(m, self, a, b, until))
          and @counts.have_added(old @counts, m, old @now, @now)
      }
    }

    @advance_to_edge(edit a, edit b, until)
  }
}

// Goes on until either station next stops or starts recording, or as far as `until`.
inline fn Matcher.advance_to_edge(edit self, edit a: Track, edit b: Track, until: i128) {
  proved require @now < until
  claim old @now < @now <= until and a.is_on_from(old a) and b.is_on_from(old b)
  claim every m: Measurement {
    if is_ready(m, old self, old a, old b, until) {
      is_ready(m, self, a, b, until) and @counts.have_added(old @counts, m, old @now, @now)
    }
  }

  delay = @window.delay
  a.pass_edges(@now)
  b.pass_edges(@now + delay)
  var next = until
  if a.edges.first() is some(edge) { next = min(next, edge.time) }
  if b.edges.first() is some(edge) { next = min(next, edge.time - delay) }

  spec from = place_of(a.clicks, b.clicks, @now)
  prove every m: Measurement {
    if is_ready(m, self, old a, old b, until) {
      is_ready(m, self, a, b, until)
        and if a.is_recording and b.is_recording {
          can_count(m, @window, a.clicks, b.clicks, @now, next)
        } else {
          m.is_all_lost(@now, next)
        }
    }
  } by {
    knows_recording(old a, a, m.a, @now, next)
    knows_recording(old b, b, m.b, @now + delay, next + delay)
  }

  if a.is_recording and b.is_recording {
    @count_usable(edit a.clicks, edit b.clicks, next)
    spec counted = place_of(a.clicks, b.clicks, next)
    drop_before(edit a, edit b, next - @window.width, delay)
    prove every m: Measurement {
      if is_ready(m, old self, old a, old b, until) {
        place_of(a.clicks, b.clicks, next).is_settled(m)
          and place_of(a.clicks, b.clicks, next).is_drained(m)
      }
    } by {
      stops_waiting(m, counted, place_of(a.clicks, b.clicks, next))
    }
  } else {
    // This also drops the clicks that were waiting, so that no pair straddles a loss.
    drop_before(edit a, edit b, next, delay)
    prove every m: Measurement {
      if is_ready(m, old self, old a, old b, until) {
        place_of(a.clicks, b.clicks, next).is_settled(m)
          and place_of(a.clicks, b.clicks, next).is_drained(m)
          and @counts.have_added(@counts, m, @now, next)
      }
    } by {
      skips_to_gap(m, from, place_of(a.clicks, b.clicks, next))
      lost_time_adds_nothing(m, @counts, @now, next)
    }
  }

  @now = next
}

// Returns a time from now up to the horizon, and near that, which no pair can straddle because
// neither station clicked in the window's width before it. A crowded window may have none.
pub fn Matcher.quiet_time(self, a: Track, b: Track) -> i128? {
  claim if result is some(time) {
    time == @now
      or (@now < time
        and is_quiet(a.clicks, time, @window.width)
        and is_quiet(b.clicks, time + @window.delay, @window.width))
  }

  claim if result is some(time) and in_order(a.clicks.added) and in_order(b.clicks.added) {
    time <= max(@now, @horizon(a, b))
  }

  var time = @horizon(a, b)
  for _ in 0..256 {
    if time <= @now { return @now }
    (a_last, b_last) = (last_before(a.clicks, time), last_before(b.clicks, time + @window.delay))
    lasts: List<i128?> = [a_last, b_last.map(last => last - @window.delay)]
    last = lasts.filter_map(each_last => each_last).max() else return time
    if last < time - @window.width { return time }
    time = last
  }

  none
}

pub spec fn is_quiet(clicks: Clicks, time: Int, width: Int) -> Bool {
  not in_order(clicks.added) or every k in clicks.passed()..clicks.added.size {
    not time - width <= clicks.added[k].time < time
  }
}

fn last_before(clicks: Clicks, time: i128) -> i128? {
  claim if in_order(clicks.added) and result is some(last) { last < time }
  claim if in_order(clicks.added) {
    every k in clicks.passed()..clicks.added.size {
      if clicks.added[k].time < time { result is some(last) and clicks.added[k].time <= last }
    }
  }

  i128(try clicks.time_at(try Size.of(clicks.count_before(time) - 1)))
}

// Moves on to a quiet time without counting. It returns a matcher to count that far from zero, with
// its tracks. Its counts have to be added afterward.
pub fn Matcher.hand_over(
  edit self,
  edit a: Track,
  edit b: Track,
  quiet_time: i128,
) -> (Matcher, Track, Track) {
  proved require @now < quiet_time
    and is_quiet(a.clicks, quiet_time, @window.width)
    and is_quiet(b.clicks, quiet_time + @window.delay, @window.width)
  claim @now == quiet_time
    and @now - @time_owed == old (@now - @time_owed)
    and a.is_on_from(old a)
    and b.is_on_from(old b)
  claim result.0.now == old @now and result.0.counts == Counts {}

  // Each of the two can go on without the other, so no pair is counted by both, or by neither.
  claim every m: Measurement {
    if (old self).can_reach(m, old a, old b, quiet_time) {
      @is_in(m, a, b) and result.0.can_reach(m, result.1, result.2, quiet_time)
    }
  }

  a_part = a.take_before(quiet_time)
  b_part = b.take_before(quiet_time + @window.delay)
  matcher = @idle()
  @now = quiet_time
  @time_owed += quiet_time - matcher.now
  prove every m: Measurement {
    if (old self).can_reach(m, old a, old b, quiet_time) {
      @is_in(m, a, b) and matcher.can_reach(m, a_part, b_part, quiet_time)
    }
  } by {
    skips_to_gap(
      m,
      place_of((old a).clicks, (old b).clicks, old @now),
      place_of(a.clicks, b.clicks, quiet_time),
    )
  }

  (matcher, a_part, b_part)
}

// A matcher that has got as far as this one, and has counted nothing.
pub fn Matcher.idle(self) -> Matcher { Matcher { window: @window, start: @start, now: @now } }

pub fn Matcher.counted_until(self) -> i128 { @now - @time_owed }

// Adds the counts of the earliest stretch that's owed.
pub fn Matcher.add(edit self, counts: Counts, from: i128, until: i128) {
  require from == @counted_until(), from <= until <= @now

  claim @counts.is_sum_of(old @counts, counts) and @now - @time_owed == until

  @counts.add(counts)
  @time_owed = @now - until
}

// Counts the stretch from now to `end`, through which both stations were recording.
fn Matcher.count_usable(edit self, edit a: Clicks, edit b: Clicks, end: i128) {
  claim a.is_on_from(old a) and b.is_on_from(old b)
  claim every m: Measurement {
    if can_count(m, @window, old a, old b, @now, end) {
      @counts.have_added(old @counts, m, @now, end)
        and place_of(a, b, end).is_settled(m)
        and place_of(a, b, end).is_drained(m)
    }
  }

  (a_count, b_count) = (a.count_before(end), b.count_before(end + @window.delay))
  (a_waiting, b_waiting) = (a.count_before(@now), b.count_before(@now + @window.delay))
  @counts.usable_time += end - @now
  @counts.usable_a_clicks += a_count - a_waiting
  @counts.usable_b_clicks += b_count - b_waiting

  spec from = place_of(a, b, @now)
  spec last = Place { a: from.a + a_count, b: from.b + b_count, time: end }
  prove every m: Measurement {
    if can_count(m, @window, a, b, @now, end) {
      is_cut(m, from, last.a, last.b, end)
        and is_cut(m, from, from.a + a_waiting, from.b + b_waiting, @now)
        and can_pair_up(m, @window, a, b, last)
    }
  }

  @count_pairs(edit a, edit b, a_count, b_count, proof_only(last))
  prove every m: Measurement {
    if can_count(m, @window, old a, old b, @now, end) {
      @counts.have_added(old @counts, m, @now, end)
        and place_of(a, b, end).is_settled(m)
        and place_of(a, b, end).is_drained(m)
    }
  } by {
    counts_usable_time(m, @now, end)
    counts_usable_clicks(m, m.a.clicks, 0, @now, end, from.a + a_waiting, last.a)
    counts_usable_clicks(m, m.b.clicks, m.delay, @now, end, from.b + b_waiting, last.b)
    outcomes_add_up(m, 0, from.a, a.passed())
    prove every kind in 0..16 {
      m.pairs_before(end, kind) - m.pairs_before(@now, kind)
        == outcomes_in(m, kind, from.a, a.passed())
    } by {
      pairs_so_far(m, from, kind)
      pairs_so_far(m, place_of(a, b, end), kind)
    }
  }
}

// Pairs each station's first clicks, until either's run out.
fn Matcher.count_pairs(
  edit self,
  edit a: Clicks,
  edit b: Clicks,
  a_size: Size,
  b_size: Size,
  end: ProofOnly<Place>,
) {
  proved require end.a == a.passed() + a_size and end.b == b.passed() + b_size
  spec first = (old a).passed()
  claim a.is_on_from(old a) and b.is_on_from(old b) and (a.passed() == end.a or b.passed() == end.b)
  claim @counts == Counts { ..old @counts, pairs: @counts.pairs }
  claim every m: Measurement {
    if can_pair_up(m, @window, old a, old b, end) {
      can_pair_up(m, @window, a, b, end)
        and has_added_pairs(@counts, old @counts, m, first, a.passed())
    }
  }

  var a_count = a_size, b_count = b_size
  @outcomes.grow_to(min(a_count, batch_size) + clicks.slack, 0)
  while a_count > 0 and b_count > 0 {
    invariant every m: Measurement {
      if can_pair_up(m, @window, old a, old b, end) {
        can_pair_up(m, @window, a, b, end)
          and has_added_pairs(@counts, old @counts, m, first, a.passed())
      }
    }

    spec batch = a.passed()
    var filled: Size = 0
    while a_count > 0 and b_count > 0 and filled < batch_size {
      invariant a.is_on_from(old a)
        and b.is_on_from(old b)
        and end.a == a.passed() + a_count
        and end.b == b.passed() + b_count
      invariant a.passed() == batch + filled
      invariant every m: Measurement {
        if can_pair_up(m, @window, old a, old b, end) {
          can_pair_up(m, @window, a, b, end)
            and filled <= @outcomes.size
            and every k in 0..filled { @outcomes[k] == m.outcome(batch + k) }
        }
      }

      a_burst = a.front(min(a_count, batch_size - filled))
      b_burst = b.front(b_count)
      settled = merge.pair_up(a_burst, b_burst, @window, edit @outcomes[filled..])
      a.drop(settled.a)
      b.drop(settled.b)
      (a_count, b_count, filled) = (a_count - settled.a, b_count - settled.b, filled + settled.a)
    }

    @counts.add_pairs(merge.tally(@outcomes[..filled]))
    prove every m: Measurement {
      if can_pair_up(m, @window, old a, old b, end) {
        has_added_pairs(@counts, old @counts, m, first, a.passed())
      }
    } by {
      tallies_outcomes(m, @outcomes[..filled], batch, filled)
      outcomes_add_up(m, first, batch, a.passed())
    }
  }
}

fn drop_before(edit a: Track, edit b: Track, time: i128, delay: Int) {
  claim a.is_on_from(old a)
    and b.is_on_from(old b)
    and a.passed().notices == (old a).passed().notices
    and b.passed().notices == (old b).passed().notices
  claim every m: Measurement {
    if m.is_sound()
        and m.delay == delay
        and has_all_before(a.clicks.added, m.a.clicks, time)
        and has_all_before(b.clicks.added, m.b.clicks, time + delay) {
      is_cut(
        m,
        place_of(old a.clicks, old b.clicks, time),
        a.clicks.passed(),
        b.clicks.passed(),
        time,
      )
    }
  }

  a.clicks.drop_before(time)
  b.clicks.drop_before(time + delay)
}
