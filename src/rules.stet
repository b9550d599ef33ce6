// What `count` has to find in two whole runs, and why that keeps the rules in NOTES.md. Only claims
// use this. It knows nothing of reads, bursts, batches or cores.
part proofs/rules

import ./reading { Run, Tag, in_order }

// Times are on A's clock, and a click is known by its position in its run. Nothing before `start`
// is measured.
pub spec data Measurement { a: Run, b: Run, delay: Int, width: Int, start: Int }

pub spec fn Measurement.is_sound(self) -> Bool {
  @width >= 0 and @a.is_in_order() and @b.is_in_order()
}

// A station is recording unless its latest notice is a loss or the end.
pub spec fn was_recording(notices: [Tag], time: Int) -> Bool {
  latest = notices.last() else return true
  if latest.time <= time {
    latest.code == 0
  } else {
    was_recording(notices[..notices.size - 1], time)
  }
}

pub spec fn Measurement.is_usable(self, time: Int) -> Bool {
  time >= @start and was_recording(@a.notices, time) and was_recording(@b.notices, time + @delay)
}

pub spec fn Measurement.is_all_usable(self, from: Int, until: Int) -> Bool {
  every time in from..until { @is_usable(time) }
}

pub spec fn Measurement.is_all_lost(self, from: Int, until: Int) -> Bool {
  every time in from..until { not @is_usable(time) }
}

pub spec fn Measurement.a_time(self, i: Int) -> Int {
  require 0 <= i < @a.clicks.size

  @a.clicks[i].time
}

pub spec fn Measurement.b_time(self, j: Int) -> Int {
  require 0 <= j < @b.clicks.size

  @b.clicks[j].time - @delay
}

pub spec fn Measurement.can_pair(self, i: Int, j: Int) -> Bool {
  0 <= i < @a.clicks.size
    and 0 <= j < @b.clicks.size
    and -@width <= @b_time(j) - @a_time(i) <= @width
    and @is_all_usable(min(@a_time(i), @b_time(j)), max(@a_time(i), @b_time(j)) + 1)
}

// Each of A's clicks in turn takes the earliest of B's that's free, if they can be a pair.
pub spec fn Measurement.partner(self, i: Int) -> Int? {
  if @can_pair(i, @candidate(i)) { @candidate(i) } else { none }
}

// A pair is 4 times A's detector plus B's, and a click with no partner is 16.
pub spec fn Measurement.outcome(self, i: Int) -> Int {
  j = @partner(i) else return 16
  4 * (@a.clicks[i].code - 4) + (@b.clicks[j].code - 4)
}

pub spec fn Measurement.candidate(self, i: Int) -> Int { @seek(i, @first_free(i)) }

pub spec fn Measurement.first_free(self, i: Int) -> Int {
  decreases max(i, 0)
  claim 0 <= result <= @b.clicks.size

  if i <= 0 { return 0 }
  j = @seek(i - 1, @first_free(i - 1))
  j + Int(@can_pair(i - 1, j))
}

// B's first click from j on that isn't too early for A's click i.
pub spec fn Measurement.seek(self, i: Int, j: Int) -> Int {
  decreases max(@b.clicks.size - j, 0)
  claim j <= result <= max(j, @b.clicks.size) and not @is_too_early(i, result)
  claim every y in j..result { @is_too_early(i, y) }

  if @is_too_early(i, j) { @seek(i, j + 1) } else { j }
}

pub spec fn Measurement.is_too_early(self, i: Int, j: Int) -> Bool {
  0 <= i < @a.clicks.size
    and 0 <= j < @b.clicks.size
    and @b_time(j) < @a_time(i)
    and not @can_pair(i, j)
}

// The totals up to a time. A pair counts once both of its clicks are before that.
pub spec fn Measurement.usable_time(self, until: Int) -> Int {
  range_list(@start, until).count(time => @is_usable(time))
}

pub spec fn Measurement.usable_clicks(self, clicks: [Tag], delay: Int, until: Int) -> Int {
  clicks.count(click => click.time - delay < until and @is_usable(click.time - delay))
}

pub spec fn Measurement.pairs_before(self, until: Int, kind: Int) -> Int {
  range_list(0, @a.clicks.size).count(i => @is_paired_before(i, until) and @outcome(i) == kind)
}

pub spec fn Measurement.is_paired_before(self, i: Int, until: Int) -> Bool {
  @partner(i) is some(j) and @a_time(i) < until and @b_time(j) < until
}

// No click belongs to more than one pair. One of A's has just the one `partner`, so this is about
// B's.
pub proof fn no_click_is_in_two_pairs(m: Measurement, i: Int, other: Int) {
  claim if i != other and m.partner(i) is not none { m.partner(i) != m.partner(other) }

  moves_on(m, min(i, other), max(i, other))
}

// A pair's clicks are within the window of each other, after correcting for the delay.
pub proof fn pairs_are_within_the_window(m: Measurement, i: Int) {
  claim if m.partner(i) is some(j) {
    (m.b.clicks[j].time - m.delay - m.a.clicks[i].time).abs() <= m.width
  }
}

// From a loss at either station until that station's next notice, no time is usable. No pair has a
// click in that time, or one on each side of it.
pub proof fn lost_time_is_excluded(m: Measurement, time: Int, n: Int) {
  require m.is_sound()
  require is_lost(m.a.notices, n, time) or is_lost(m.b.notices, n, time + m.delay)
  claim not m.is_usable(time)
  claim every i in 0..m.a.clicks.size {
    if m.partner(i) is some(j) {
      max(m.a_time(i), m.b_time(j)) < time or min(m.a_time(i), m.b_time(j)) > time
    }
  }
}

// Whether notice n is a loss or the end, and is the latest at this time.
pub spec fn is_lost(notices: [Tag], n: Int, time: Int) -> Bool {
  0 <= n < notices.size
    and notices[n].code != 0
    and notices[n].time <= time
    and (n + 1 == notices.size or time < notices[n + 1].time)
}

// No pair is missed: no other way to give A's clicks partners makes more pairs.
pub proof fn no_choice_makes_more_pairs(m: Measurement, choice: [Int?]) {
  require m.is_sound(), m.allows(choice, 0)
  claim choice.count(partner => partner is not none) <= m.pairs_from(0)

  makes_most_pairs(m, choice, 0)
}

// Whether A's clicks from `from` on can have these partners, with none of them shared.
pub spec fn Measurement.allows(self, choice: [Int?], from: Int) -> Bool {
  choice.size == @a.clicks.size and every i in max(from, 0)..choice.size {
    if choice[i] is some(j) {
      @can_pair(i, j)
        and every other in max(from, 0)..choice.size { other == i or choice[other] != choice[i] }
    }
  }
}

pub spec fn Measurement.pairs_from(self, from: Int) -> Int {
  range_list(from, @a.clicks.size).count(i => @partner(i) is not none)
}
