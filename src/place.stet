// How far a count has got through a Measurement, and how it may move on. Only claims use this.
import ./rules { Measurement, stays_too_early }

// How many of each station's clicks have been dealt with, and the time that has been reached.
pub spec data Place { a: Int, b: Int, time: Int }

// Whether pairing from these positions on finds what pairing from the very start would.
pub spec fn lines_up(m: Measurement, i: Int, j: Int) -> Bool {
  0 <= i <= m.a.clicks.size
    and 0 <= j <= m.b.clicks.size
    and (i == m.a.clicks.size or m.seek(i, j) == m.candidate(i))
}

// Whether the clicks that have been dealt with are all in the past.
pub spec fn Place.is_behind(self, m: Measurement) -> Bool {
  0 <= @a <= m.a.clicks.size
    and 0 <= @b <= m.b.clicks.size
    and (every i in 0..@a { m.a_time(i) < @time })
    and (every j in 0..@b { m.b_time(j) < @time })
}

// Whether the pairs so far are in the past too, and no time has been lost since any waiting click.
pub spec fn Place.is_settled(self, m: Measurement) -> Bool {
  @is_behind(m)
    and lines_up(m, @a, @b)
    and (every i in 0..@a {
      if m.partner(i) is some(j) { m.b_time(j) < @time }
    })
    and (@a == m.a.clicks.size or m.is_all_usable(m.a_time(@a), @time))
    and (@b == m.b.clicks.size or m.is_all_usable(m.b_time(@b), @time))
}

// Whether at most one station has clicks that are waiting.
pub spec fn Place.is_drained(self, m: Measurement) -> Bool {
  not (0 <= @a < m.a.clicks.size
    and m.a_time(@a) < @time
    and 0 <= @b < m.b.clicks.size
    and m.b_time(@b) < @time)
}

// Whether all that's before the place's time has been counted. At the start, there may still be
// earlier clicks to drop.
pub spec fn Place.is_reached(self, m: Measurement) -> Bool {
  if @time == m.start {
    @is_behind(m)
  } else {
    @time > m.start and @is_settled(m) and @is_drained(m)
  }
}

// Whether, of the clicks from a place on, those before positions i and j are just those before a
// time.
pub spec fn is_cut(m: Measurement, from: Place, i: Int, j: Int, time: Int) -> Bool {
  0 <= from.a <= i <= m.a.clicks.size
    and 0 <= from.b <= j <= m.b.clicks.size
    and (every x in from.a..m.a.clicks.size { (m.a_time(x) < time) == (x < i) })
    and (every y in from.b..m.b.clicks.size { (m.b_time(y) < time) == (y < j) })
}

// A click of B's that has been dealt with is never wanted again.
pub proof fn partners_are_waiting(m: Measurement, i: Int, j: Int, end: Int) {
  require lines_up(m, i, j), end <= m.a.clicks.size
  decreases max(end, 0)
  claim every x in i..end { m.candidate(x) >= j }

  if end > i { partners_are_waiting(m, i, j, end - 1) }
}

// Whether no click from a place on can pair with one on the other side of a time.
pub spec fn is_gap(m: Measurement, from: Place, time: Int) -> Bool {
  every x in max(from.a, 0)..m.a.clicks.size {
    every y in max(from.b, 0)..m.b.clicks.size {
      if m.can_pair(x, y) { (m.a_time(x) < time) == (m.b_time(y) < time) }
    }
  }
}

proof fn stays_before_gap(m: Measurement, from: Place, i: Int, j: Int, time: Int, x: Int) {
  require m.is_sound(),
    lines_up(m, from.a, from.b),
    is_cut(m, from, i, j, time),
    is_gap(m, from, time)
  require from.a <= x <= i
  decreases x
  claim x == from.a or from.b <= m.first_free(x) <= j
  claim every k in from.a..x {
    if m.partner(k) is some(y) { y < j }
  }

  if x > from.a {
    stays_before_gap(m, from, i, j, time, x - 1)
    prove not m.is_too_early(x - 1, j)
    prove from.b <= m.candidate(x - 1) <= j
  }
}

// What's before a gap has no bearing on what's after it, however it's dealt with.
pub proof fn crosses_gap(m: Measurement, from: Place, to: Place, time: Int) {
  require m.is_sound(),
    lines_up(m, from.a, from.b),
    is_cut(m, from, to.a, to.b, time),
    is_gap(m, from, time)
  claim lines_up(m, to.a, to.b)
  claim every k in from.a..to.a {
    if m.partner(k) is some(y) { m.b_time(y) < time }
  }

  stays_before_gap(m, from, to.a, to.b, time, to.a)
  partners_are_waiting(m, from.a, from.b, to.a)
  if to.a < m.a.clicks.size {
    prove every y in from.b..to.b { m.is_too_early(to.a, y) }
    prove m.seek(to.a, from.b) == m.seek(to.a, to.b)
    if to.a > from.a { prove m.seek(to.a, m.first_free(to.a)) == m.seek(to.a, to.b) }
  }
}

// All of the clicks before a gap may be dropped, or left for another core.
pub proof fn skips_to_gap(m: Measurement, from: Place, to: Place) {
  require m.is_sound(), from.is_reached(m), from.time <= to.time
  require is_cut(m, from, to.a, to.b, to.time), is_gap(m, from, to.time)
  claim to.is_settled(m) and to.is_drained(m)

  if from.time == m.start {
    crosses_gap(m, Place { a: 0, b: 0, time: m.start }, to, to.time)
  } else {
    crosses_gap(m, from, to, to.time)
  }
}

// A click that has waited for longer than the window's width will get no partner.
pub proof fn stops_waiting(m: Measurement, from: Place, to: Place) {
  require m.is_sound(), from.is_settled(m), from.is_drained(m), to.time == from.time
  require is_cut(m, from, to.a, to.b, from.time - m.width)
  claim to.is_settled(m) and to.is_drained(m)

  crosses_gap(m, from, to, from.time - m.width)
}
