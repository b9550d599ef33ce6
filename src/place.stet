// How far a count has got through a Measurement, and how it may move on. Only claims use this.
import ./rules { Measurement }

// How many of each station's clicks have been dealt with, and the time that has been reached.
pub spec data Place { a: Int, b: Int, time: Int }

// Whether pairing from these positions on finds what pairing from the very start would.
pub spec fn lines_up(m: Measurement, i: Int, j: Int) -> Bool {
  0 <= i <= m.a.clicks.size
    and 0 <= j <= m.b.clicks.size
    and (i == m.a.clicks.size or m.seek(i, j) == m.candidate(i))
}

// Whether the clicks that have been dealt with are all in the past.
pub spec fn Place.is_behind(self, m: Measurement) -> Bool {
  0 <= @a <= m.a.clicks.size
    and 0 <= @b <= m.b.clicks.size
    and (every i in 0..@a { m.a_time(i) < @time })
    and (every j in 0..@b { m.b_time(j) < @time })
}

// Whether the pairs so far are in the past too, and no time has been lost since any waiting click.
pub spec fn Place.is_settled(self, m: Measurement) -> Bool {
  @is_behind(m)
    and lines_up(m, @a, @b)
    and (every i in 0..@a {
      if m.partner(i) is some(j) { m.b_time(j) < @time }
    })
    and (@a == m.a.clicks.size or m.is_all_usable(m.a_time(@a), @time))
    and (@b == m.b.clicks.size or m.is_all_usable(m.b_time(@b), @time))
}

// Whether at most one station has clicks that are waiting.
pub spec fn Place.is_drained(self, m: Measurement) -> Bool {
  not (0 <= @a < m.a.clicks.size
    and m.a_time(@a) < @time
    and 0 <= @b < m.b.clicks.size
    and m.b_time(@b) < @time)
}

// Whether, of the clicks from a place on, those before positions i and j are just those before a
// time.
pub spec fn is_cut(m: Measurement, from: Place, i: Int, j: Int, time: Int) -> Bool {
  0 <= from.a <= i <= m.a.clicks.size
    and 0 <= from.b <= j <= m.b.clicks.size
    and (every x in from.a..m.a.clicks.size { (m.a_time(x) < time) == (x < i) })
    and (every y in from.b..m.b.clicks.size { (m.b_time(y) < time) == (y < j) })
}

// A click of B's that has been dealt with is never wanted again.
pub proof fn partners_are_waiting(m: Measurement, i: Int, j: Int, end: Int) {
  require lines_up(m, i, j), end <= m.a.clicks.size
  decreases max(end, 0)
  claim every x in i..end { m.candidate(x) >= j }

  if end > i { partners_are_waiting(m, i, j, end - 1) }
}
