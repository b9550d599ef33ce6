// How far a count has got through a Measurement, and how it may move on. Only claims use this.
part proofs/place

import ./rules { Measurement }

// How many of each station's clicks have been dealt with, and the time that has been reached.
pub spec data Place { a: Int, b: Int, time: Int }

// Whether pairing from these positions on finds what pairing from the very start would.
pub spec fn lines_up(m: Measurement, i: Int, j: Int) -> Bool {
  0 <= i <= m.a.clicks.size
    and 0 <= j <= m.b.clicks.size
    and (i == m.a.clicks.size or m.seek(i, j) == m.candidate(i))
}

// Whether the clicks that have been dealt with are all in the past.
pub spec fn Place.is_behind(self, m: Measurement) -> Bool {
  0 <= @a <= m.a.clicks.size
    and 0 <= @b <= m.b.clicks.size
    and (every i in 0..@a { m.a_time(i) < @time })
    and (every j in 0..@b { m.b_time(j) < @time })
}

// Whether the pairs so far are in the past too, and no time has been lost since any waiting click.
pub spec fn Place.is_settled(self, m: Measurement) -> Bool {
  @is_behind(m)
    and lines_up(m, @a, @b)
    and (every i in 0..@a {
      if m.partner(i) is some(j) { m.b_time(j) < @time }
    })
    and (@a == m.a.clicks.size or m.is_all_usable(m.a_time(@a), @time))
    and (@b == m.b.clicks.size or m.is_all_usable(m.b_time(@b), @time))
}

// Whether at most one station has clicks that are waiting.
pub spec fn Place.is_drained(self, m: Measurement) -> Bool {
  not (0 <= @a < m.a.clicks.size
    and m.a_time(@a) < @time
    and 0 <= @b < m.b.clicks.size
    and m.b_time(@b) < @time)
}

// Whether all that's before the place's time has been counted. At the start, there may still be
// earlier clicks to drop.
pub spec fn Place.is_reached(self, m: Measurement) -> Bool {
  if @time == m.start {
    @is_behind(m)
  } else {
    @time > m.start and @is_settled(m) and @is_drained(m)
  }
}

// Whether, of the clicks from a place on, those before positions i and j are just those before a
// time.
pub spec fn is_cut(m: Measurement, from: Place, i: Int, j: Int, time: Int) -> Bool {
  0 <= from.a <= i <= m.a.clicks.size
    and 0 <= from.b <= j <= m.b.clicks.size
    and (every x in from.a..m.a.clicks.size { (m.a_time(x) < time) == (x < i) })
    and (every y in from.b..m.b.clicks.size { (m.b_time(y) < time) == (y < j) })
}

// Whether no click from a place on can pair with one on the other side of a time.
pub spec fn is_gap(m: Measurement, from: Place, time: Int) -> Bool {
  every x in max(from.a, 0)..m.a.clicks.size {
    every y in max(from.b, 0)..m.b.clicks.size {
      if m.can_pair(x, y) { (m.a_time(x) < time) == (m.b_time(y) < time) }
    }
  }
}
