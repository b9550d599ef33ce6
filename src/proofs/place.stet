// Why a count may move on past clicks without changing any later pair.
part of place

// A click of B's that has been dealt with is never wanted again.
pub proof fn partners_are_waiting(m: Measurement, i: Int, j: Int, end: Int) {
  require lines_up(m, i, j), end <= m.a.clicks.size
  decreases max(end, 0)
  claim every x in i..end { m.candidate(x) >= j }

  if end > i { partners_are_waiting(m, i, j, end - 1) }
}

proof fn stays_before_gap(m: Measurement, from: Place, i: Int, j: Int, time: Int, x: Int) {
  require m.is_sound(),
    lines_up(m, from.a, from.b),
    is_cut(m, from, i, j, time),
    is_gap(m, from, time)
  require from.a <= x <= i
  decreases x
  claim x == from.a or from.b <= m.first_free(x) <= j
  claim every k in from.a..x {
    if m.partner(k) is some(y) { y < j }
  }

  if x > from.a { stays_before_gap(m, from, i, j, time, x - 1) }
}

// What's before a gap has no bearing on what's after it, however it's dealt with.
pub proof fn crosses_gap(m: Measurement, from: Place, to: Place, time: Int) {
  require m.is_sound(),
    lines_up(m, from.a, from.b),
    is_cut(m, from, to.a, to.b, time),
    is_gap(m, from, time)
  claim lines_up(m, to.a, to.b)
  claim every k in from.a..to.a {
    if m.partner(k) is some(y) { m.b_time(y) < time }
  }

  stays_before_gap(m, from, to.a, to.b, time, to.a)
  partners_are_waiting(m, from.a, from.b, to.a)
}

// All of the clicks before a gap may be dropped, or left for another core.
pub proof fn skips_to_gap(m: Measurement, from: Place, to: Place) {
  require m.is_sound(), from.is_reached(m), from.time <= to.time
  require is_cut(m, from, to.a, to.b, to.time), is_gap(m, from, to.time)
  claim to.is_settled(m) and to.is_drained(m)

  if from.time == m.start {
    crosses_gap(m, Place { a: 0, b: 0, time: m.start }, to, to.time)
  } else {
    crosses_gap(m, from, to, to.time)
  }
}

// A click that has waited for longer than the window's width will get no partner.
pub proof fn stops_waiting(m: Measurement, from: Place, to: Place) {
  require m.is_sound(), from.is_settled(m), from.is_drained(m), to.time == from.time
  require is_cut(m, from, to.a, to.b, from.time - m.width)
  claim to.is_settled(m) and to.is_drained(m)

  crosses_gap(m, from, to, from.time - m.width)
}
