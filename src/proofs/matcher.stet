// Why counting a batch at a time adds up to the whole measurement's counts.
part of matcher

spec fn place_of(a: Clicks, b: Clicks, time: Int) -> Place {
  Place { a: a.passed(), b: b.passed(), time }
}

// Whether a stretch of time is all usable, all of its clicks have arrived, and pairing has got as
// far as its start.
spec fn can_count(
  m: Measurement,
  window: Window,
  a: Clicks,
  b: Clicks,
  from: Int,
  until: Int,
) -> Bool {
  m.is_sound()
    and m.delay == window.delay
    and m.width == window.width
    and has_all_before(a.added, m.a.clicks, until)
    and has_all_before(b.added, m.b.clicks, until + m.delay)
    and m.start <= from <= until
    and m.is_all_usable(from, until)
    and place_of(a, b, from).is_settled(m)
    and place_of(a, b, from).is_drained(m)
}

// Whether the clicks before `end` are in the past, and are the measurement's own.
spec fn can_pair_up(m: Measurement, window: Window, a: Clicks, b: Clicks, end: Place) -> Bool {
  m.is_sound()
    and m.delay == window.delay
    and m.width == window.width
    and a.added.is_prefix_of(m.a.clicks)
    and b.added.is_prefix_of(m.b.clicks)
    and end.is_behind(m)
    and place_of(a, b, end.time).is_settled(m)
}

// How many of A's clicks between two positions have this outcome.
spec fn outcomes_in(m: Measurement, kind: Int, from: Int, to: Int) -> Int {
  range_list(from, to).count(i => m.outcome(i) == kind)
}

spec fn has_added_pairs(
  counts: Counts,
  earlier: Counts,
  m: Measurement,
  from: Int,
  to: Int,
) -> Bool {
  every x in 0..4 {
    every y in 0..4 {
      counts.pairs[x][y] - earlier.pairs[x][y] == outcomes_in(m, 4 * x + y, from, to)
    }
  }
}

proof fn tallies_outcomes(m: Measurement, outcomes: [u8], first: Int, count: Int) {
  require 0 <= count <= outcomes.size, every k in 0..count { outcomes[k] == m.outcome(first + k) }
  decreases count
  claim every kind in 0..16 {
    merge.times_in(outcomes, kind, 0, count) == outcomes_in(m, kind, first, first + count)
  }

  if count > 0 { tallies_outcomes(m, outcomes, first, count - 1) }
}

proof fn outcomes_add_up(m: Measurement, from: Int, middle: Int, to: Int) {
  require from <= middle <= to
  claim every kind in 0..16 {
    outcomes_in(m, kind, from, to)
      == outcomes_in(m, kind, from, middle) + outcomes_in(m, kind, middle, to)
  }
}

// The pairs that are in the past are those of the clicks that have been dealt with.
proof fn pairs_so_far(m: Measurement, place: Place, kind: Int) {
  require m.is_sound(), place.is_settled(m), place.is_drained(m), 0 <= kind < 16
  claim m.pairs_before(place.time, kind) == outcomes_in(m, kind, 0, place.a)

  partners_are_waiting(m, place.a, place.b, m.a.clicks.size)
  prove every i in 0..m.a.clicks.size {
    m.is_paired_before(i, place.time) == (i < place.a and m.partner(i) is not none)
  }

  count_same(
    range_list(0, place.a),
    i => m.is_paired_before(i, place.time) and m.outcome(i) == kind,
    i => m.outcome(i) == kind,
  )
  count_range(
    range_list(place.a, m.a.clicks.size),
    i => m.is_paired_before(i, place.time) and m.outcome(i) == kind,
  )
}

proof fn counts_usable_time(m: Measurement, from: Int, until: Int) {
  require m.start <= from <= until
  decreases until - from
  claim if m.is_all_usable(from, until) {
    m.usable_time(until) == m.usable_time(from) + (until - from)
  }

  claim if m.is_all_lost(from, until) { m.usable_time(until) == m.usable_time(from) }

  if from < until { counts_usable_time(m, from, until - 1) }
}

// The clicks from `first` up to `end` are those of a usable stretch of time.
proof fn counts_usable_clicks(
  m: Measurement,
  clicks: [Tag],
  delay: Int,
  from: Int,
  until: Int,
  first: Int,
  end: Int,
) {
  require m.is_all_usable(from, until), 0 <= first <= end, from <= until
  require every k, click in clicks { (from <= click.time - delay < until) == (first <= k < end) }
  decreases clicks.size
  claim m.usable_clicks(clicks, delay, until) - m.usable_clicks(clicks, delay, from)
    == min(end, clicks.size) - min(first, clicks.size)

  if clicks.size > 0 {
    counts_usable_clicks(m, clicks[..clicks.size - 1], delay, from, until, first, end)
  }
}

// Like can_reach, once what came before the start has been dropped.
spec fn is_ready(m: Measurement, matcher: Matcher, a: Track, b: Track, until: Int) -> Bool {
  matcher.is_in(m, a, b)
    and a.has_all_before(m.a, until)
    and b.has_all_before(m.b, until + m.delay)
    and place_of(a.clicks, b.clicks, matcher.now).is_settled(m)
    and place_of(a.clicks, b.clicks, matcher.now).is_drained(m)
}

proof fn skips_to_start(
  m: Measurement,
  matcher: Matcher,
  old_a: Track,
  old_b: Track,
  a: Track,
  b: Track,
  until: Int,
) {
  require matcher.can_reach(m, old_a, old_b, until), matcher.now == matcher.start
  require a.is_on_from(old_a), a.passed_clicks(old_a, m.start), a.passed_notices(old_a, m.start)
  require b.is_on_from(old_b),
    b.passed_clicks(old_b, m.start + m.delay),
    b.passed_notices(old_b, m.start + m.delay)
  claim matcher.is_in(m, a, b) and (until <= m.start or is_ready(m, matcher, a, b, until))

  if until > m.start {
    skips_to_gap(
      m,
      place_of(old_a.clicks, old_b.clicks, m.start),
      place_of(a.clicks, b.clicks, m.start),
    )
  }
}

pub proof fn lost_time_adds_nothing(m: Measurement, counts: Counts, from: Int, until: Int) {
  require m.start <= from <= until, m.is_all_lost(from, until)
  claim counts.have_added(counts, m, from, until)

  counts_usable_time(m, from, until)
  prove every i in 0..m.a.clicks.size {
    m.is_paired_before(i, until) == m.is_paired_before(i, from)
  }
}

pub proof fn starts_from_zero(m: Measurement) { claim Counts {}.are_totals(m, m.start) }
