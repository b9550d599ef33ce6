// Why a session's counts stay right as its streams arrive.
part of session

proof fn starts_right(matcher: Matcher, a: Track, b: Track, tallies: [Tally]) {
  require matcher.now == matcher.start, matcher.time_owed == 0, matcher.counts == Counts {}
  require a.has_passed_only(matcher.start), b.has_passed_only(matcher.start + matcher.window.delay)
  claim every m: Measurement {
    if may_measure(m, matcher, a, b) { is_right(m, matcher, a, b, tallies) }
  }
}

// Once both runs have ended, they can be only one measurement, and nothing later is usable.
proof fn has_counted_all(session: Session, matcher: Matcher) {
  m = session.measurement(matcher)
  a = session.a.track
  b = session.b.track
  counted = matcher.now - matcher.time_owed

  require a.has_ended,
    b.has_ended,
    counted >= a.known_until,
    counted >= matcher.start,
    matcher.window.width == session.width

  claim may_measure(m, matcher, a, b)
  claim every until: i128 {
    if until >= counted { Counts {}.have_added(Counts {}, m, counted, until) }
  } by {
    lost_time_adds_nothing(m, Counts {}, counted, until)
  }
}
