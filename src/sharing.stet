// Lets other cores do the work of a session's `feed` and `catch_up`, once the delay is known,
// unless times have to be shifted or corrected. A Board hands that work out.
part of session

pub fn Session.can_be_shared(self) -> Bool {
  @stage is :matching(_)
    and @a.shifter is none
    and @b.shifter is none
    and @b.corrector is none
    and not @a.intake.is_holding_back()
    and not @b.intake.is_holding_back()
    and not @a.track.has_ended
    and not @b.track.has_ended
}

// Like feed, but returns false and does nothing if the piece doesn't fit.
pub fn Session.join(edit self, side: Side, take piece: Piece) -> Bool {
  claim @has_read(old self, side, if result { piece.bytes } else { [] }) and @is_open(side)

  edit station = if side is :a { @a } else { @b }
  station.join(piece)
}

// Some of the measurement's time, which can be counted apart from the rest.
pub type Stretch { matcher: Matcher, a: Track, b: Track, until: i128, marks: Marks }
  claim @matcher.counts == Counts {} and @matcher.now <= @until

pub spec fn Stretch.is_part_of(self, m: Measurement) -> Bool {
  @matcher.now == @until or @matcher.can_reach(m, @a, @b, @until)
}

// A stretch's own counts, at each mark and at its end.
pub type Tally { from: i128, until: i128, at_marks: List<(i128, Counts)>, counts: Counts }

pub spec fn Tally.is_right_for(self, m: Measurement) -> Bool {
  @counts.have_added(Counts {}, m, @from, @until)
}

// This bounds the running totals in a Tally. Its other marks are at most two for each click or
// notice.
const max_marks_in_stretch = 256

// Takes nearly all that catch_up would count. Returns none if it can't, because the window is too
// crowded or the running totals are too many. Each stretch's Tally has to be added, in order,
// before catch_up is next called.
pub fn Session.take_stretch(edit self) -> Stretch? {
  claim if @stage is :matching(matcher) and result is some(stretch) {
    every m: Measurement {
      if may_measure(m, matcher, @a.track, @b.track) { stretch.is_part_of(m) }
    }
  }

  :matching(matcher) = edit @stage else return none
  matcher.advance(edit @a.track, edit @b.track, matcher.now)
  until = try matcher.quiet_time(@a.track, @b.track)
  if @reporter.progress_interval is some(interval)
      and (until - matcher.now) / interval > max_marks_in_stretch {
    return none
  }

  // If no time is taken, clicks that are waiting for partners have to stay.
  if until == matcher.now {
    return Stretch {
      matcher: matcher.idle(),
      a: Track.new(),
      b: Track.new(),
      until,
      marks: @reporter.marks(),
    }
  }

  (part, a, b) = matcher.hand_over(edit @a.track, edit @b.track, until)
  Stretch { matcher: part, a, b, until, marks: @reporter.marks() }
}

// The memory that a stretch's clicks were in, to be used again.
pub data Spare { a: Clicks = Clicks.new(), b: Clicks = Clicks.new() }

pub fn Stretch.count(take self) -> (Tally, Spare) {
  claim result.0.from == @matcher.now and result.0.until == @until
  claim every m: Measurement {
    if @is_part_of(m) { result.0.is_right_for(m) }
  }

  var at_marks = List<(i128, Counts)>()
  from = @matcher.now
  advance(
    edit @matcher,
    edit @a,
    edit @b,
    @until,
    @marks,
    (mark, counts) => at_marks.push((mark, counts)),
  )
  (
    Tally { from, until: @until, at_marks, counts: @matcher.counts },
    Spare { a: take @a.clicks, b: take @b.clicks },
  )
}

pub fn Session.add<E>(edit self, tally: Tally, tell: fn(News) fails E) {
  :matching(matcher) = edit @stage else panic("only a session that's matching has stretches")
  for (mark, counts) in tally.at_marks {
    var totals = copy matcher.counts
    totals.add(counts)
    @reporter.note(mark, totals, tell)
  }

  matcher.add(tally.counts, tally.from, tally.until)
  @tallies = proof_only(@tallies + [tally])
}
