// The terms in which claims describe a track.
part of track

// All that has arrived, including what has been dealt with.
pub spec fn Track.run(self) -> Run { Run { clicks: @clicks.added, notices: @notices } }

// How many clicks and notices have been dealt with.
pub spec data Passed { clicks: Int, notices: Int }

pub spec fn Track.passed(self) -> Passed {
  Passed { clicks: @clicks.passed(), notices: @notices.size - @edges.size }
}

pub spec fn Track.past(self) -> Run {
  Run { clicks: @clicks.added[..@passed().clicks], notices: @notices[..@passed().notices] }
}

// Whether it has the first of a run's clicks and notices, and has passed no notice after `now`.
pub spec fn Track.is_part_of(self, run: Run, now: Int) -> Bool {
  @clicks.added.is_prefix_of(run.clicks)
    and @notices.is_prefix_of(run.notices)
    and every k in 0..@passed().notices { @notices[k].time <= now }
}

pub spec fn Track.has_all_before(self, run: Run, time: Int) -> Bool {
  has_all_before(@clicks.added, run.clicks, time) and has_all_before(@notices, run.notices, time)
}

// Whether the whole run could turn out to be this one.
pub spec fn Track.may_become(self, run: Run) -> Bool {
  @has_all_before(run, @known_until) and if @has_ended { run == @run() }
}

// Whether all that it has dealt with came by this time.
pub spec fn Track.has_passed_only(self, time: Int) -> Bool {
  (every k in 0..@passed().clicks { @clicks.added[k].time < time })
    and every k in 0..@passed().notices { @notices[k].time <= time }
}

pub spec fn Track.holds_none_before(self, time: Int) -> Bool {
  (every k in @passed().clicks..@clicks.added.size { @clicks.added[k].time >= time })
    and every k in @passed().notices..@notices.size { @notices[k].time >= time }
}

// Whether what it has dealt with is just what came before this time, and no more of that can come.
pub spec fn Track.has_skipped(self, time: Int) -> Bool {
  (every k in 0..@passed().clicks { @clicks.added[k].time < time })
    and (every k in 0..@passed().notices { @notices[k].time < time })
    and @holds_none_before(time)
    and (@has_ended or time <= @known_until)
}

// Whether it differs from an earlier state only by what has arrived since, which was in order.
pub spec fn Track.extends(self, earlier: Track) -> Bool {
  @passed() == earlier.passed()
    and @known_until >= earlier.known_until
    and earlier.has_all_before(@run(), earlier.known_until)
    and if earlier.has_ended { @has_ended and @run() == earlier.run() }
}

// Whether it differs from an earlier state only by having dealt with more.
pub spec fn Track.is_on_from(self, earlier: Track) -> Bool {
  @run() == earlier.run()
    and @known_until == earlier.known_until
    and @has_ended == earlier.has_ended
    and @passed().clicks >= earlier.passed().clicks
    and @passed().notices >= earlier.passed().notices
}

// Whether the clicks that it has dealt with since an earlier state are just those before a time.
pub spec fn Track.passed_clicks(self, earlier: Track, time: Int) -> Bool {
  not in_order(@clicks.added) or every k, click in @clicks.added {
    if k >= earlier.passed().clicks { (click.time < time) == (k < @passed().clicks) }
  }
}

// The same for the notices up to a time, including that time.
pub spec fn Track.passed_notices(self, earlier: Track, time: Int) -> Bool {
  not in_order(@notices) or every k, notice in @notices {
    if k >= earlier.passed().notices { (notice.time <= time) == (k < @passed().notices) }
  }
}

// Whether just these events have arrived.
pub spec fn Track.has_got(self, tags: [Tag]) -> Bool {
  @run() == run_in(tags) and @has_ended == @notices.any(notice => notice.code == 2)
}

// Once its edges up to `now` are passed, a track knows whether its station was recording.
pub proof fn knows_recording(earlier: Track, track: Track, run: Run, now: Int, until: Int) {
  require run.is_in_order(), earlier.is_part_of(run, now), earlier.has_all_before(run, until)
  require track.is_on_from(earlier), track.passed_notices(earlier, now)
  require if track.edges.first() is some(edge) { until <= edge.time }
  claim track.is_part_of(run, now)
  claim every time in now..until { was_recording(run.notices, time) == track.is_recording }

  prove in_order(track.notices)
}
