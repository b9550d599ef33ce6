// Why moving events a few at a time, while the rate changes, corrects the whole run.
part of corrector

spec fn Corrector.has_moved_clicks(self, track: Track, until: Int) -> Bool {
  track.clicks.added.size == @raw.passed().clicks and every k, click in track.clicks.added {
    click == @correction.click(@raw.clicks.added[k])
      and @raw.clicks.added[k].time <= max(until, @start)
  }
}

spec fn Corrector.has_moved_notices(self, track: Track, until: Int) -> Bool {
  (notices, count) = (@raw.notices, track.notices.size)
  count == @raw.passed().notices
    and (every k, notice in track.notices {
      notice == @correction.notice(notices, k) and notices[k].time <= max(until, @start)
    })
    and (every k in count..notices.size { notices[k].time >= @start })
    and (@last_notice is not none) == (count > 0 and notices[count - 1].time >= @start)
    and if @last_notice is some(last) {
      last.exact == @correction.time(notices[count - 1].time)
        and last.time == track.notices[count - 1].time
    }
}

// Whether just these clicks have been added since an earlier state, at the times that a clock
// shows.
spec fn has_added(corrected: Clicks, earlier: Clicks, raw: [Tag], clock: DriftClock) -> Bool {
  corrected.passed() == earlier.passed()
    and corrected.added
      == earlier.added + raw.map(click => Tag { ..click, time: clock.shows(click.time) })
    and every click in raw { click.time >= clock.from }
}

spec fn is_corrected(ranks: [u32], clock: DriftClock, start: Int, k: Int, corrected: u32) -> Bool {
  require 0 <= k < ranks.size

  elapsed = Int(ranks[k] / 16) - Int(ranks[0] / 16)
  elapsed >= 0
    and corrected % 16 == ranks[k] % 16
    and corrected / 16 - start == clock.shows(clock.from + elapsed) - clock.time
}

// A new clock doesn't change the notices that came by its start.
proof fn keeps_the_past(correction: Correction, clock: DriftClock, notices: [Tag], count: Int) {
  require clock.shows(clock.from) == correction.time(clock.from), 0 <= count <= notices.size
  require every k in 0..count { notices[k].time <= clock.from }
  decreases count

  changed = Correction { ..correction, clocks: correction.clocks + [clock] }
  claim every k in 0..count {
    changed.notice_time(notices, k) == correction.notice_time(notices, k)
  }

  if count > 0 { keeps_the_past(correction, clock, notices, count - 1) }
}

// What was skipped is still before the start once that's corrected too.
proof fn skips_alike(correction: Correction, past: Run, notices: [Tag]) {
  require are_joined(correction.clocks), past.notices.is_prefix_of(notices)
  require every tag in past.clicks { tag.time < correction.start }
  require every tag in past.notices { tag.time < correction.start }

  last = correction.time(correction.start - 1)
  claim every tag in past.clicks { correction.time(tag.time) <= last } by {
    never_runs_backward(correction.clocks, tag.time, correction.start - 1)
  }

  claim every tag in past.notices { correction.time(tag.time) <= last } by {
    never_runs_backward(correction.clocks, tag.time, correction.start - 1)
  }
}

// What's moved next isn't before the time that had been reached.
proof fn comes_later(earlier: Corrector, earlier_track: Track, corrector: Corrector, track: Track) {
  require earlier.has_filled(earlier_track), corrector.has_filled(track)
  require corrector.raw.is_on_from(earlier.raw), corrector.correction == earlier.correction
  require earlier.until <= corrector.until, track.passed() == earlier_track.passed()
  require track.has_ended or not earlier_track.has_ended
  claim track.extends(earlier_track)

  (raw, clocks) = (earlier.raw, earlier.correction.clocks)
  never_runs_backward(clocks, earlier.until, corrector.until)
  prove every k in earlier_track.clicks.added.size..track.clicks.added.size {
    track.clicks.added[k].time >= earlier_track.known_until
  } by {
    never_runs_backward(clocks, earlier.until, raw.clicks.added[k].time)
  }

  prove every k in earlier_track.notices.size..track.notices.size {
    track.notices[k].time >= earlier_track.known_until
  } by {
    never_runs_backward(clocks, earlier.until, raw.notices[k].time)
  }
}

// Events that arrive later don't change how the earlier ones are corrected.
pub proof fn stays_filled(corrector: Corrector, track: Track) {
  require corrector.has_filled(track)
  claim every raw: Track {
    if raw.extends(corrector.raw) { Corrector { ..corrector, raw }.has_filled(track) }
  } by {
    ignores_later_notices(
      corrector.correction, corrector.raw.notices, raw.notices, track.notices.size,
    )
  }
}

// A notice's corrected time depends only on the notices up to it.
proof fn ignores_later_notices(correction: Correction, notices: [Tag], all: [Tag], count: Int) {
  require notices.is_prefix_of(all), 0 <= count <= notices.size
  decreases count
  claim every k in 0..count {
    correction.notice_time(all, k) == correction.notice_time(notices, k)
  }

  if count > 0 { ignores_later_notices(correction, notices, all, count - 1) }
}
