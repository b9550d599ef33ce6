// What correcting B's run for a drift means. Only claims use this.
import ./clock { DriftClock, runs_evenly }
import ./reading { Run, Tag, in_order }

// Each clock takes over from the one before it. The raw times before `start` were skipped.
pub spec data Correction { clocks: List<DriftClock>, start: Int }

pub spec fn time_by(clocks: [DriftClock], raw: Int) -> Int {
  latest = clocks.last() else return raw
  if raw >= latest.from { latest.shows(raw) } else { time_by(clocks[..clocks.size - 1], raw) }
}

// Whether each clock starts from the time that the ones before it had reached.
pub spec fn are_joined(clocks: [DriftClock]) -> Bool {
  latest = clocks.last() else return true
  earlier = clocks[..clocks.size - 1]
  latest.time == time_by(earlier, latest.from) and are_joined(earlier)
}

pub spec fn Correction.time(self, raw: Int) -> Int { time_by(@clocks, raw) }

pub spec fn Correction.click(self, click: Tag) -> Tag { Tag { ..click, time: @time(click.time) } }

// A loss lasts at least 1 ps, and the notices after it keep their order.
pub spec fn Correction.notice_time(self, notices: [Tag], k: Int) -> Int {
  require 0 <= k < notices.size
  decreases k

  time = @time(notices[k].time)
  if k == 0 or notices[k - 1].time < @start { return time }
  shortest = @time(notices[k - 1].time) + Int(notices[k].code == 0)
  max(max(time, shortest), @notice_time(notices, k - 1))
}

pub spec fn Correction.notice(self, notices: [Tag], k: Int) -> Tag {
  require 0 <= k < notices.size

  Tag { time: @notice_time(notices, k), code: notices[k].code }
}

pub spec fn Correction.of(self, run: Run) -> Run {
  Run {
    clicks: run.clicks.map(click => @click(click)),
    notices: range_list(0, run.notices.size).map(k => @notice(run.notices, k)),
  }
}
