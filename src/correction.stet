// What correcting B's run for a drift means. Only claims use this.
part proofs/correction

import ./clock { DriftClock, runs_evenly }
import ./reading { Run, Tag, in_order }

// Each clock takes over from the one before it. The raw times before `start` were skipped.
pub spec data Correction { clocks: List<DriftClock>, start: Int }

pub spec fn time_by(clocks: [DriftClock], raw: Int) -> Int {
  latest = clocks.last() else return raw
  if raw >= latest.from { latest.shows(raw) } else { time_by(clocks[..clocks.size - 1], raw) }
}

// Whether each clock starts from the time that the ones before it had reached.
pub spec fn are_joined(clocks: [DriftClock]) -> Bool {
  latest = clocks.last() else return true
  earlier = clocks[..clocks.size - 1]
  latest.time == time_by(earlier, latest.from) and are_joined(earlier)
}

pub spec fn Correction.time(self, raw: Int) -> Int { time_by(@clocks, raw) }

pub spec fn Correction.click(self, click: Tag) -> Tag { Tag { ..click, time: @time(click.time) } }

// A loss lasts at least 1 ps, and the notices after it keep their order.
pub spec fn Correction.notice_time(self, notices: [Tag], k: Int) -> Int {
  require 0 <= k < notices.size
  decreases k

  time = @time(notices[k].time)
  if k == 0 or notices[k - 1].time < @start { return time }
  shortest = @time(notices[k - 1].time) + Int(notices[k].code == 0)
  max(max(time, shortest), @notice_time(notices, k - 1))
}

pub spec fn Correction.notice(self, notices: [Tag], k: Int) -> Tag {
  require 0 <= k < notices.size

  Tag { time: @notice_time(notices, k), code: notices[k].code }
}

pub spec fn Correction.of(self, run: Run) -> Run {
  Run {
    clicks: run.clicks.map(click => @click(click)),
    notices: range_list(0, run.notices.size).map(k => @notice(run.notices, k)),
  }
}

// B's corrected clock never runs backward.
pub proof fn never_runs_backward(clocks: [DriftClock], raw: Int, later: Int) {
  require are_joined(clocks), raw <= later
  decreases later - raw
  claim time_by(clocks, raw) <= time_by(clocks, later)

  if raw < later {
    never_runs_backward(clocks, raw, later - 1)
    never_jumps(clocks, later - 1)
  }
}

// Nor does it jump. Rounding can make a picosecond last for none or for two, but that's all.
pub proof fn never_jumps(clocks: [DriftClock], raw: Int) {
  require are_joined(clocks)
  decreases clocks.size
  claim 0 <= time_by(clocks, raw + 1) - time_by(clocks, raw) <= 2

  latest = clocks.last() else return
  never_jumps(clocks[..clocks.size - 1], raw)
  runs_evenly(latest, max(raw, latest.from), max(raw + 1, latest.from))
}

// The clicks keep their order, and so do the notices.
pub proof fn keeps_order(correction: Correction, run: Run) {
  require are_joined(correction.clocks), run.is_in_order()
  claim correction.of(run).is_in_order()

  prove every later in 0..run.clicks.size {
    every earlier in 0..later {
      correction.time(run.clicks[earlier].time) <= correction.time(run.clicks[later].time)
    }
  } by {
    never_runs_backward(correction.clocks, run.clicks[earlier].time, run.clicks[later].time)
  }

  prove every later in 0..run.notices.size {
    every earlier in 0..later {
      correction.notice_time(run.notices, earlier) <= correction.notice_time(run.notices, later)
    }
  } by {
    notices_keep_order(correction, run.notices, earlier, later)
  }
}

// A notice is at its corrected time or 1 ps later, and no loss is corrected away: recording resumes
// only after the loss's own corrected time.
pub proof fn keeps_notices(correction: Correction, notices: [Tag], k: Int) {
  require are_joined(correction.clocks), in_order(notices), 0 <= k < notices.size
  decreases k

  time = correction.notice_time(notices, k)
  claim 0 <= time - correction.time(notices[k].time) <= 1
  claim if k > 0 and notices[k].code == 0 and notices[k - 1].time >= correction.start {
    time > correction.time(notices[k - 1].time)
  }

  if k > 0 {
    keeps_notices(correction, notices, k - 1)
    never_runs_backward(correction.clocks, notices[k - 1].time, notices[k].time)
  }
}
