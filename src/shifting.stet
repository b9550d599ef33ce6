// What subtracting the detectors' offsets from a run means. Only claims use this.
import ./offsets { Offsets }
import ./reading { Run, Tag, are_as_sent, in_order }

pub spec data Shifting { offsets: Offsets, earliest: Int }

// The notices stay as they are, and clicks that move out of the run are left out.
pub spec fn Shifting.of(self, run: Run, end: Int) -> Run {
  clicks = all_moved(@offsets, run.clicks).filter(click => click.time <= end)
  Run { ..run, clicks: from_start(clicks, @earliest) }
}

// Any from `earliest` up to 0 are put at 0, where a correction for drift would round them to.
pub spec fn from_start(clicks: [Tag], earliest: Int) -> [Tag] {
  clicks
    .filter(click => click.time >= earliest)
    .map(click => Tag { ..click, time: max(click.time, 0) })
}

// Each click in turn goes after all those whose new times are no later than its own.
pub spec fn all_moved(offsets: Offsets, clicks: [Tag]) -> [Tag] {
  last = clicks.last() else return []
  with_click(all_moved(offsets, clicks[..clicks.size - 1]), moved(offsets, last))
}

pub spec fn moved(offsets: Offsets, click: Tag) -> Tag {
  click.later_by(-offset_of(offsets, click))
}

pub spec fn offset_of(offsets: Offsets, click: Tag) -> Int {
  if click.is_click() { offsets[click.code - 4] } else { 0 }
}

pub spec fn with_click(clicks: [Tag], click: Tag) -> [Tag] {
  at = place_for(clicks, click.time)
  clicks[..at] + [click] + clicks[at..]
}

pub spec fn place_for(clicks: [Tag], time: Int) -> Int {
  claim 0 <= result <= clicks.size and (result == 0 or clicks[result - 1].time <= time)
  claim every k in result..clicks.size { clicks[k].time > time }

  last = clicks.last() else return 0
  if last.time <= time { clicks.size } else { place_for(clicks[..clicks.size - 1], time) }
}

// Each click moves by exactly its own detector's offset, and none is lost or repeated.
pub proof fn moves_each_click(offsets: Offsets, clicks: [Tag]) {
  decreases clicks.size
  claim is_permutation(all_moved(offsets, clicks), clicks.map(click => moved(offsets, click)))

  if clicks.size > 0 { moves_each_click(offsets, clicks[..clicks.size - 1]) }
}

pub spec fn unmoved(offsets: Offsets, click: Tag) -> Tag {
  click.later_by(offset_of(offsets, click))
}

// Whether they're in order of their new times, and those that share one are as they were sent.
pub spec fn in_new_order(offsets: Offsets, clicks: [Tag]) -> Bool {
  in_order(clicks) and every later in 0..clicks.size {
    every earlier in 0..later {
      clicks[earlier].time < clicks[later].time
        or unmoved(offsets, clicks[earlier]).is_before(unmoved(offsets, clicks[later]))
    }
  }
}

pub proof fn sorts_clicks(offsets: Offsets, clicks: [Tag]) {
  require are_as_sent(clicks)
  decreases clicks.size
  claim in_new_order(offsets, all_moved(offsets, clicks))
  claim every click in all_moved(offsets, clicks) {
    click.is_click() and clicks.last() is some(last) and not last.is_before(unmoved(offsets, click))
  }

  if clicks.size > 0 { sorts_clicks(offsets, clicks[..clicks.size - 1]) }
}
