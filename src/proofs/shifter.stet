// Why moving events a few at a time shifts the whole run.
part of shifter

spec fn has_released(sorter: Sorter, shifted: Clicks, earliest: Int, until: Int) -> Bool {
  shifted.added == from_start(sorter.taken, earliest)
    and every click in sorter.taken { click.time < until }
}

proof fn keeps_order(clicks: [Tag], earliest: Int) {
  require in_order(clicks)
  decreases clicks.size
  claim in_order(from_start(clicks, earliest))
  claim every click in from_start(clicks, earliest) {
    clicks.last() is some(last) and click.time <= max(last.time, 0)
  }

  if clicks.size > 0 { keeps_order(clicks[..clicks.size - 1], earliest) }
}

// What's still waiting at the end has moved out of the run.
proof fn has_taken_all(sorter: Sorter, end: Int) {
  require sorter.holds_none_before(end + 1), every click in sorter.taken { click.time <= end }
  claim sorter.taken == all_moved(sorter.offsets, sorter.sent).filter(click => click.time <= end)

  filter_all(sorter.taken, click => click.time <= end)
  filter_none(sorter.waiting, click => click.time <= end)
}

// Events that arrive later don't change what has been moved.
pub proof fn stays_shifted(shifter: Shifter, track: Track) {
  require shifter.has_filled(track)
  claim every raw: Track {
    if raw.extends(shifter.raw)
        and (not shifter.raw.has_ended or raw.known_until == shifter.raw.known_until) {
      Shifter { ..shifter, raw }.has_filled(track)
    }
  }
}
