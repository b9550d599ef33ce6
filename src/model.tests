// The rules of matching, written slowly and plainly. It looks at each picosecond in turn, so it's
// only for very short runs.
import ./matcher { Counts }
import ./wire { Event }

fn was_recording(run: [Event], time: Int) -> Bool {
  latest_notice = run.last_where(event => event.time <= time and event.kind is not :click(_))
  time >= 0 and (latest_notice is none or latest_notice?.kind == :resume)
}

// Each usable click's time on A's clock, and its detector.
fn usable_clicks(run: [Event], delay: Int, usable: Set<Int>) -> List<(Int, Int)> {
  var clicks = List<(Int, Int)>()
  for event in run {
    time = Int(event.time) - delay
    if event.kind is :click(detector) and usable.has(time) { clicks.push((time, detector)) }
  }

  clicks
}

// Nothing counts until each station's own clock has reached `start`.
pub fn expected_counts(a: [Event], b: [Event], delay: Int, width: Int, start: Int = 0) -> Counts {
  var usable = Set<Int>()
  for time in 0..Int(a[a.size - 1].time) {
    if time < start or time + delay < start { continue }
    if was_recording(a, time) and was_recording(b, time + delay) { usable.add(time) }
  }

  a_clicks = usable_clicks(a, 0, usable)
  var free = usable_clicks(b, delay, usable)
  var counts = Counts {
    usable_time: usable.size,
    usable_a_clicks: a_clicks.size,
    usable_b_clicks: free.size,
  }

  for (a_time, a_detector) in a_clicks {
    partner = free.find_where(((b_time, _)) => {
      (b_time - a_time).abs() <= width
        and every time in min(a_time, b_time)..max(a_time, b_time) { usable.has(time) }
    })

    if partner is some(at) { counts.pairs[a_detector][free.remove(at).1] += 1 }
  }

  counts
}
