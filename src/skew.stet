// Writes a simulated station's events by a clock that drifts.
//
// A slow clock gives some events the same time. So a click is held back until time has moved on,
// since the format may want another before it, or a loss may begin in its picosecond.
import ./drift { Parts }
import ./encoder { Encoder }
import ./wire { Detector, Event, Kind, Time, detector_count }

// The rate moves evenly from `first` to `last` in the course of the run.
pub data Ramp { first: Parts, last: Parts, duration: Int }

// What the clock shows at a true time, rounded down.
fn Ramp.shown_at(self, time: Int) -> Time {
  // This is change * square / span, in two steps so that it fits.
  (change, square, span) = (@last - @first, i128(time) * time, 2 * @duration)
  ramped = change * (square / span) + (change * (square % span)).floor_div(span)
  Time(time + (i128(time) * @first + ramped).floor_div(drift.whole))
}

pub type Skew {
  ramp: Ramp,
  now: Time = 0,
  has_clicked: [Bool; detector_count] = [false; detector_count],  // Now, and it isn't written yet.
  lost_since: Time = 0,
}

pub fn Skew.new(ramp: Ramp) -> Skew { Skew { ramp } }

pub fn Skew.add(edit self, edit encoder: Encoder, true_time: Int, kind: Kind) {
  time = @ramp.shown_at(true_time)
  @move_to(edit encoder, if kind is :resume { max(time, @lost_since + 1) } else { time })
  if kind is :click(detector) {
    // An earlier one is in a loss that was made to last 1 ps.
    if time == @now { @has_clicked[detector] = true }
    return
  }

  if kind is :loss { @lost_since = @now }
  @has_clicked.fill(false)
  encoder.add(Event { time: @now, kind })
}

// Reports the rollovers up to a true time.
pub fn Skew.reach(edit self, edit encoder: Encoder, true_time: Int) {
  @move_to(edit encoder, @ramp.shown_at(true_time))
  encoder.reach(@now)
}

fn Skew.move_to(edit self, edit encoder: Encoder, time: Time) {
  if time <= @now { return }
  for detector, has_clicked in @has_clicked {
    if has_clicked {
      encoder.add(Event { time: @now, kind: :click(Detector(detector)) })
    }
  }

  @has_clicked.fill(false)
  @now = time
}
