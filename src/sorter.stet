// Moves each of a station's clicks by its detector's offset, and puts them back in order.
//
// One detector's clicks are still in order, so they wait in a queue of their own, and the earliest
// of all is at the front of some queue. That takes as long for each click however crowded they are.
import ./offsets { Offsets }
import ./wire { Detector, detector_count }

// A click's *key* is four times its new time, plus its detector's *turn*, which settles ties. Of
// two clicks that share a new time, the station first sent the one with the smaller offset, or if
// those are equal, the one with the lower detector.
type Turn = Int where 0 <= it < detector_count

pub type Sorter {
  pub readonly offsets: Offsets,
  turns: [Turn; detector_count],          // By detector.
  detectors: [Detector; detector_count],  // By turn.
  queues: [Deque<i128>; detector_count],  // Of keys, by turn.
}

pub fn Sorter.new(offsets: Offsets) -> Sorter {
  var detectors: [Detector; detector_count] = [0, 1, 2, 3]
  detectors.sort_by(detector => offsets[detector])
  var turns: [Turn; detector_count] = [0; detector_count]
  for turn, detector in detectors { turns[detector] = turn }
  Sorter { offsets, turns, detectors, queues: [Deque(), Deque(), Deque(), Deque()] }
}

// Takes the click that the station sent next, with the time that it was stamped.
pub inline fn Sorter.add(edit self, time: i128, detector: Detector) {
  turn = @turns[detector]
  @queues[turn].push_back(4 * (time - @offsets[detector]) + turn)
}

// Removes the click with the earliest new time, if that's before this one.
pub inline fn Sorter.take_before(edit self, time: i128) -> (i128, Detector)? {
  limit = 4 * time
  var key = limit
  for queue in @queues {
    if queue.first() is some(first) { key = min(key, first) }
  }

  if key == limit { return none }
  turn = Int(key & 3)
  @queues[turn].pop_front()
  (key >> 2, @detectors[turn])
}
