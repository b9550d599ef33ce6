// Moves each of a station's clicks by its detector's offset, and puts them back in order.
//
// One detector's clicks are still in order, so they wait in a queue of their own, and the earliest
// of all is at the front of some queue. That takes as long for each click however crowded they are.
import ./clicks { Ranks }
import ./offsets { Offsets, max_offset }
import ./wire { Detector, Time, detector_count }

// A click's key holds its new time, its offset and its detector, and sorts by those. Of two clicks
// that share a new time, the station first sent the one with the smaller offset, or if those are
// equal, the one with the lower detector.
type Key = Int where it < no_key

const no_key = 1 << 62
const keys_per_pico = 1 << 23

// The keys before `first` have been taken.
data Queue { keys: List<Key> = [], first: Size = 0 }

pub type Sorter {
  pub readonly offsets: Offsets,
  epoch: Time = 0,  // The keys' times are counted from here.
  queues: [Queue; detector_count] = [Queue {}, Queue {}, Queue {}, Queue {}],
}

pub fn Sorter.new(offsets: Offsets) -> Sorter { Sorter { offsets } }

// Takes the clicks that the station sent next. After a long silence, the earlier ones have to be
// taken out first, or their keys wouldn't fit.
pub fn Sorter.add(edit self, burst: Ranks) {
  for edit queue in @queues { queue.move_on(burst.epoch - @epoch) }
  @epoch = burst.epoch

  for rank in burst.ranks[..burst.count] {
    detector = wire.detector_of(rank)
    offset = @offsets[detector]
    time = wire.counter_of(rank) - offset
    @queues[detector].keys.push(time * keys_per_pico + 4 * (offset + max_offset) + detector)
  }
}

// Counts its times from an epoch that's this much later, and reuses the room of the taken keys.
fn Queue.move_on(edit self, elapsed: i128) {
  if elapsed == 0 and 2 * @first <= @keys.size { return }
  @keys.remove_range(0, @first)
  @first = 0
  for edit key in @keys { key = Key(key - elapsed * keys_per_pico) }
}

inline fn Queue.front(self) -> Int {
  if @first < @keys.size { @keys[@first] } else { no_key }
}

// Removes the click with the earliest new time, if that's before `until`.
pub inline fn Sorter.take_before(edit self, until: i128) -> (i128, Detector)? {
  fronts = [@queues[0].front(), @queues[1].front(), @queues[2].front(), @queues[3].front()]
  key = min(min(fronts[0], fronts[1]), min(fronts[2], fronts[3]))
  time = @epoch + key.floor_div(keys_per_pico)
  if key == no_key or time >= until { return none }
  detector = Detector(key.floor_mod(4))
  @queues[detector].first += 1
  (time, detector)
}
