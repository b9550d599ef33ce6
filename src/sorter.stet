// Moves each of a station's clicks by its detector's offset, and puts them back in order.
//
// One detector's clicks are still in order, so they wait in a queue of their own, and the earliest
// of all is at the front of some queue. That takes as long for each click however crowded they are.
part proofs/sorter

import ./clicks { Ranks }
import ./offsets { Offsets, max_offset }
import ./reading { Tag, are_as_sent, in_order, tag_at }
import ./shifting { all_moved, in_new_order, moved, offset_of, place_for, sorts_clicks, with_click }
import ./wire { Detector, Time, detector_count }

// A click's key holds its new time, its offset and its detector, and sorts by those. Of two clicks
// that share a new time, the station first sent the one with the smaller offset, or if those are
// equal, the one with the lower detector.
type Key = Int where it < no_key

const no_key = 1 << 62
const keys_per_pico = 1 << 23

// The keys before `first` have been taken.
data Queue { keys: List<Key> = [], first: Size = 0 }

pub type Sorter {
  pub readonly offsets: Offsets,
  epoch: Time = 0,  // The keys' times are counted from here.
  queues: [Queue; detector_count] = [Queue {}, Queue {}, Queue {}, Queue {}],

  // The clicks that have been added, and the same ones with their new times.
  pub readonly sent: ProofOnly<List<Tag>> = proof_only([]),
  pub readonly taken: ProofOnly<List<Tag>> = proof_only([]),
  pub readonly waiting: ProofOnly<List<Tag>> = proof_only([]),
}
  claim are_as_sent(@sent) and @taken + @waiting == all_moved(@offsets, @sent)
  claim every k in 0..4 { @queues[k].holds(@offsets, @epoch, clicks_at(k, @waiting)) }

// Whether a click would overtake none that has been taken.
pub spec fn Sorter.is_in_time(self, click: Tag) -> Bool {
  every earlier in @taken { earlier.time <= moved(@offsets, click).time }
}

pub spec fn Sorter.holds_none_before(self, time: Int) -> Bool {
  every click in @waiting { click.time >= time }
}

pub fn Sorter.new(offsets: Offsets) -> Sorter { Sorter { offsets } }

pub fn Sorter.held(self) -> Int { @queues.sum(queue => queue.keys.size - queue.first) }

// Takes the clicks that the station sent next. After a long silence, the earlier ones have to be
// taken out first, or their keys wouldn't fit.
pub fn Sorter.add(edit self, burst: Ranks) {
  proved require burst.count <= burst.ranks.size
  spec clicks = burst.ranks[..burst.count].map(rank => tag_at(burst.epoch, rank))
  proved require are_as_sent(@sent + clicks)
  proved require every click in clicks { @is_in_time(click) }
  claim @sent == old @sent + clicks and @taken == old @taken
  claim every time: i128 {
    if (old self).holds_none_before(time)
        and clicks.all(click => moved(@offsets, click).time >= time) {
      @holds_none_before(time)
    }
  }

  for detector in 0..detector_count { @queues[detector].move_on(burst.epoch - @epoch) }
  @epoch = burst.epoch
  for rank in burst.ranks[..burst.count] { @add_click(rank) }
}

inline fn Sorter.add_click(edit self, rank: u32) {
  spec click = tag_at(old @epoch, rank)
  proved require are_as_sent(@sent + [click]) and @is_in_time(click)
  claim @sent == old @sent + [click]
    and @waiting == with_click(old @waiting, moved(@offsets, click))

  proof joins_its_queue(@offsets, @sent, @taken, @waiting, click)
  detector = wire.detector_of(rank)
  offset = @offsets[detector]
  time = wire.counter_of(rank) - offset
  @queues[detector].keys.push(time * keys_per_pico + 4 * (offset + max_offset) + detector)
  @sent = proof_only(@sent + [click])
  @waiting = proof_only(with_click(@waiting, moved(@offsets, click)))
}

// Counts its times from an epoch that's this much later, and reuses the room of the taken keys.
fn Queue.move_on(edit self, elapsed: i128) {
  proved require @first <= @keys.size
  claim @keys.size - @first == old (@keys.size - @first)
  claim every k in 0..@keys.size - @first {
    @keys[@first + k] == (old @keys)[old @first + k] - elapsed * keys_per_pico
  }

  if elapsed == 0 and 2 * @first <= @keys.size { return }
  @keys.remove_range(0, @first)
  @first = 0
  for edit key in @keys { key = Key(key - elapsed * keys_per_pico) }
}

inline fn Queue.front(self) -> Int {
  if @first < @keys.size { @keys[@first] } else { no_key }
}

// Removes the click with the earliest new time, if that's before `until`.
pub inline fn Sorter.take_before(edit self, until: i128) -> (i128, Detector)? {
  claim if result is some((time, detector)) {
    click = Tag { time, code: 4 + detector }
    time < until and @taken == old @taken + [click] and old @waiting == [click] + @waiting
  } else {
    @taken == old @taken and @waiting == old @waiting and @holds_none_before(until)
  }

  proof {
    waits_in_order(self)
    has_least_front(self, 0)
    has_least_front(self, 1)
    has_least_front(self, 2)
    has_least_front(self, 3)
  }

  fronts = [@queues[0].front(), @queues[1].front(), @queues[2].front(), @queues[3].front()]
  key = min(min(fronts[0], fronts[1]), min(fronts[2], fronts[3]))
  time = @epoch + key.floor_div(keys_per_pico)
  if key == no_key or time >= until { return none }
  detector = Detector(key.floor_mod(4))
  @queues[detector].first += 1
  @taken = proof_only(@taken + @waiting[..1])
  @waiting = proof_only(@waiting[1..])
  (time, detector)
}
