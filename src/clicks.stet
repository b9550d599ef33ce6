// A station's clicks in order of time, in four bytes each.
//
// The clicks of one period of the counter are a *burst*. They share an epoch, so each needs only
// its rank, and can be compared with the others in 32 bits.
import ./wire { Detector, Time }

// Vector code reads whole rows, so there are always this many spare ranks after the last click.
pub const slack = 32

// A burst begins where the one before it ends.
data Burst { epoch: Time, end: Size }

pub type Clicks {
  ranks: List<u32> = List.filled(slack, u32(0)),
  first: Size = 0,  // The ranks from `first` up to `end` are in use.
  end: Size = 0,
  bursts: List<Burst> = [],
  first_burst: Size = 0,        // The one that `first` is in.
  spare_ranks: List<u32> = [],  // `append` frees a list, and `take_first` needs one.
}

// The first `count` of these ranks are clicks, and at least `slack` more can be read.
pub data Ranks { epoch: Time, ranks: [u32], count: Size }

pub fn Clicks.new() -> Clicks { Clicks {} }

// Drops every click, and makes room for `count` more, with `headroom` for `append` before them.
pub fn Clicks.reset(edit self, headroom: Size, count: Size) {
  // Pieces vary in size, and growing a little at a time would leave freed lists behind.
  if @ranks.size < headroom + count + slack {
    @ranks = List.filled(headroom + count + count / 4 + slack, u32(0))
  }

  @bursts.clear()
  (@first, @end, @first_burst) = (headroom, headroom, 0)
}

pub fn Clicks.size(self) -> Size { @end - @first }

// Clicks have to be added in order.
pub inline fn Clicks.push(edit self, time: Time, detector: Detector) {
  counter = u32.wrap(time) % wire.period
  @room(1)[0] = counter * 16 + wire.first_click_code + detector
  @commit(time - counter, 1)
}

// Returns a place to write up to `count` more ranks, which `commit` then adds.
pub fn Clicks.room(edit self, count: Size) -> edit [u32] {
  @ranks.grow_to(@end + count + slack, 0)
  @ranks[@end..@end + count]
}

pub inline fn Clicks.commit(edit self, epoch: Time, count: Size) {
  if count == 0 { return }
  has_clicks = @first < @end
  @end += count
  if has_clicks and edit @bursts.last() is some(burst) and burst.epoch == epoch {
    burst.end = @end
  } else {
    @bursts.push(Burst { epoch, end: @end })
  }
}

// Adds clicks whose times were counted from `epoch`. If these fit in front of them, they stay where
// they are.
pub fn Clicks.append(edit self, take later: Clicks, epoch: Time) {
  var at = later.first
  if @size() <= at {
    later.ranks[at - @size()..at].copy_from(@ranks[@first..@end])
    swap(edit @ranks, edit later.ranks)
    @renumber(at - @size())
  } else {
    @room(later.size()).copy_from(later.ranks[at..later.end])
  }

  for burst in later.bursts[later.first_burst..] {
    @commit(burst.epoch + epoch, burst.end - at)
    at = burst.end
  }

  @spare_ranks = take later.ranks
}

pub fn Clicks.time_at(self, index: Size) -> Time? {
  at = @first + index
  burst = try @bursts.get(@bursts.partition_point(each_burst => each_burst.end <= at))
  burst.epoch + wire.counter_of(@ranks[at])
}

pub fn Clicks.count_before(self, time: i128) -> Size {
  live = @bursts[@first_burst..]

  // Most calls are about a time that has been passed already.
  if live.is_empty() or live[0].epoch + wire.counter_of(@ranks[@first]) >= time { return 0 }
  passed = live.partition_point(burst => burst.epoch + wire.period <= time)
  burst = live.get(passed) else return @size()
  start = if passed == 0 { @first } else { live[passed - 1].end }
  counter = Int(max(time - burst.epoch, 0))
  start - @first + @ranks[start..burst.end].partition_point(rank => rank < counter * 16)
}

// The earliest clicks, as far as they're in one burst.
pub inline fn Clicks.front(self, max_count: Size) -> Ranks {
  burst = @bursts[@first_burst]
  Ranks { epoch: burst.epoch, ranks: @ranks[@first..], count: min(burst.end - @first, max_count) }
}

// Calls visit for each of the clicks from index `from` up to `to`, a burst at a time.
pub inline fn Clicks.each_burst(self, from: Size, to: Size, visit: fn(Time, [u32])) {
  var at = @first + from
  for burst in @bursts[@bursts.partition_point(each_burst => each_burst.end <= at)..] {
    end = min(burst.end, @first + to)
    if end <= at { break }
    visit(burst.epoch, @ranks[at..end])
    at = end
  }
}

pub fn Clicks.drop(edit self, count: Size) {
  require count <= @size()

  @first += count
  while @first_burst < @bursts.size and @bursts[@first_burst].end <= @first { @first_burst += 1 }
}

// Removes and returns the first clicks. Only they or the rest are copied, whichever are fewer.
pub fn Clicks.take_first(edit self, count: Size) -> Clicks {
  require count <= @size()

  if 2 * count <= @size() {
    taken = @part(0, count)
    @drop(count)
    return taken
  }

  rest = @part(count, @size())
  var taken = replace(edit self, rest)
  taken.end = taken.first + count
  taken.bursts.truncate(taken.bursts.partition_point(burst => burst.end < taken.end) + 1)
  if edit taken.bursts.last() is some(burst) { burst.end = taken.end }
  taken
}

fn Clicks.part(edit self, from: Size, to: Size) -> Clicks {
  var part = Clicks { ranks: replace(edit @spare_ranks, []) }
  part.ranks.grow_to(to - from + slack, 0)
  @each_burst(from, to, (epoch, ranks) => {
    part.room(ranks.size).copy_from(ranks)
    part.commit(epoch, ranks.size)
  })

  part
}

pub fn Clicks.drop_before(edit self, time: i128) { @drop(@count_before(time)) }

// Reuses the room of the dropped clicks, once they outnumber those that would have to be moved.
pub fn Clicks.compact(edit self) {
  if @first <= @size() { return }
  @ranks.copy_items(@first, 0, @size())
  @renumber(0)
}

// Call this when the clicks' ranks have been moved, to start at `first`.
fn Clicks.renumber(edit self, first: Size) {
  @bursts.remove_range(0, @first_burst)
  for edit burst in @bursts { burst.end += first - @first }
  (@first, @end, @first_burst) = (first, first + @size(), 0)
}
